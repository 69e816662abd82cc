"""Processes that hold and wait for real locks when they're told to."""
import contextlib
import ctypes
import fcntl
import os
import re
import time

import shop

PR_SET_NAME = 15


class Screen:
    """A process with no terminal, which runs each function that it's sent. It keeps files open."""

    def __init__(self):
        self.orders, theirs = shop.processes.Pipe()
        self.process = shop.processes.Process(target=serve, args=[theirs], daemon=True)
        self.process.start()
        self.pid = self.process.pid
        self.do(os.setsid)

    def __str__(self):
        return str(self.pid)

    def do(self, *call):
        self.orders.send(call)
        assert self.orders.poll(60), call
        self.orders.recv()

    def hold(self, name, record, mode=shop.WRITE):
        self.do(lock, name, mode, *shop.record_bytes(record), fcntl.F_SETLK)

    def wait(self, name, record, length=shop.RECORD_SIZE, command=fcntl.F_SETLKW):
        start, _ = shop.record_bytes(record)
        self.orders.send((lock, name, shop.WRITE, start, length, command))
        listed_as = self.pid if command == fcntl.F_SETLKW else -1
        until_queued(listed_as, name, f"{start} {start + length - 1}")

    def wait_for_whole_file(self, name):
        self.orders.send((lock_whole_file, name))
        until_queued(self.pid, name, "0 EOF")

    def until_granted(self):
        assert self.orders.poll(60)
        self.orders.recv()

    def end(self):
        self.process.kill()
        self.process.join()


def serve(orders):
    while orders.poll(300):
        function, *arguments = orders.recv()
        function(*arguments)
        orders.send("done")


def lock(name, *request):
    shop.lock(os.open(f"shop/{name}", os.O_RDWR), *request)


def lock_whole_file(name):
    fcntl.flock(os.open(f"shop/{name}", os.O_RDWR), fcntl.LOCK_EX)


def rename(name):
    assert ctypes.CDLL(None).prctl(PR_SET_NAME, name, 0, 0, 0) == 0


def until_queued(process, name, wanted):
    line = rf"-> .* {process} \S+:{os.stat(f'shop/{name}').st_ino} {wanted}\n"
    deadline = time.monotonic() + 60
    while True:
        with open("/proc/locks") as listing:
            if re.search(line, listing.read()):
                return
        assert time.monotonic() < deadline, line
        time.sleep(0.002)


@contextlib.contextmanager
def started(count):
    """Yields that many screens, with rising numbers."""
    with contextlib.ExitStack() as stack:
        screens = []
        for _ in range(count):
            screens.append(Screen())
            stack.callback(screens[-1].end)
        yield sorted(screens, key=lambda screen: screen.pid)
