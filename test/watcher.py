"""Stops a survey at each system call, so that a script can check it, act first or make it fail.

It uses the kernel's seccomp notifications, so it needs no tracer. See seccomp_unotify(2).
Most scripts only need timeline.py, which says when to use this instead.
"""
import concurrent.futures
import contextlib
import ctypes
import dataclasses
import fcntl
import functools
import os
import re
import select
import socket
import struct
import subprocess
import sys

import shop

PR_SET_NO_NEW_PRIVS = 38
SET_MODE_FILTER, NEW_LISTENER = 1, 8
LOAD_WORD, JUMP_IF_EQUAL, RETURN = 0x20, 0x15, 0x06
ALLOW, NOTIFY = 0x7FFF0000, 0x7FC00000
RECEIVE, SEND, CONTINUE = 0xC0502100, 0xC0182101, 1
AT_FDCWD = -100
NOTIFICATION, RESPONSE = struct.Struct("QIIiIQ6Q"), struct.Struct("QqiI")

# Which arguments are descriptors, for the calls where it isn't just the first.
DESCRIPTORS = {
    "mmap": [4], "sendfile": [0, 1], "splice": [0, 2], "copy_file_range": [0, 2], "epoll_ctl": [2],
}


@dataclasses.dataclass
class Call:
    thread: int
    name: str
    arguments: list
    file: str = None  # the data file that it opens, or whose descriptor it uses
    open_flags: int = None

    def opens(self):
        """An O_PATH descriptor only names a file. It breaks no lease, and wakes no pipe."""
        return bool(self.file) and self.open_flags is not None and not self.open_flags & os.O_PATH

    def is_query(self):
        return self.name == "fcntl" and self.arguments[1] == fcntl.F_GETLK

    def starts_reading_list(self):
        """Each reading of /proc/locks begins with a read from far ahead. See src/lock_list.stet."""
        return self.name.startswith("pread") and self.arguments[3] == 250_000


@functools.cache
def call_numbers():
    """They differ between processors, so they come from the C compiler that the build needs."""
    source = "#include <sys/syscall.h>\n"
    macros = subprocess.check_output(["cc", "-E", "-dM", "-"], input=source, text=True)
    source += "".join(f"call {name} SYS_{name}\n" for name in re.findall(r"define SYS_(\w+)", macros))
    listing = subprocess.check_output(["cc", "-E", "-P", "-"], input=source, text=True)
    return {name: int(number) for name, number in re.findall(r"call (\w+) (\d+)", listing)}


def describe(thread, name, arguments):
    def path_of(argument):
        descriptor = ctypes.c_int(argument).value
        return f"/proc/{thread}/" + ("cwd" if descriptor == AT_FDCWD else f"fd/{descriptor}")

    def read(address, size):
        with open(f"/proc/{thread}/mem", "rb") as memory:
            return os.pread(memory.fileno(), size, address)

    # Only root can look into the Stet process, but anyone can look into the C code's.
    call = Call(thread, name, arguments)
    with contextlib.suppress(PermissionError):
        if name in ("open", "openat", "openat2"):
            folder, address, flags, *_ = [AT_FDCWD, *arguments] if name == "open" else arguments
            call.open_flags = struct.unpack("Q", read(flags, 8))[0] if name == "openat2" else flags
            paths = [os.path.join(path_of(folder), os.fsdecode(read(address, 4096).split(b"\0")[0]))]
        else:
            paths = [path_of(arguments[at]) for at in DESCRIPTORS.get(name, [0])]

        for path in paths:
            with contextlib.suppress(FileNotFoundError, ProcessLookupError):
                parent, file = os.path.split(os.path.realpath(path))
                if parent == os.path.realpath("shop"):
                    call.file = file
    return call


def watch(on_call, run=shop.survey, wrapper=(), **options):
    """Returns what `run` does. If `on_call` returns an error number, that call fails with it."""
    numbers = call_numbers()
    names = {number: name for name, number in numbers.items()}
    ours, theirs = socket.socketpair()
    ours.settimeout(60)
    wrapper = [*wrapper, sys.executable, __file__, str(numbers["seccomp"]), str(numbers["sendmsg"])]
    with ours, theirs, concurrent.futures.ThreadPoolExecutor() as pool:
        report = pool.submit(run, wrapper=wrapper, stdin=theirs, **options)
        [listener] = socket.recv_fds(ours, 1, 1)[1]
        failures = []
        for key, thread, _, number, _, _, *arguments in notifications(listener, report.done):
            # The calls are answered even after a check fails, or the survey couldn't exit.
            error = None
            try:
                error = on_call(describe(thread, names.get(number, str(number)), arguments))
            except Exception as failure:
                failures.append(failure)
            answer(listener, key, error)

        os.close(listener)
        if failures:
            raise failures[0]
        return report.result()


def notifications(listener, is_done):
    """A helper process can outlast the survey by a moment, so this goes on until that ends too."""
    ready = select.poll()
    ready.register(listener, select.POLLIN)
    while True:
        events = dict(ready.poll(5000)).get(listener, 0)
        if events & select.POLLIN:
            with contextlib.suppress(FileNotFoundError):  # The thread has ended meanwhile.
                yield NOTIFICATION.unpack(fcntl.ioctl(listener, RECEIVE, bytes(NOTIFICATION.size)))
        elif events & select.POLLHUP or is_done():
            return


def answer(listener, key, error):
    response = RESPONSE.pack(key, 0, -error, 0) if error else RESPONSE.pack(key, 0, 0, CONTINUE)
    with contextlib.suppress(FileNotFoundError):
        fcntl.ioctl(listener, SEND, response)


def run_watched(seccomp, sendmsg, command):
    """Only sendmsg goes unwatched, since that hands the listener to the script."""
    steps = [
        (LOAD_WORD, 0, 0, 0),
        (JUMP_IF_EQUAL, 0, 1, sendmsg),
        (RETURN, 0, 0, ALLOW),
        (RETURN, 0, 0, NOTIFY),
    ]
    code = ctypes.create_string_buffer(b"".join(struct.pack("HBBI", *step) for step in steps))
    program = struct.pack("HP", len(steps), ctypes.addressof(code))
    script = socket.socket(fileno=sys.stdin.fileno())
    libc = ctypes.CDLL(None, use_errno=True)
    assert libc.prctl(PR_SET_NO_NEW_PRIVS, 1, 0, 0, 0) == 0
    listener = libc.syscall(seccomp, SET_MODE_FILTER, NEW_LISTENER, program)
    assert listener >= 0, os.strerror(ctypes.get_errno())
    script.sendmsg([b"."], [(socket.SOL_SOCKET, socket.SCM_RIGHTS, struct.pack("i", listener))])
    os.execv(command[0], command)


if __name__ == "__main__":
    run_watched(int(sys.argv[1]), int(sys.argv[2]), sys.argv[3:])
