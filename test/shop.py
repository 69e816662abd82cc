"""Helpers for the scripts: a folder of data files, and processes that hold real locks on them."""
import contextlib
import ctypes
import fcntl
import multiprocessing
import os
import re
import struct
import subprocess

READ, WRITE, UNLOCK = fcntl.F_RDLCK, fcntl.F_WRLCK, fcntl.F_UNLCK
PR_CAPBSET_DROP, CAP_DAC_OVERRIDE, CAP_DAC_READ_SEARCH = 24, 1, 2
HEADER_SIZE, RECORD_SIZE, RECORD_COUNT = 128, 64, 20
processes = multiprocessing.get_context("fork")


def create(*files):
    """Each file is (name, header size, record size, number of records)."""
    os.makedirs("shop", exist_ok=True)
    with open("layouts.csv", "w") as table:
        table.write("file,header,record\n")
        for name, header, record, count in files:
            table.write(f"{name},{header},{record}\n")
            with open(f"shop/{name}", "wb") as data:
                data.truncate(header + record * count)


def create_usual(*names):
    """Each file has a header of 128 bytes and 20 records of 64, which makes 1,408 bytes."""
    create(*[(name, HEADER_SIZE, RECORD_SIZE, RECORD_COUNT) for name in names])


def count_files():
    with open("layouts.csv") as table:
        return len(table.readlines()) - 1


def record_bytes(record, count=1):
    """Returns the start and the length of these records in a usual file. They count from 1."""
    return HEADER_SIZE + RECORD_SIZE * (record - 1), RECORD_SIZE * count


def new_file(path):
    """Makes a file of the usual size, without listing it in the table."""
    with open(path, "wb") as file:
        file.truncate(HEADER_SIZE + RECORD_SIZE * RECORD_COUNT)


def replace(name):
    """Renames a new file over this data file. Any locks stay on the old one."""
    new_file("shop/new")
    os.rename("shop/new", f"shop/{name}")


def obey_permissions():
    """Makes files' modes apply to the surveys that this script starts, even if it's run by root."""
    if os.geteuid() == 0:
        for capability in (CAP_DAC_OVERRIDE, CAP_DAC_READ_SEARCH):
            assert ctypes.CDLL(None).prctl(PR_CAPBSET_DROP, capability, 0, 0, 0) == 0


def lock(descriptor, mode, start, length, command=fcntl.F_SETLK):
    """Raises an exception if it would have had to wait."""
    fcntl.fcntl(descriptor, command, struct.pack("hhqqi4x", mode, os.SEEK_SET, start, length, 0))


@contextlib.contextmanager
def holder(name, locks, command=fcntl.F_SETLK):
    """Yields the id of a process that holds these locks, each a (mode, start, length)."""
    ready, done = processes.Event(), processes.Event()

    def hold():
        descriptor = os.open(f"shop/{name}", os.O_RDWR)
        for each in locks:
            lock(descriptor, *each, command)
        ready.set()
        done.wait(300)

    process = processes.Process(target=hold)
    process.start()
    try:
        assert ready.wait(60), "the holder didn't get its locks"
        yield process.pid
    finally:
        done.set()
        process.join()


def run(sweeps=2, pause="0s", wrapper=(), stdin=None, folder="shop", who=False, short=False):
    options = ["--sweeps", str(sweeps), "--pause", pause, *["--who"] * who, *["--short"] * short]
    command = [*wrapper, os.environ["PROGRAM"], *options, folder, "layouts.csv"]
    return subprocess.run(command, stdin=stdin, capture_output=True, text=True, timeout=240)


def survey(exit_code=0, **options):
    """Returns the report."""
    result = run(**options)
    assert result.returncode == exit_code and not result.stderr, result
    return result.stdout


def rows(report):
    """Returns the cells of each row that describes a lock."""
    lines = [line.strip() for line in report.splitlines() if re.search("  (read|writ)ing  ", line)]
    return [re.split("  +", line) for line in lines]


def section(report, name):
    """Returns the lines under a file's name, with single spaces and no headings."""
    lines = report.split(f"\n\n{name}\n")[1].split("\n\n")[0].splitlines()
    return [" ".join(line.split()) for line in lines if not line.startswith("  RECORDS")]
