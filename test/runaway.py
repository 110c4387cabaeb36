#!/usr/bin/env python3
"""Writes a few logs nonstop in a tree of 200,000 files, and times the watcher's alarms and answers."""
import contextlib
import os
import subprocess
import sys
import time

sys.dont_write_bytecode = True
from harness import MIB, Watcher, attempt, flood, run, wait_until, write

OPTIONS = ["--window", "60s", "--surge", "50M", "--budget", "run=10M", "--budget", "ann=50M"]

# It stops by itself, even if this script is killed.
WRITER = """
import os, signal, sys
signal.alarm(40)
log = os.open(sys.argv[1], os.O_WRONLY | os.O_CREAT)
while True: os.write(log, b"error: retrying\\n")
"""


@contextlib.contextmanager
def writers(count):
    running = [subprocess.Popen([sys.executable, "-c", WRITER, f"work/run/{n}"]) for n in range(count)]
    try:
        yield
        assert all(writer.poll() is None for writer in running), "it outlasted the writers"
    finally:
        for writer in running:
            writer.kill()
            writer.wait()


def clear():
    for file in [*os.scandir("work/run"), *os.scandir("work/ann")]:
        os.remove(file)


def has_lines(watcher, *parts):
    return all(part in watcher.log() for part in parts)


def check_settles(watcher, started):
    """With its usual patience, `totals` comes to equal `scan`, with no warning."""

    def is_settled():
        done = attempt("totals", "-s", watcher.socket)
        return (done.returncode, done.stdout, done.stderr) == (0, run("scan", "work"), "")

    wait_until(is_settled)
    assert watcher.log().count("events were lost") <= 1 + (time.monotonic() - started) / 5


def check_running_watcher(is_behind):
    """If it's behind as the writers start, no event says which files are theirs."""
    clear()
    started = time.monotonic()
    with Watcher("work", *OPTIONS) as watcher:
        with contextlib.ExitStack() as stack:
            with watcher.frozen() if is_behind else contextlib.nullcontext():
                if is_behind:
                    flood("work")
                stack.enter_context(writers(3))
                time.sleep(0.5)
            time.sleep(2)
            write("work/ann/big", 100 * MIB)
            wait_until(lambda: has_lines(watcher, "budget ann is used up"), 10)
            wait_until(lambda: any("ann" in dict(causes) for _, causes in watcher.surges()), 10)
            for _ in range(5):
                asked = time.monotonic()
                assert " ann\n" in run("check", "-s", watcher.socket, code=4)
                assert time.monotonic() - asked < 4
        check_settles(watcher, started)


def check_first_scan(count):
    clear()
    with contextlib.ExitStack() as stack:
        with writers(count):
            wait_until(lambda: sum(log.stat().st_size for log in os.scandir("work/run")) > 10 * MIB)
            started = time.monotonic()
            watcher = stack.enter_context(Watcher("work", *OPTIONS))
            wait_until(lambda: has_lines(watcher, "the first scan took", "budget run is used up"), 15)
            assert time.monotonic() - started < 15
        check_settles(watcher, started)


def check_muted_folder():
    """A folder that's muted for its runaway files gives a current answer, with no warning."""
    clear()
    with Watcher("work", "--window", "60s") as watcher, writers(3):
        time.sleep(4)
        os.mkdir("work/run/new")
        done = attempt("totals", "run", "--wait", "30s", "-s", watcher.socket)
        assert (done.returncode, done.stderr) == (0, "") and " run/new\n" in done.stdout, done
    os.rmdir("work/run/new")


for folder in range(2000):
    os.makedirs(f"work/{folder}")
    for file in range(100):
        write(f"work/{folder}/{file}", 0)
os.mkdir("work/run")
os.mkdir("work/ann")
check_running_watcher(is_behind=False)
check_running_watcher(is_behind=True)
check_first_scan(3)
check_first_scan(2)
check_muted_folder()
