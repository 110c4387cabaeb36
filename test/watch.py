#!/usr/bin/env python3
"""Changes a real disk under a running watcher, and compares every total with a fresh scan's."""
import contextlib
import mmap
import os
import random
import shutil
import sys
from concurrent.futures import ProcessPoolExecutor

sys.dont_write_bytecode = True
from harness import MIB, Growth, Watcher, flood, wait_until, write


def churn(top, seed):
    """Makes random changes, which collide with those of the other processes."""
    rng = random.Random(seed)

    def folder():
        return os.path.join(rng.choice([top, top, top, "outside"]), *rng.choices("abc", k=rng.randrange(4)))

    def file():
        return os.path.join(folder(), rng.choice("xyz"))

    def replace_file():
        # Each file is written before it has a second name. Writes after that are tested below.
        draft = os.path.join(top, f"draft{seed}")
        write(draft, rng.randrange(20_000))
        os.truncate(draft, rng.choice([100, 20_000, 1 << 33]))
        os.rename(draft, file())

    actions = [
        lambda: os.makedirs(folder()),
        replace_file,
        lambda: os.link(file(), file()),
        lambda: os.rename(file(), file()),
        lambda: os.rename(os.path.join(folder(), "a"), os.path.join(folder(), rng.choice("abc"))),
        lambda: os.remove(file()),
        lambda: shutil.rmtree(os.path.join(folder(), "b")),
    ]
    for action in rng.choices(actions, [6, 8, 8, 4, 8, 2, 1], k=1500):
        with contextlib.suppress(OSError):
            action()


def check_churn():
    with Watcher("churn", "--audit-rate", "0") as watcher, ProcessPoolExecutor(3) as pool:
        for seed in range(0, 15, 3):
            list(pool.map(churn, ["churn"] * 3, range(seed, seed + 3)))
            assert watcher.is_exact()


def check_files_and_links():
    os.makedirs("files/a")
    os.makedirs("files/b")
    with Watcher("files", "--audit-rate", "0") as watcher:
        with open("files/a/log", "wb", buffering=0) as log:
            log.write(b"x" * 100_000)
            assert watcher.is_exact()
            os.posix_fallocate(log.fileno(), 0, 500_000)
            assert watcher.is_exact()
        os.link("files/a/log", "files/b/log")
        assert watcher.is_exact()
        with watcher.frozen():
            os.truncate("files/b/log", 10)
            os.remove("files/b/log")
        assert watcher.is_exact()


def check_lost_events():
    os.makedirs("lost/a/inner")
    write("lost/a/inner/old", 50_000)
    with Watcher("lost", "--audit-rate", "0") as watcher:
        with watcher.frozen():
            flood("lost")
            os.makedirs("lost/new")
            os.rename("lost/a/inner", "lost/new/inner")
            write("lost/new/inner/more", 70_000)
        assert watcher.is_exact() and "events were lost" in watcher.log()
        write("lost/new/later", 9000)
        assert watcher.is_exact()


def check_unreported_writes():
    write("quiet/linked", 1)
    with open("quiet/mapped", "w+b") as file:
        file.truncate(1 << 20)
        with Watcher("quiet") as watcher, mmap.mmap(file.fileno(), 0) as mapped:
            mapped[:] = b"x" * (1 << 20)
            os.link("quiet/linked", "outside/linked")
            write("outside/linked", 90_000)
            wait_until(watcher.is_exact)


def check_removed_while_open():
    os.makedirs("open/ann")
    write("open/ann/f", 10 * MIB)
    with Watcher("open", "--window", "60s") as watcher, open("open/ann/f", "ab", buffering=0) as file:
        os.remove("open/ann/f")
        file.write(b"x" * 5 * MIB)
        assert watcher.totals()["ann"][1] == 0
        assert watcher.growth() == Growth(-10 * MIB)


def make_and_remove_folders(path):
    while not os.path.exists("stop"):
        os.mkdir(path)
        os.rmdir(path)


def check_busy_disk():
    """The first scan has to end, and answers have to be current, though the disk is never quiet."""
    with ProcessPoolExecutor(2) as pool:
        pool.map(make_and_remove_folders, ["busy/a", "busy/b"])
        try:
            with Watcher("busy") as watcher:
                write("busy/file", 1234)
                assert watcher.totals()["."][1] == 1234
        finally:
            write("stop", 0)


if __name__ == "__main__":
    for name in ["outside", "churn", "quiet", "busy"]:
        os.mkdir(name)
    check_churn()
    check_files_and_links()
    check_lost_events()
    check_unreported_writes()
    check_removed_while_open()
    check_busy_disk()
