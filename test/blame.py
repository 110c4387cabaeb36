#!/usr/bin/env python3
"""Saves, moves and rebuilds files on a real disk, and checks which folders are blamed."""
import contextlib
import fcntl
import os
import signal
import subprocess
import sys
import time

sys.dont_write_bytecode = True
from harness import UNIT, Growth, Watcher, flood, write


@contextlib.contextmanager
def watching(top, folders, files, links={}):
    for folder in folders:
        os.makedirs(f"{top}/{folder}")
    for path, units in files.items():
        write(f"{top}/{path}", units * UNIT)
    for link, path in links.items():
        os.link(f"{top}/{path}", f"{top}/{link}")
    with Watcher(top, "--window", "60s", "--surge", str(50 * UNIT)) as watcher:
        watcher.totals()
        yield watcher
        assert watcher.is_exact()


def shell(watcher, command):
    subprocess.run(command, shell=True, check=True, cwd=watcher.top)


def blame(folder, units):
    """The answer of `growth` when one folder is behind it all."""
    return Growth(units * UNIT, [(folder, units * UNIT)])


def logged(watcher):
    """The folders that each line of sudden growth names, once two more steps have ended."""
    time.sleep(2)
    return [[folder for folder, _ in causes] for _, causes in watcher.surges()]


def check_saves(is_paused):
    users = [f"u{n:02}" for n in range(20)]
    with watching(f"saves{is_paused}", users + ["cy"], {f"{user}/f": 20 for user in users}) as watcher:
        write(f"{watcher.top}/cy/f", 10 * UNIT)
        with watcher.frozen() if is_paused else contextlib.nullcontext():
            shell(watcher, "for d in u*; do cp $d/f $d/f.new; mv $d/f.new $d/f; done")
        assert watcher.growth() == blame("cy", 10)
        assert all(watcher.growth(user) == Growth(0) for user in users)


def check_save_and_write():
    with watching("save", ["ann", "bob"], {"ann/big": 100}) as watcher:
        with watcher.frozen():
            shell(watcher, "cp ann/big ann/big.new; mv ann/big.new ann/big")
            write("save/bob/g", 100 * UNIT)
        assert watcher.growth() == blame("bob", 100) and watcher.growth("ann") == Growth(0)
        assert logged(watcher) == [["bob"]]


def check_lost_events(top, command, ann, bob):
    with watching(top, ["p/ann", "p/bob"], {"p/ann/f": 100}) as watcher:
        with watcher.frozen():
            flood(top)
            shell(watcher, command)
        assert [watcher.growth(folder).total / UNIT for folder in ["p/ann", "p/bob", "."]] == [ann, bob, ann + bob]
        assert logged(watcher) == ([["p/bob"]] if bob else [])


def check_name_used_again():
    with watching("again", ["ann", "bob", "cy"], {"ann/big": 100}) as watcher:
        write("again/cy/f", 10 * UNIT)
        with watcher.frozen():
            shell(watcher, "mv ann/big bob/big; touch ann/big; rm ann/big")
        assert watcher.growth() == blame("cy", 10)
        assert watcher.growth(skips=["ann"]) == blame("cy", 10)._replace(skipped=1)
        assert logged(watcher) == []


def check_linked_rebuild(top, first, second, removed, units=100):
    folders = [first, second, "cy"]
    with watching(top, folders, {f"{first}/f": 100}, {f"{second}/f": f"{first}/f"}) as watcher:
        shell(watcher, f"rm -r {removed}; sleep 0.3; mkdir -p {first} {second}")
        write(f"{top}/{first}/f", units * UNIT)
        os.link(f"{top}/{first}/f", f"{top}/{second}/f")
        if units == 100:
            write(f"{top}/cy/f", 10 * UNIT)
            assert watcher.growth() == blame("cy", 10) and logged(watcher) == []
            assert all(watcher.growth(os.path.dirname(folder)) == Growth(0) for folder in [first, second])
        else:
            assert watcher.growth() in [blame(folder, units - 100) for folder in [first, second]]


def check_leased_file():
    """The watcher opens a file that turns up under a new name, and mustn't wait for its holder."""
    signal.signal(signal.SIGIO, signal.SIG_IGN)
    with watching("leased", ["ann", "bob"], {"ann/f": 100}) as watcher, open("leased/ann/f", "r+b") as file:
        fcntl.fcntl(file, fcntl.F_SETLEASE, fcntl.F_WRLCK)
        started = time.monotonic()
        os.rename("leased/ann/f", "leased/bob/f")
        assert watcher.growth() == Growth(0) and time.monotonic() - started < 20


check_saves(is_paused=False)
check_saves(is_paused=True)
check_save_and_write()
check_lost_events("replaced", f"rm p/ann/f; head -c {100 * UNIT} /dev/zero > p/bob/g", -100, 100)
check_lost_events("renamed", "mv p/ann/f p/bob/g", 0, 0)
check_lost_events("symlink", "rm p/ann/f; ln -s f p/bob/g", -100, 0)
check_name_used_again()
check_leased_file()
check_linked_rebuild("linked", "cache/out", "ann/out", "cache/out ann/out")
check_linked_rebuild("reversed", "cache/out", "ann/out", "ann/out cache/out")
check_linked_rebuild("target", "target/deps", "target/bin", "target")
check_linked_rebuild("larger", "cache/out", "ann/out", "cache/out ann/out", units=160)
