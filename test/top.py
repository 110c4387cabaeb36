#!/usr/bin/env python3
"""Takes away a watcher's top, mostly putting another in its place, and checks that the watcher stops."""
import contextlib
import itertools
import os
import shutil
import subprocess
import sys

sys.dont_write_bytecode = True
from harness import MIB, Watcher, attempt, write

MESSAGE = "the top folder has been moved, removed, locked or unmounted"

# The watcher's working folder, and the top's path from there. Linux says nothing of the removal of
# a folder that some process is working in.
SPELLINGS = [
    ("home/work", "."),
    ("home/work", "./"),
    ("home/work", "../work"),
    ("home/work", "{base}/home/work"),
    ("home/work/inner", ".."),
    ("home", "work"),
    (".", "link"),
]

WAYS = {
    "removed": lambda home: shutil.rmtree(f"{home}/work"),
    "renamed": lambda home: os.rename(f"{home}/work", f"{home}/work.old"),
    "moved with its parent": lambda home: os.rename(home, f"{home}.old"),
}


def check(base, cwd, spelled, way, sequel):
    top = f"{base}/home/work"
    os.makedirs(f"{top}/inner")
    os.symlink("home/work", f"{base}/link")
    write(f"{top}/a", MIB)
    spelled = spelled.format(base=os.path.abspath(base))
    options = ["--budget", ".=10M", "--audit-rate", "0"]
    with Watcher(base, *options, spelled=spelled, cwd=f"{base}/{cwd}") as watcher:
        watcher.ask("check")
        WAYS[way](f"{base}/home")
        if sequel != "nothing":
            os.makedirs(top)
        if sequel == "a question":
            done = attempt("check", "-s", watcher.socket)
            assert done.returncode == 1, "it answered for the old folder"
        elif sequel == "a write":
            write(f"{top}/b", 20 * MIB)
        with contextlib.suppress(subprocess.TimeoutExpired):
            watcher.process.wait(5)
        assert watcher.process.poll() == 1 and MESSAGE in watcher.log(), "it's still running"
    shutil.rmtree(base)


def check_working_folder_removed():
    os.makedirs("stays/inner")
    with Watcher("stays", spelled="..", cwd="stays/inner") as watcher:
        os.rmdir("stays/inner")
        assert watcher.is_exact()


check_working_folder_removed()
failures = []
cases = [*itertools.product(SPELLINGS, WAYS, ["a write", "a question"]), (("home", "work"), "renamed", "nothing")]
for number, ((cwd, spelled), way, sequel) in enumerate(cases):
    try:
        check(str(number), cwd, spelled, way, sequel)
    except AssertionError as failure:
        failures.append(f"{spelled} from {cwd}, {way}, then {sequel}: {failure}")
assert not failures, "\n".join(failures)
