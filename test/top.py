#!/usr/bin/env python3
"""Puts a new folder in the place of a watcher's top, and checks that the watcher stops."""
import os
import shutil
import sys

sys.dont_write_bytecode = True
from harness import Watcher, write

MESSAGE = "the top folder has been moved, removed, locked or unmounted"

for lose in [shutil.rmtree, lambda top: os.rename(top, f"{top}.old")]:
    os.mkdir("work")
    write("work/a", 1 << 20)
    with Watcher("work", "--budget", ".=10M", spelled=".", cwd="work") as watcher:
        lose("work")
        os.mkdir("work")
        write("work/b", 20 << 20)
        assert watcher.process.wait(5) == 1 and MESSAGE in watcher.log()
    shutil.rmtree("work")
