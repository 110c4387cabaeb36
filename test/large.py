#!/usr/bin/env python3
"""Watches a large tree. Pass a number of projects, each of 1,000 files, for a larger one."""
import os
import subprocess
import sys
import time

sys.dont_write_bytecode = True
from harness import Watcher, du, parse_totals, write

projects = int(sys.argv[1]) if len(sys.argv) > 1 else 60
for project in range(projects):
    for folder in range(20):
        path = f"work/all/project{project}/folder{folder}"
        os.makedirs(path)
        for file in range(50):
            write(f"{path}/file{file}", 10 if file == 0 else 0)


def check(what, *command):
    subprocess.run(command, check=True)
    started = time.monotonic()
    occupied, _ = parse_totals(watcher.ask("totals", "--depth", "0"))["."]
    print(f"{what}: caught up in {time.monotonic() - started:.2f} s")
    assert occupied == du("work")


with Watcher("work") as watcher:
    check("the first scan", "true")
    check("a hard-linked copy", "cp", "-al", "work/all", "work/copy")
    check("a move", "mv", "work/copy", "work/all/project0/copy")
    check("a move out of the tree", "mv", "work/all/project0", "gone")
    watcher.ask("rescan")
    check("a removal", "rm", "-r", "work/all", "gone")
