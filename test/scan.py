#!/usr/bin/env python3
"""Scans awkward files on a real disk, and compares the totals with du's and with a plain scan's."""
import os
import subprocess
import sys

sys.dont_write_bytecode = True
from harness import du, fresh_scan, parse_totals, run, write

for folder in ["work/a/inner", "work/b", "other"]:
    os.makedirs(folder)
write("work/a/inner/data", 100_000)
write("other/not counted", 100_000)
os.link("work/a/inner/data", "work/a/again")
os.link("work/a/inner/data", "work/b/again")
os.symlink("../../other", "work/b/link")
os.mkfifo("work/b/pipe")
write("work/b/sparse", 1)
os.truncate("work/b/sparse", 1 << 40)
write(b"work/b/not \xff utf-8", 7000)

totals = parse_totals(run("scan", "work", "--bytes", "--depth", "9"))
assert totals == fresh_scan("work"), totals
for path, (occupied, _) in totals.items():
    assert occupied == du(f"work/{path}"), path

# A path that's far longer than the system takes at once.
os.mkdir("deep")
folder = os.open("deep", os.O_RDONLY)
for _ in range(1000):
    os.mkdir("twenty-letters-long!", dir_fd=folder)
    inner = os.open("twenty-letters-long!", os.O_RDONLY, dir_fd=folder)
    os.close(folder)
    folder = inner
os.write(os.open("file", os.O_WRONLY | os.O_CREAT, dir_fd=folder), b"x" * 12345)
assert parse_totals(run("scan", "deep", "--bytes"))["."] == (du("deep"), 12345)
subprocess.run(["rm", "-r", "deep"], check=True)
