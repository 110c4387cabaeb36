#!/usr/bin/env python3
"""Skips folders on a real disk, in a small tree and then in one with 400,000 names."""
import os
import shutil
import subprocess
import sys
import time

sys.dont_write_bytecode = True
from harness import UNIT, Growth, Watcher, du, fill, parse_growth, parse_totals, run, wait_until, write


def du_without(top, pattern):
    return int(subprocess.check_output(["du", "-sxB1", "--exclude", pattern, top]).split()[0])


for folder, units in [("home/ann", 10), ("home/ann/.cache", 50), ("home/bob", 30), ("tmp/old", 300)]:
    fill(f"work/{folder}", units * UNIT)
os.link("work/home/bob/data", "work/tmp/link")

with Watcher("work", "--budget", ".=64M", "--surge", "32M", "--window", "2m") as watcher:
    rows = watcher.ask("totals", "--skip", "tmp")
    assert parse_totals(rows) == {
        ".": (du_without("work", "tmp"), 90 * UNIT), "home": (du("work/home"), 90 * UNIT)}
    assert rows == run("scan", "work", "--bytes", "--skip", "tmp")
    assert rows == run("scan", "work", "--bytes", "--skip", os.path.realpath("work/tmp"))
    assert rows == watcher.ask("totals", "--skip", os.path.realpath("work/tmp"))
    assert watcher.is_exact()

    rows = parse_totals(watcher.ask("totals", "home", "--skip", "home/*/.cache", "--depth", "2"))
    assert [(path, apparent // UNIT) for path, (_, apparent) in rows.items()] == [
        ("home", 40), ("home/bob", 30), ("home/ann", 10)]
    assert watcher.ask("totals", "home", "--skip", "home", code=1) == ""
    assert watcher.ask("growth", "home/bob", "--skip", "*", code=1) == ""

    for folder, units in [("tmp/job", 700), ("home/bob/run", 40), ("home/ann/.cache", 20)]:
        fill(f"work/{folder}", units * UNIT, "new")
    found = watcher.growth(skips=["tmp", "tmp/job", "home/*/.cache"])
    assert found == Growth(40 * UNIT, [("home/bob/run", 40 * UNIT)], skipped=2), found
    wait_until(lambda: "in tmp/job" in watcher.log() and "budget . is used up" in watcher.log())

# Half of the names are hard links, from each user's cache to the files beside it.
for user in range(200):
    for folder in range(20):
        (data, cache) = (f"large/home/user{user}/{part}/{folder}" for part in ["data", ".cache"])
        os.makedirs(data)
        os.makedirs(cache)
        for file in range(50):
            write(f"{data}/{file}", 10 if file == 0 else 0)
            os.link(f"{data}/{file}", f"{cache}/{file}")
    write(f"{cache}/own", 10)

with Watcher("large") as watcher:
    def ask(*args):
        """The best of three, since the machine may be busy with something else."""
        times = []
        for _ in range(3):
            started = time.monotonic()
            answer = watcher.ask(*args)
            times.append(time.monotonic() - started)
        print(f"{' '.join(args)}: {min(times):.2f} s")
        assert min(times) < 1
        return answer

    fill("large/home/user0/.cache/0", 9 * UNIT, "new")
    fill("large/home/user1", UNIT, "new")
    for skip, count in [("home/*/.cache", 200), ("home/*/*/*", 8000)]:
        occupied, _ = parse_totals(ask("totals", "--skip", skip, "--depth", "9"))["."]
        assert occupied == du_without("large", f"large/{skip}")
        found = parse_growth(ask("growth", "--skip", skip), ".")
        assert (found.total, found.skipped) == (UNIT, count), found

shutil.rmtree("large")
