#!/usr/bin/env python3
"""Moves folders about on a real disk, and checks what's reported as growth and what's forecast."""
import os
import random
import sys

sys.dont_write_bytecode = True
from harness import MIB, Growth, Watcher, flood, wait_until, write

os.makedirs("work/ann/big/inner")
os.makedirs("work/bob/builds/cache")
write("work/ann/big/inner/data", 4 * MIB)
os.link("work/ann/big/inner/data", "work/bob/link")

with Watcher("work", "--budget", "bob=100M", "--window", "10m", "--surge", "1M") as watcher:
    rng = random.Random(1)
    place = "work/ann/big"
    for turn in range(300):
        # The folder that it goes into is new, and so has no watch yet.
        target = f"work/{rng.choice(['ann', 'bob'])}/new{turn}/deeper"
        os.makedirs(target)
        os.rename(place, f"{target}/big")
        place = f"{target}/big"
        if turn % 30 == 0:
            assert watcher.growth() == Growth(0)

    with watcher.frozen():
        flood("work")
        os.rename(place, "work/ann/big")
    assert watcher.growth() == Growth(0) and watcher.is_exact() and watcher.surges() == []

    # A sparse file takes no space, however long it is.
    write("work/ann/sparse", 0)
    os.truncate("work/ann/sparse", 1 << 40)
    assert watcher.growth() == Growth(0)

    for number in range(20):
        os.mkdir(f"work/bob/builds/cache/{number}")
        write(f"work/bob/builds/cache/{number}/object", MIB // 4)
    rows = watcher.growth().rows
    assert [folder for folder, _ in rows] == ["bob/builds/cache"], rows

    bob, disk = watcher.ask("budgets").splitlines()[1:]
    assert bob.split()[1] == str(100 * MIB) and bob.split()[3] == "in", bob
    assert disk.endswith("(whole disk)")
    wait_until(lambda: "in bob/builds/cache" in watcher.log())
