#!/usr/bin/env python3
"""Cleans up on a real disk, and checks that what fills it next is still forecast and logged."""
import os
import shutil
import sys
import time

sys.dont_write_bytecode = True
from harness import MIB, Watcher, fill, flood, wait_until

# With an hour's window, the removal and the refill come within one step.
fill("refill/bob", 9 * MIB)
with Watcher("refill", "--budget", "bob=10M") as watcher:
    watcher.totals()
    os.remove("refill/bob/data")
    watcher.totals()
    fill("refill/bob", 8 * MIB)
    bob = watcher.ask("budgets").splitlines()[1].split()
    assert int(bob[2]) >= 12 * 8 * MIB and bob[3] == "in", bob

# A step is two seconds here, and all of this comes within ten.
fill("work/p/ann/old", 20 * MIB)
with Watcher("work", "--window", "4m", "--surge", "5M") as watcher:
    watcher.totals()
    shutil.rmtree("work/p/ann/old")
    watcher.totals()
    with watcher.frozen():
        fill("work/p/bob/run", 6 * MIB)
        fill("work/p/cy", 7 * MIB)
    wait_until(lambda: len(watcher.surges()) >= 2)
    expected = [("7.0 MiB", [("p/cy", "7.0 MiB")]), ("6.0 MiB", [("p/bob/run", "6.0 MiB")])]
    assert sorted(watcher.surges(), reverse=True) == expected, watcher.log()

    with watcher.frozen():
        flood("work")
        os.rename("work/p/bob/run", "work/run")
        fill("work/p/ann/old", 20 * MIB)
    assert watcher.is_exact()
    time.sleep(5)
    assert len(watcher.surges()) == 2, watcher.log()

# Each of many folders gets its line.
fill("many/old", 20 * MIB)
with Watcher("many", "--window", "4m", "--surge", "4K") as watcher:
    watcher.totals()
    shutil.rmtree("many/old")
    for number in range(3000):
        fill(f"many/{number}", 4096)
    wait_until(lambda: len(watcher.surges()) >= 3000)
    assert sorted(watcher.surges()) == sorted(("4.0 KiB", [(str(n), "4.0 KiB")]) for n in range(3000))
