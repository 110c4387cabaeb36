#!/usr/bin/env python3
"""Tries patterns, reloads and alarms on a real disk. Pass a number of budgets for other than 10,000."""
import os
import sys
import time

sys.dont_write_bytecode = True
from harness import MIB, Watcher, flood, wait_until, write


def alarms(watcher):
    return [line for line in watcher.log().splitlines() if line.startswith("budget home/")]


def rows(table):
    """The folder and the size of each budget, but for the disk's, which others may be filling."""
    lines = [line.split() for line in table.splitlines()[1:] if not line.endswith("(whole disk)")]
    return [(words[-1], int(words[1])) for words in lines]


def save(path, text):
    """Replaces the file, as an editor does."""
    with open("draft", "w") as draft:
        draft.write(text)
    os.rename("draft", path)


def check_patterns_and_reloads():
    for folder in ["home/ann", "home/bob", "home/cy", "proj/cy"]:
        os.makedirs(f"named/{folder}")
    write("named/home/file", 1)
    os.symlink("ann", "named/home/link")
    save("limits", "home/*=100M\nhome/bob=1G\n*/cy=5M\n")
    with Watcher("named", "--budget-file", "limits") as watcher:
        expected = [("home/ann", 100), ("home/cy", 100), ("home/bob", 1024), ("proj/cy", 5)]
        assert rows(watcher.ask("budgets")) == [(name, mibs * MIB) for name, mibs in expected]

        save("limits", "proj=1M\n")
        assert watcher.ask("reload") == ""
        os.remove("limits")
        os.mkfifo("limits")
        watcher.ask("reload", code=1)
        assert rows(watcher.ask("budgets")) == [("proj", MIB)]


def check_alarms():
    os.makedirs("work/home/ann")
    os.makedirs("work/home/bob/run")
    write("work/home/ann/data", 6 * MIB)
    with Watcher("work", "--window", "1m", "--budget", "home/*=10M") as watcher:
        watcher.totals()
        time.sleep(6)
        with watcher.frozen():
            flood("work")
            # This comes first, or it could take the old file's inode number and pass for that file.
            write("work/home/bob/run/data", 11 * MIB)
            write("work/home/ann/new", 6 * MIB)
            os.rename("work/home/ann/new", "work/home/ann/data")
        wait_until(lambda: alarms(watcher))
        assert rows(watcher.ask("check", code=4)) == [("home/bob", 10 * MIB)]
        os.remove("work/home/bob/run/data")
        wait_until(lambda: len(alarms(watcher)) > 1)
        assert alarms(watcher) == [
            "budget home/bob is used up: 11.0 MiB of 10.0 MiB used; 11.0 MiB in home/bob/run",
            "budget home/bob is fine again",
        ], watcher.log()


def timed(what, action):
    started = time.monotonic()
    result = action()
    print(f"{what}: {time.monotonic() - started:.2f} s")
    return result


def check_many(count):
    names = sorted(f"home/user{number}" for number in range(count))
    for name in names:
        os.makedirs(f"many/{name}")
    save("limits", "home/*=1G\n")
    with Watcher("many", "--window", "1m", "--budget-file", "limits") as watcher:
        watcher.totals()
        for name in names:
            write(f"many/{name}/data", 4096)
        timed("catching up", watcher.totals)
        assert rows(timed("budgets", lambda: watcher.ask("budgets"))) == [(n, 1 << 30) for n in names]

        save("limits", "".join(f"{name}=4K\n" for name in reversed(names)))
        timed("reload", lambda: watcher.ask("reload"))
        assert rows(timed("check", lambda: watcher.ask("check", code=4))) == [(n, 4096) for n in names]
        wait_until(lambda: len(alarms(watcher)) >= count)
        assert [line.split()[1] for line in alarms(watcher)] == names
        assert all(line.endswith(f"; 4.0 KiB in {line.split()[1]}") for line in alarms(watcher))


check_patterns_and_reloads()
check_alarms()
check_many(int(sys.argv[1]) if len(sys.argv) > 1 else 10_000)
