#!/usr/bin/env python3
"""Rebuilds a folder on a real disk, which may reuse inode numbers, and checks what's blamed."""
import os
import shutil
import sys

sys.dont_write_bytecode = True
from harness import UNIT, Growth, Watcher, fill, flood, write


def build(path):
    fill(f"{path}/obj", 100 * UNIT)


def in_steps(top, watcher):
    shutil.rmtree(f"{top}/p/build")
    watcher.totals()
    build(f"{top}/p/build")


def at_once(top, watcher):
    with watcher.frozen():
        shutil.rmtree(f"{top}/p/build")
        build(f"{top}/p/build")


def with_lost_events(top, watcher):
    with watcher.frozen():
        flood(top)
        shutil.rmtree(f"{top}/p/build")
        build(f"{top}/p/build")


def by_renaming(top, watcher):
    build(f"{top}/p/new")
    watcher.totals()
    shutil.rmtree(f"{top}/p/build")
    os.rename(f"{top}/p/new", f"{top}/p/build")


def check(watcher, *unchanged):
    assert watcher.growth() == Growth(10 * UNIT, [("p/logs", 10 * UNIT)]), watcher.growth()
    for folder in unchanged:
        assert watcher.growth(folder) == Growth(0), folder
    assert watcher.is_exact()


for rebuild in [in_steps, at_once, with_lost_events, by_renaming]:
    top = rebuild.__name__
    build(f"{top}/p/build")
    os.mkdir(f"{top}/p/logs")
    os.mkdir(f"{top}/q")
    with Watcher(top) as watcher:
        watcher.totals()
        rebuild(top, watcher)
        watcher.totals()
        write(f"{top}/p/logs/log", 10 * UNIT)
        check(watcher, "p/build", "p/build/obj")
        os.rename(f"{top}/p/build", f"{top}/q/build")
        check(watcher, "q", "q/build/obj")
