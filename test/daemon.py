#!/usr/bin/env python3
"""Tries the watcher's socket with bad clients, after a kill, and when the watcher can't start."""
import os
import socket
import sys

sys.dont_write_bytecode = True
from harness import MIB, Growth, Watcher, attempt, wait_until, write


def connect(watcher, sent):
    client = socket.socket(socket.AF_UNIX)
    client.settimeout(60)
    client.connect(watcher.socket)
    client.sendall(sent)
    return client


def check_bad_clients():
    os.makedirs("clients/ann")
    with Watcher("clients", "--window", "60s") as watcher, connect(watcher, b'{"question":'):
        with connect(watcher, b"hello\n") as client, client.makefile() as reply:
            # This reads until the connection is closed.
            assert "the watcher didn't understand the request" in reply.read()
        assert watcher.is_exact()


def check_restart():
    os.makedirs("killed/ann")
    options = ["--window", "60s", "--budget", "ann=8M"]
    with Watcher("killed", *options) as watcher:
        write("killed/ann/f", 10 * MIB)
        wait_until(lambda: "budget ann is used up" in watcher.log())
        watcher.process.kill()

    done = attempt("totals", "-s", watcher.socket)
    assert done.returncode == 1 and "is a watcher running?" in done.stderr, done

    write("killed/ann/f", 5 * MIB, "ab")
    with Watcher("killed", *options) as watcher:
        assert watcher.totals()["ann"][1] == 15 * MIB and watcher.is_exact()
        assert watcher.growth() == Growth(0)
        wait_until(lambda: "budget ann is used up: 15.0 MiB of 8.0 MiB used\n" in watcher.log())


def check_bad_options():
    os.mkdir("unwatched")
    for name, options in [
        ("--window", "--window 500ms"),
        ("--warn", "--window 60s --warn=-1s"),
        ("--surge", "--window 60s --surge 0"),
        ("--audit-rate", "--window 60s --audit-rate=-1"),
    ]:
        done = attempt("watch", "unwatched", "-s", "unwatched.sock", *options.split())
        assert done.returncode == 2 and name in done.stderr, done
        assert not os.path.lexists("unwatched.sock")


check_bad_clients()
check_restart()
check_bad_options()
