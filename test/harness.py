"""What the scripts share: running the program, and a fresh scan to compare it with."""
import os
import stat
import subprocess

PROGRAM = os.environ["PROGRAM"]


def run(*args, code=0):
    done = subprocess.run([PROGRAM, *args], capture_output=True, text=True, timeout=300)
    assert done.returncode == code, (args, done.returncode, done.stderr)
    return done.stdout


def write(path, size, mode="wb"):
    with open(path, mode) as file:
        file.write(b"x" * size)


def parse_totals(table):
    rows = (line.split(None, 2) for line in table.splitlines()[1:])
    return {path: (int(occupied), int(apparent)) for occupied, apparent, path in rows}


def fresh_scan(top):
    """The occupied and apparent bytes of each folder, from the set of all the inodes below it."""
    totals = {}

    def visit(path):
        own = os.lstat(os.path.join(top, path))
        inodes = {own.st_ino: (own.st_blocks * 512, 0)}
        for entry in os.scandir(os.path.join(top, path)):
            found = entry.stat(follow_symlinks=False)
            if stat.S_ISDIR(found.st_mode):
                inodes.update(visit(os.path.normpath(os.path.join(path, entry.name))))
            else:
                inodes[found.st_ino] = (found.st_blocks * 512, found.st_size)
        totals[path] = tuple(map(sum, zip(*inodes.values())))
        return inodes

    visit(".")
    return totals


def du(path):
    return int(subprocess.check_output(["du", "-sxB1", path]).split()[0])
