"""What the scripts share: running the program, reading what it prints, and a fresh scan."""
import contextlib
import os
import re
import signal
import stat
import subprocess
import time
from typing import NamedTuple

PROGRAM = os.environ["PROGRAM"]
MIB = 1 << 20
UNIT = 1 << 16  # A whole number of blocks on any disk, and quick to write by the hundred.


def attempt(*args):
    return subprocess.run([PROGRAM, *args], capture_output=True, text=True, timeout=300)


def run(*args, code=0):
    done = attempt(*args)
    assert done.returncode == code, (args, done.returncode, done.stderr)
    return done.stdout


def write(path, size, mode="wb"):
    with open(path, mode) as file:
        file.write(b"x" * size)


def fill(folder, size, name="data"):
    """Writes a file in the folder, which is made if it's missing."""
    os.makedirs(folder, exist_ok=True)
    write(f"{folder}/{name}", size)


def parse_totals(table):
    rows = (line.split(None, 2) for line in table.splitlines()[1:])
    return {path: (int(occupied), int(apparent)) for occupied, apparent, path in rows}


class Growth(NamedTuple):
    """What `growth` prints, in bytes. Each row is a folder and its growth."""
    total: int
    rows: list = []
    skipped: int = 0


def parse_growth(answer, folder):
    summary, *table = answer.splitlines()
    subject = "The tree" if folder == "." else re.escape(folder)
    change = r"(?:didn't grow|grew by ([1-9]\d*)|shrank by ([1-9]\d*))"
    ending = r"(?:, leaving out (1) folder|, leaving out (\d{1,3}(?:,\d{3})*) folders)?"
    found = re.fullmatch(rf"{subject} {change} in the last [^,]+{ending}\.", summary)
    assert found, summary
    grew, shrank, one, several = (int(number.replace(",", "")) for number in found.groups("0"))
    rows = (row.split(None, 1) for row in table[1:])
    return Growth(grew - shrank, [(path, int(size)) for size, path in rows], one + several)


def fresh_scan(top):
    """The occupied and apparent bytes of each folder, from the set of all the inodes below it."""
    totals = {}

    def visit(path):
        own = os.lstat(os.path.join(top, path))
        inodes = {own.st_ino: (own.st_blocks * 512, 0)}
        for entry in os.scandir(os.path.join(top, path)):
            found = entry.stat(follow_symlinks=False)
            if stat.S_ISDIR(found.st_mode):
                inodes.update(visit(os.path.normpath(os.path.join(path, entry.name))))
            else:
                inodes[found.st_ino] = (found.st_blocks * 512, found.st_size)
        totals[path] = tuple(map(sum, zip(*inodes.values())))
        return inodes

    visit(".")
    return totals


def du(path):
    return int(subprocess.check_output(["du", "-sxB1", path]).split()[0])


def wait_until(is_done, seconds=60):
    deadline = time.monotonic() + seconds
    while not is_done():
        assert time.monotonic() < deadline, "it took too long"
        time.sleep(0.1)


class Watcher:
    """A running `watch`, which is stopped at the end of its `with` block."""

    def __init__(self, top, *options, spelled=None, cwd=None):
        self.top = top
        self.socket = f"{top}.sock"
        with open(f"{top}.log", "w") as log:
            socket = os.path.relpath(self.socket, cwd)
            command = [PROGRAM, "watch", spelled or top, "-s", socket, *options]
            self.process = subprocess.Popen(command, stderr=log, cwd=cwd)

    def __enter__(self):
        try:
            wait_until(lambda: "the first scan took" in self.log() or self.process.poll(), 300)
        except BaseException:
            self.process.kill()
            raise
        return self

    def __exit__(self, *_):
        self.process.kill()
        self.process.wait()

    def log(self):
        with open(f"{self.top}.log") as log:
            return log.read()

    def ask(self, *args, code=0):
        return run(*args, "-s", self.socket, "--bytes", "--wait", "4m", code=code)

    def totals(self):
        return parse_totals(self.ask("totals", "--depth", "999"))

    def growth(self, folder=".", skips=[]):
        options = [word for skip in skips for word in ["--skip", skip]]
        return parse_growth(self.ask("growth", folder, *options), folder)

    def surges(self):
        """The size in each line of sudden growth, with each folder that it names and its size."""
        lines = re.findall(r"sudden growth of (.*) within .*?: (.*)\n", self.log())
        return [(total, [tuple(reversed(cause.split(" in "))) for cause in causes.split(", ")])
                for total, causes in lines]

    def is_exact(self):
        return self.totals() == fresh_scan(self.top)

    @contextlib.contextmanager
    def frozen(self):
        self.process.send_signal(signal.SIGSTOP)
        yield
        self.process.send_signal(signal.SIGCONT)


def flood(folder):
    """Makes more events than Linux will queue, and leaves nothing behind."""
    with open("/proc/sys/fs/inotify/max_queued_events") as limit:
        for _ in range(int(limit.read()) // 2):
            write(f"{folder}/flood", 0)
            os.remove(f"{folder}/flood")
