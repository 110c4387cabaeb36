import cli
import io
import system
import ./linux { LinuxVolume }
import ./reports { Units }
import ./tracker { Events, Tracker }
import ./volume { Volume }

// The exit codes. A wrong command line is 2.
const failed = 1
const incomplete = 3

// Keeps the size of every folder current, and says where the space is going.
type Command =
  | scan(folder: cli.File, Scan)  // measure a folder once, with no watcher

data Scan {
  depth: Size = 1,  // show N levels of subfolders
  bytes: Bool,      // show exact numbers of bytes
}

Command is cli.Cli
Scan is cli.Cli { depth as "-d --depth", bytes as "-b --bytes" }

fn scan(path: Path, options: Scan) -> u8 {
  var disk = LinuxVolume.open(path, none)
  top = disk.top_id()
  var tracker = Tracker.new(top)
  with Volume = edit disk {
    while not tracker.is_at_rest() {
      _ = tracker.begin_round(Events {})
      while tracker.work() {}
      tracker.end_round()
    }
  }

  io.write_stdout(reports.totals(tracker.tree, top, "", options.depth, Units.of(options.bytes)))
  warning = reports.unreadable(tracker) else return 0
  io.report(incomplete, "folder-sizes: {system.unquoted_line(warning)}")
}

fn run(command: Command) -> u8 {
  match command {
    :scan(folder, options) => scan(folder.path(), options)
  }
}

fn main() -> u8 {
  command = cli.read<Command>("folder-sizes") catch e { return cli.report(e) }
  run(command) catch e { io.report(failed, "folder-sizes: {e}") }
}
