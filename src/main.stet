import cli
import io
import system
import ./amounts { Allowance, Amount }
import ./client
import ./daemon
import ./folder_names
import ./linux { LinuxVolume }
import ./monitor { Settings }
import ./protocol { Question, Reply, Request }
import ./reports { Units }
import ./rules { Rule }
import ./skips { BadSkip, Skips }
import ./timeline { Window }
import ./tracker
import ./volume { Volume }

// The exit codes. A wrong command line is 2.
const failed = 1
const incomplete = 3
const alarming = 4

// Keeps the size of every folder current, and says where the space is going.
data FolderSizes {
  socket: cli.File?,  // where the watcher listens (default /run/folder-sizes.sock)
  bytes: Bool,        // show exact numbers of bytes
  wait: Span = 2s,    // how long the watcher may take to catch up before it answers
  command: Command,
}

type Command =
  | watch(folder: cli.File, Watching)  // measure a folder, and keep its totals current
  | totals(folder: Text?, Listing)  // show the watcher's totals
  | growth(folder: Text?, Period)  // name the folders behind recent growth
  | budgets  // estimate when each budget, and the disk, will run out
  | check  // show just the budgets that are used up or running out, and exit with 4 if any is
  | rescan  // have the watcher measure everything again
  | reload  // have the watcher read its file of budgets again
  | scan(folder: cli.File, Listing)  // measure a folder once, with no watcher

data Watching {
  // how much space a folder may occupy; a part that's * stands for any folder
  budget: List<Allowance>,
  budget_file: cli.File?,  // read more budgets from this file, one FOLDER=SIZE a line
  window: Window = 1h,  // how much recent history to go by
  warn: Span?,  // log a budget that will run out within this time (default: the window)
  surge: Amount = Amount { bytes: 1 << 30 },  // log growth of this size within 1/12 of the window
  audit_rate: Size = 200,  // recheck N names a second for unreported changes, or 0 for none
}

data Listing {
  depth: Size = 1,   // show N levels of subfolders
  skip: List<Text>,  // leave out this folder; a part that's * stands for any folder
}

data Period {
  last: Span?,       // look back only this far, and not over the whole window
  skip: List<Text>,  // leave out this folder; a part that's * stands for any folder
}

type Span = Duration where it >= 0s, "can't be negative"

FolderSizes is cli.Cli {
  socket as "-s --socket PATH", bytes as "-b --bytes", command as "COMMAND"
}

Watching is cli.Cli {
  budget as "--budget FOLDER=SIZE",
  budget_file as "--budget-file FILE",
  warn as "--warn TIME",
  surge as "--surge SIZE"
}

Period is cli.Cli { skip as "--skip FOLDER" }
Listing is cli.Cli { depth as "-d --depth", skip as "--skip FOLDER" }

fn scan(path: Path, listing: Listing, units: Units) -> Reply {
  var disk = LinuxVolume.open(path, none)

  // A scan can take an hour, so a bad skip is refused first.
  skips = Skips.read(if listing.skip.is_empty() { "" } else { io.real_path(path) }, listing.skip)
  top = disk.top_id()
  scanned = with Volume = edit disk { tracker.scan_once(top) }
  warnings: List<Text> = if reports.unreadable(scanned) is some(warning) { [warning] } else { [] }
  skipped = skips.folders_in(scanned.tree, top)
  :report(reports.totals(scanned.tree, top, "", skipped, listing.depth, units), warnings)
}

fn watch(top: Path, socket: Path, options: Watching) -> u8 {
  Watching { budget: allowances, budget_file, window, warn, surge, audit_rate } = options
  top_path = io.real_path(top)
  var budgets = List<Rule>()
  for Allowance { folder, limit } in allowances {
    path = folder_names.relative_to(top_path, folder) else return cli.report(
      cli.invalid("folder-sizes", "--budget {folder} isn't a path inside {top_path}")
    )

    budgets.push(Rule { folder: path, limit: limit.bytes })
  }

  daemon.run(top, socket, Settings {
    top_path,
    budgets,
    budget_file: budget_file?.path(),
    audit_rate,
    window,
    warn,
    surge: surge.bytes,
  })

  0
}

fn FolderSizes.socket_path(self) -> Path {
  if @socket is some(file) { file.path() } else { "/run/folder-sizes.sock" }
}

fn FolderSizes.ask(self, take question: Question) -> Reply {
  client.ask(@socket_path(), Request { question, units: Units.of(@bytes), wait_ms: @wait.ms() })
}

fn FolderSizes.run(self) -> u8 {
  show(match @command {
    :watch(folder, options) => return watch(folder.path(), @socket_path(), options)
    :totals(folder, listing) =>
      @ask(Question.totals(folder else ".", listing.depth).without(listing.skip))
    :growth(folder, period) => {
      last_ms = period.last.map(span => Size(span.ms()))
      @ask(Question.growth(folder else ".", last_ms).without(period.skip))
    }
    :budgets => @ask(:budgets)
    :check => return show_check(@ask(:check))
    :rescan => @ask(:rescan)
    :reload => @ask(:reload)
    :scan(folder, listing) => scan(folder.path(), listing, Units.of(@bytes)) catch BadSkip(bad) {
      :refused(bad.message(), [])
    }
  })
}

fn show(reply: Reply) -> u8 {
  code: u8 = match reply {
    :refused(reason, _) => io.report(failed, "folder-sizes: {system.unquoted_line(reason)}")
    :report(text, warnings) => {
      for line in text.lines() { Console.print(line) }
      if warnings.is_empty() { 0 } else { incomplete }
    }
  }

  for warning in reply.warnings() { io.print_error("folder-sizes: {warning}") }
  code
}

fn show_check(reply: Reply) -> u8 {
  code = show(reply)
  if reply is :report(text, _) and not text.is_empty() { alarming } else { code }
}

fn main() -> u8 {
  arguments = cli.read<FolderSizes>("folder-sizes") catch e { return cli.report(e) }
  arguments.run() catch e { io.report(failed, "folder-sizes: {e}") }
}
