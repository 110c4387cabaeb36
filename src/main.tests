// These tests run the real main on a simulated machine.
import server/scenarios {
  CommandResult, HostProcess, remove_file, run_command, start_command, wait, write_file,
}

fn with_disk(scene: fn()) {
  files: List<(Str, [u8])> = [("work/ann/notes", [0; 5000]), ("work/bob/builds/out", [0; 20_000])]
  scenarios.run(main, autostart: false, files: files, scene)
}

test "scan lists the largest folders first, to the depth that's asked for" with scenarios {
  with_disk(() => {
    expect run_command("scan work") == CommandResult {
      stdout: """
        OCCUPIED  APPARENT  FOLDER
        41.0 KiB  24.4 KiB  .
        28.0 KiB  19.5 KiB  bob
         9.0 KiB   4.9 KiB  ann

        """,
    }

    expect run_command("scan work -b -d 2").stdout.contains("20000  bob/builds\n")
  })
}

test "scan says why it can't start" with scenarios {
  with_disk(() => {
    expect run_command("scan nowhere") == CommandResult {
      exit_code: 1,
      stderr: "folder-sizes: \"nowhere\": no such file or folder\n",
    }

    expect run_command("scan work --depth -1").exit_code == 2
  })
}

fn start_watcher(options: Str = "") -> HostProcess {
  watcher = start_command("watch work -s sock {options}")
  wait(1s)
  watcher
}

test "the watcher's totals follow the disk, and equal a scan's" with scenarios {
  with_disk(() => {
    _ = start_watcher()
    write_file("work/ann/notes", [0; 70_000])
    expect run_command("totals -s sock -d 9") == run_command("scan work -d 9")
    expect run_command("totals -s sock ann -b").stdout.ends_with(" 70000  ann\n")
    expect run_command("rescan -s sock") == CommandResult {}
  })
}

test "several administrators can ask at once" with scenarios {
  with_disk(() => {
    _ = start_watcher()
    expected = run_command("scan work").stdout
    for process in ["totals", "rescan", "totals", "totals"].map(
      verb => start_command("{verb} -s sock")
    ) {
      expect process.wait_for_exit(1s) == 0
      expect process.stdout() == if process.words().has("rescan") { "" } else { expected }
    }
  })
}

test "a question fails with no watcher or no such folder, and so does a second watcher"
    with scenarios {
  with_disk(() => {
    expect run_command("totals -s sock").exit_code == 1
    _ = start_watcher()
    expect run_command("totals -s sock cat") == CommandResult {
      exit_code: 1,
      stderr: "folder-sizes: no folder \"cat\" has been found in /here/work\n",
    }

    expect run_command("watch work -s sock").exit_code == 1
    expect run_command("totals -s sock").exit_code == 0
  })
}

test "budgets and growth are reported from the command line" with scenarios {
  with_disk(() => {
    expect run_command("watch work -s sock --budget /elsewhere=1M").exit_code == 2
    watcher = start_watcher("--budget /here/work/ann=1M --surge 100K")
    write_file("work/ann/video", [0; 204_800])
    wait(1m)
    expect run_command("budgets -s sock").stdout
      .contains("209.0 KiB    1.0 MiB  11.5 MiB  in 4m 8s")
    expect run_command("growth -s sock").stdout.ends_with("200.0 KiB  ann\n")
    expect run_command("growth -s sock --last 1s").stdout.starts_with("The tree didn't grow")
    expect watcher.stderr().contains("sudden growth of 200.0 KiB within 30s: 200.0 KiB in ann\n")
  })
}

test "a question doesn't wait for ever on a watcher that's stuck" with scenarios {
  with_disk(() => {
    start_watcher().signal(:stop)
    question = start_command("totals -s sock")
    expect question.wait_for_exit(2m) == 1 and question.stderr().contains("no answer")
  })
}

test "a refusal's warnings are printed too" with scenarios {
  with_disk(() => {
    _ = start_watcher()
    expect run_command("totals -s sock cat --wait 0s") == CommandResult {
      exit_code: 1,
      stderr: """
        folder-sizes: no folder "cat" has been found yet in /here/work
        folder-sizes: the watcher is still catching up, so the totals may be stale

        """,
    }
  })
}

// The size and the name of each folder's budget.
fn limits() -> List<Text> {
  rows = run_command("budgets -s sock -b").stdout
    .lines()
    .map(line => line.words().list().map(word => Text(word)))
  rows[1..rows.size - 1].map(row => "{row[1]} {row[row.size - 1]}")
}

test "a file's budgets come after those on the command line" with scenarios {
  with_disk(() => {
    write_file("limits", "# users\n\nann=3M\n*=2M\n")
    _ = start_watcher("--budget-file limits --budget ann=1M --budget .=1G")
    expect limits() == ["1073741824 .", "3145728 ann", "2097152 bob"]
  })
}

test "a watcher doesn't start with a bad line in its file of budgets, or without the file"
    with scenarios {
  with_disk(() => {
    command = "watch work -s sock --budget-file limits"
    expect run_command(command) == CommandResult {
      exit_code: 1,
      stderr: "folder-sizes: \"limits\": no such file or folder\n",
    }

    write_file("limits", "home/*=1M\n# projects\n{each("proj=lots", "../x=1G")}\n")
    result = run_command(command)
    expect result.exit_code == 1 and result.stderr.starts_with("folder-sizes: line 3 of limits ")
  })
}

test "a reload takes the whole file, or nothing if a line is bad or it can't be read"
    with scenarios {
  with_disk(() => {
    write_file("limits", "*=100M\n")
    _ = start_watcher("--budget .=1G --budget-file limits")
    before = limits()
    write_file("limits", "*=1M\n# projects\n{each("proj=lots", "../x=1G")}\n")
    result = run_command("reload -s sock")
    expect result.exit_code == 1 and result.stderr.starts_with("folder-sizes: line 3 of limits ")
    remove_file("limits")
    expect run_command("reload -s sock") == CommandResult {
      exit_code: 1,
      stderr: "folder-sizes: \"limits\": no such file or folder\n",
    }

    expect limits() == before

    write_file("limits", "bob=2M\n")
    expect run_command("reload -s sock") == CommandResult {}
    expect limits() == ["1073741824 .", "2097152 bob"]
  })
}

test "a reload fails if the watcher has no file of budgets" with scenarios {
  with_disk(() => {
    _ = start_watcher()
    expect run_command("reload -s sock") == CommandResult {
      exit_code: 1,
      stderr: "folder-sizes: the watcher was started without --budget-file\n",
    }
  })
}

test "what's written just before a reload isn't a rise, whoever else is asking" with scenarios {
  with_disk(() => {
    write_file("limits", "")
    _ = start_watcher("--budget-file limits")
    write_file("limits", "*=1M\n")
    write_file("work/ann/video", [0; 204_800])
    verbs = ["budgets", "reload", "rescan", "reload", "budgets"]
    for process in verbs.map(verb => start_command("{verb} -s sock")) {
      expect process.wait_for_exit(1s) == 0
      expect process.stdout().contains("ann\n") == process.stdout().contains("bob\n")
    }

    wait(1m)
    expect run_command("budgets -s sock").stdout.contains("not growing  ann\n")
  })
}

test "check exits with 4 if a budget isn't fine, and otherwise with 0, or 3 if it warns"
    with scenarios {
  with_disk(() => {
    _ = start_watcher("--budget *=1M --warn 10m")
    wait(5m)
    write_file("work/ann/video", [0; 204_800])
    expect run_command("check -s sock") == CommandResult {}
    warning = "folder-sizes: the watcher is still catching up, so the totals may be stale\n"
    expect run_command("check -s sock --wait 0s") == CommandResult { exit_code: 3, stderr: warning }

    write_file("work/ann/sound", [0; 204_800])
    stdout = """
           USED   BUDGET  PER HOUR  RUNS OUT   FOLDER
      409.0 KiB  1.0 MiB   4.7 MiB  in 7m 41s  ann

      """
    expect run_command("check -s sock") == CommandResult { exit_code: 4, stdout }
    expect run_command("check -s sock --wait 0s")
      == CommandResult { exit_code: 4, stdout, stderr: warning }
  })
}

test "totals and scan leave out the same folders, however they're written" with scenarios {
  with_disk(() => {
    _ = start_watcher()
    command = each("totals -s sock", "scan work")
    skips = each("bob", "/here/work/bob", "*/builds --skip bob --skip nobody")
    expect run_command("{command} --skip {skips}") == CommandResult {
      stdout: """
        OCCUPIED  APPARENT  FOLDER
        13.0 KiB   4.9 KiB  .
         9.0 KiB   4.9 KiB  ann

        """,
    }
  })
}

test "a skip that's refused prints only a message" with scenarios {
  with_disk(() => {
    _ = start_watcher()
    command = each("totals -s sock", "growth -s sock", "scan work")
    expect run_command("{command} --skip ../x") == CommandResult {
      exit_code: 1,
      stderr: "folder-sizes: --skip ../x isn't a path inside /here/work\n",
    }

    expect run_command("{command} --skip .") == CommandResult {
      exit_code: 1,
      stderr: "folder-sizes: can't skip the folder that's asked about, or one above it\n",
    }
  })
}

test "each administrator's skips change just their own answer" with scenarios {
  with_disk(() => {
    _ = start_watcher()
    write_file("work/ann/video", [0; 204_800])
    write_file("work/bob/video", [0; 102_400])
    cases = [
      ("--skip ann", "100.0 KiB in the last 1s, leaving out 1 folder."),
      ("", "300.0 KiB in the last 1s."),
      ("--skip bob --last 1m", "200.0 KiB in the last 1s, leaving out 1 folder."),
    ]

    for at, process in cases.map(((skips, _)) => start_command("growth -s sock {skips}")) {
      expect process.wait_for_exit(1s) == 0
      expect process.stdout().lines()[0] == "The tree grew by {cases[at].1}"
    }
  })
}

const mib = 1 << 20

fn write_mibs(path: Str, mibs: Int) { write_file(path, List.filled(mibs * mib, u8(0))) }

// The tree has just these folders, and they're empty.
fn with_folders(folders: [Text], scene: fn()) {
  scenarios.run(main, autostart: false, () => {
    for folder in folders {
      write_file("work/{folder}/first", "")
      remove_file("work/{folder}/first")
    }

    scene()
  })
}

// What a command prints, with single spaces between the columns.
fn printed(command: Str) -> List<Text> {
  run_command(command).stdout.lines().map(line => line.words().list().join(" "))
}

test "a depth of 0 gives one row, and a file isn't a folder to ask about" with scenarios {
  with_folders(["ann", "bob", "cy"], () => {
    for (folder, mibs) in [("ann", 1), ("bob", 1), ("cy", 2)] {
      write_mibs("work/{folder}/f", mibs)
    }

    _ = start_watcher("--window 60s")
    for command in ["totals -s sock", "scan work"] {
      expect printed("{command} --depth 0") == ["OCCUPIED APPARENT FOLDER", "4.0 MiB 4.0 MiB ."]
    }

    for verb in ["totals", "growth"] {
      expect run_command("{verb} -s sock ann/f") == CommandResult {
        exit_code: 1,
        stderr: "folder-sizes: no folder \"ann/f\" has been found in /here/work\n",
      }
    }
  })
}

test "a huge budget runs out in over a year, and check leaves it out" with scenarios {
  with_folders(["ann"], () => {
    _ = start_watcher("--window 60s --budget ann=1000T")
    write_mibs("work/ann/f", 1)
    wait(6s)
    row = printed("budgets -s sock")[1]
    expect row.starts_with("1.0 MiB 1000.0 TiB ") and row.ends_with(" in over a year ann")
    expect not printed("check -s sock").any(line => line.ends_with(" ann"))
  })
}

test "a newline in a folder's name never breaks a line" with scenarios {
  with_folders(["a\nb"], () => {
    watcher = start_watcher("--window 60s --surge 5M --budget *=8M")
    write_mibs("work/a\nb/f", 10)
    wait(1s)
    expect printed("totals -s sock")[1..] == ["10.0 MiB 10.0 MiB .", "10.0 MiB 10.0 MiB a\u{fffd}b"]
    expect printed("growth -s sock")[1..] == ["GROWTH FOLDER", "10.0 MiB a\u{fffd}b"]
    expect printed("check -s sock") is [_, row] and row.ends_with(" used up a\u{fffd}b")
    expect watcher.stderr().lines().filter(line => line.starts_with("sudden growth")) is [line]
      and line.ends_with(": 10.0 MiB in a\u{fffd}b")
  })
}
