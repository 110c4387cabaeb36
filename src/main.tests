// These tests run the real main on a simulated machine.
import server/scenarios { CommandResult, run_command }

fn with_disk(scene: fn()) {
  files: List<(Str, [u8])> = [("work/ann/notes", [0; 5000]), ("work/bob/builds/out", [0; 20_000])]
  scenarios.run(main, autostart: false, files: files, scene)
}

test "scan lists the largest folders first, to the depth that's asked for" with scenarios {
  with_disk(() => {
    expect run_command("scan work") == CommandResult {
      stdout: """
        OCCUPIED  APPARENT  FOLDER
        41.0 KiB  24.4 KiB  .
        28.0 KiB  19.5 KiB  bob
         9.0 KiB   4.9 KiB  ann

        """,
    }

    expect run_command("scan work -b -d 2").stdout.contains("20000  bob/builds\n")
  })
}

test "scan says why it can't start" with scenarios {
  with_disk(() => {
    expect run_command("scan nowhere") == CommandResult {
      exit_code: 1,
      stderr: "folder-sizes: \"nowhere\": no such file or folder\n",
    }

    expect run_command("scan work --depth -1").exit_code == 2
  })
}
