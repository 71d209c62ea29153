// These tests run the real main on a simulated machine.
import server/scenarios { CommandResult, run_command }

const default_report: [u8] = embed "../test/golden/default.txt"

fn with_tool(scene: fn()) { scenarios.run(main, autostart: false, scene) }

test "the default panel's whole report" with scenarios {
  with_tool(() => {
    expect run_command("") == CommandResult { stdout: default_report.utf8_lossy() }
  })
}

test "the map can be in millimetres, and paint doesn't change it" with scenarios {
  with_tool(() => {
    for paint in ["0", "0.2"] {
      result =
        run_command("--panel 2 --columns 30 --rows 4 --nominal 2.5 --numbers --paint {paint}")
      expect result.exit_code == 0
      expect result.stdout.contains("   2  2.50 2.50   x  2.50 ")
    }
  })
}

test "a failed check shows on the map, in the log and in the exit code" with scenarios {
  with_tool(() => {
    result =
      run_command("--panel 2 --columns 4 --rows 6 --check-every 2 --fault cable --fault-row 4")
    expect result.exit_code == 1
    expect result.stdout.contains("   4  x x x x   suspect\n   5  not scanned\n")
    expect result.stdout.contains("after row 4     none   none   FAILED: rows 3-4 are suspect\n")
  })
}

test "a fault that could never strike is refused" with scenarios {
  with_tool(() => {
    expect run_command("--fault-row 3").stderr.contains("--fault-row needs --fault")
    expect run_command("--fault knock --fault-row 17").stderr.contains("beyond the last row")
  })
}

test "a value out of range is refused" with scenarios {
  with_tool(() => {
    expect run_command("--nominal 0.5") == CommandResult {
      exit_code: 2,
      stderr: "skingauge: --nominal: has to be from 0.6 to 5 mm (see --help)\n",
    }

    for arguments in [
      "--nominal 5.001", "--paint 0.201", "--rows 0", "--columns 1001", "--check-every 0",
    ] {
      expect run_command(arguments) is CommandResult { exit_code: 2, stdout: "", .. }
    }
  })
}
