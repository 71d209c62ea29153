// These tests run the real main on a simulated machine. They're grouped by what they look at.
import server/scenarios { CommandResult, run_command }

fn with_tool(scene: fn()) { scenarios.run(main, autostart: false, scene) }

// ---- Whole reports ----

const golden = embed "../test/golden/"

fn golden_text(name: Str) -> Text {
  file = golden.first_where(each => each.0 == "{name}.txt") else panic("it's in test/golden")
  file.1.utf8_lossy()
}

test "each whole report, and its exit code, is as in test/golden" with scenarios {
  (name, exit_code, arguments) = each(
    // Surveys with no limit
    ("default", 0, ""),
    ("too-close-pitted", 0, "--panel 67557 --nominal 5 --explain 30 13"),  // really 3.82 mm thick
    (
      "repeated-flags",
      0,
      "--columns 6 --rows 4 --numbers --truth --numbers --truth --explain 2 2 --explain 5 4 --explain 2 2",
    ),
    (
      "drift-numbers",
      1,
      "--fault drift --fault-row 1 --columns 10 --rows 12 --nominal 2.5 --paint 0.2 --numbers --truth",
    ),
    ("doubtful-explained", 0, "--panel 5 --explain 13 8 --explain 14 8"),
    (
      "one-spot",
      1,
      "--columns 1 --rows 1 --nominal 5 --paint 0 --fault knock --truth --explain 1 1",
    ),

    // Limits
    ("pass", 0, "--limit 1.44 --zone 16 1 28 16 --truth --explain 3 2 --explain 20 8"),
    ("recheck", 4, "--limit 1.44 --zone 30 9 30 16"),
    ("repair-explained", 3, "--limit 1.44 --truth --explain 9 5"),
    ("repair-zone", 3, "--panel 9 --limit 1.28 --zone 4 2 29 16"),
    ("repair-numbers", 3, "--panel 75 --columns 14 --rows 10 --limit 1.37 --numbers"),
    (
      "repair-rescan",
      1,
      "--panel 5 --rows 12 --fault knock --fault-row 11 --limit 1.44 --explain 3 11",
    ),
    (
      "stopped",
      1,
      "--fault cable --rows 6 --check-every 2 --limit 1.1 --zone 4 1 32 6 --truth --explain 5 6",
    ),
    ("too-close-thin", 3, "--limit 1.44 --zone 6 1 15 7 --explain 10 5"),  // really under 0.5 mm

    // Allowances
    ("allow-wider", 3, "--limit 1.44 --allow 0.1 --truth --explain 9 13"),
    ("allow-pass", 0, "--limit 1.44 --allow 0.076 --zone 16 1 28 16"),
    (
      "allow-boundaries",
      3,
      "--limit 1.442 --allow 0.073 --zone 1 10 12 16 --explain 5 11 --explain 4 11 --explain 5 16 --explain 4 16",
    ),
    ("allow-one-recheck", 3, "--limit 1.3 --allow 0.2 --zone 4 1 28 16 --truth"),
    ("allow-widest", 4, "--limit 1.44 --allow 0.5 --zone 4 9 28 16"),
    (
      "allow-usual",
      1,
      "--panel 5 --rows 12 --fault knock --fault-row 11 --limit 1.44 --allow 0.05 --zone 20 1 32 12",
    ),
    (
      "allow-drift",
      1,
      "--columns 16 --rows 14 --fault drift --fault-row 1 --check-every 1 --limit 1.44 --allow 0.025 --explain 8 6",
    ),

    // No survey
    ("help", 0, "--help"),
  )
  with_tool(() => {
    expect run_command(arguments) == CommandResult { exit_code, stdout: golden_text(name) }
  })
}

// ---- The map ----

test "the map can be in millimetres, and paint doesn't change it" with scenarios {
  with_tool(() => {
    for paint in ["0", "0.2"] {
      result =
        run_command("--panel 2 --columns 30 --rows 4 --nominal 2.5 --numbers --paint {paint}")
      expect result.exit_code == 0
      expect result.stdout.contains("   2  2.50 2.50   x  2.50 ")
    }
  })
}

test "the shades go by the skin's own nominal thickness" with scenarios {
  (nominal, sound_from) = each(("0.8", "0.76"), ("5", "4.75"))
  with_tool(() => {
    output = run_command("--nominal {nominal}").stdout
    expect output.contains("\n   1  · · · · · · ▒▒▓▓▓▓▓▓▓▓▒▒· · ")
    expect output.contains("from {sound_from} mm  sound\n")
  })
}

// ---- Faults and failed checks ----

test "a failed check shows on the map, in the log and in the exit code" with scenarios {
  with_tool(() => {
    result =
      run_command("--panel 2 --columns 4 --rows 6 --check-every 2 --fault cable --fault-row 4")
    expect result.exit_code == 1
    expect result.stdout.contains("   4  x x x x   suspect\n   5  not scanned\n")
    expect result.stdout.contains("after row 4     none   none   FAILED: rows 3-4 are suspect\n")
  })
}

// The figure's digits as a whole number, so that "1.60" is 160.
fn number(digits: Str) -> Int {
  digits.replace(".", "").to_int() else panic("that's no number")
}

// The rows that the calibration log calls suspect, from lines that end as "rows 5-8 are suspect".
fn rows_failed_in_log(output: Str) -> List<Int> {
  var rows = List<Int>()
  for line in output.lines() {
    (_, some(ending)) = line.cut_text("FAILED: ") else continue
    (first, last) = ending.words().list()[1].cut('-')
    for row in number(first)..=number(last else first) { rows.push(row) }
  }

  rows
}

test "a fault strikes in the middle row by default" with scenarios {
  (rows, middle) = each((1, 1), (5, 3), (6, 3), (30, 15))
  with_tool(() => {
    output = run_command("--columns 2 --rows {rows} --check-every 1 --fault knock").stdout
    expect rows_failed_in_log(output) == [middle]
  })
}

// The cells of one row of a `--numbers` map that's six spots wide.
fn cells(line: Str) -> List<Text> {
  List.filled_by(6, index => copy line.pad_end(36)[6 + 5 * index..][..5])
}

// This reads only what's printed, as a trainee would, and compares it with the true panel below it.
test "the map, the log, the summary and the exit code tell one true story" with scenarios {
  fault = each("drift", "knock", "cable")
  (fault_row, check_every) = each((1, 1), (4, 3), (6, 4), (9, 4), (2, 9))
  with_tool(() => {
    result = run_command(
      "--nominal 5 --columns 6 --rows 9 --numbers --truth --fault {fault} --fault-row {fault_row} --check-every {check_every}"
    )
    lines = result.stdout.lines()
    truth_at = lines.find("The true panel, which the gauge never sees") else panic("it's asked for")
    failed = rows_failed_in_log(result.stdout)
    expect result.exit_code == if failed.is_empty() { 0 } else { 1 }
    if fault != "drift" { expect failed.has(fault_row) }

    var trusted = 0, suspect = 0
    for row in 1..=9 {
      line = lines[2 + row]
      expect line.ends_with("  suspect") == failed.has(row)
      if line.ends_with("not scanned") { continue }

      true_cells = cells(lines[truth_at + 2 + row])
      for column, cell in cells(line) {
        expect cell.ends_with("!") == (failed.has(row) and cell != "  x  ")
        if cell.ends_with("!") {
          suspect += 1
        } else if cell.contains(".") {
          trusted += 1
          expect (number(cell.trim()) - number(true_cells[column].trim())).abs() <= 5
        }
      }
    }

    expect result.stdout.contains("Spots: {trusted} trusted, ")
    expect result.stdout.contains(" unmeasured, {suspect} suspect")
  })
}

// ---- Explanations ----

fn explanation(arguments: Str) -> Text {
  (_, some(rest)) = run_command(arguments).stdout.cut_text("\nColumn ") else panic("it's explained")
  "Column {rest}"
}

test "a reading is explained by its echoes, with what the paint would have added" with scenarios {
  with_tool(() => {
    text = explanation("--explain 20 8")
    expect text.starts_with("Column 20, row 8: 1.60 mm\n  gain ")
    expect text.contains("99% like echo 3\n  intervals       505.2 ns, 505.4 ns, 505.2 ns\n")
    expect text.ends_with("would read 1.92 mm, counting any paint as metal\n")
  })
}

// Sound takes as long in paint as in 2.76 times as much of this panel's metal.
test "the paint that's asked for is on the panel, and only fools a single echo" with scenarios {
  (paint, fooled) = each(("0", 160), ("0.2", 215))
  with_tool(() => {
    text = explanation("--paint {paint} --explain 20 8")
    expect text.starts_with("Column 20, row 8: 1.60 mm\n")
    (_, some(alone)) = text.cut_text("would read ") else panic("it has a thickness")
    expect (number(alone[..4]) - fooled).abs() <= 6  // The coat varies by a tenth.
  })
}

test "explaining a doubtful spot gives no thickness" with scenarios {
  with_tool(() => {
    text = explanation("--panel 5 --explain 13 8 --explain 14 8")
    expect text.contains("row 8: doubtful, as no two echo intervals agree\n")
    expect text.contains("row 8: doubtful, as the echoes faded before there were two intervals\n")
    expect not text.contains(" mm")
  })
}

// These two spots are the panel's thinnest, at 0.17 and 0.15 mm, and the probe sits well on both.
test "the worst corrosion isn't put down to poor contact" with scenarios {
  with_tool(() => {
    text = explanation("--nominal 0.6 --explain 9 5 --explain 10 5")
    expect text.contains("Column 9, row 5: doubtful, as the echoes are too close to time")
    expect text.contains("Column 10, row 5: doubtful, as the echoes are too close to time")
  })
}

test "an explanation says if its spot is suspect, or wasn't reached" with scenarios {
  with_tool(() => {
    expect explanation("--fault knock --explain 20 8")
      .starts_with("Column 20, row 8: 1.65 mm (suspect row)\n")
    expect explanation("--fault cable --explain 1 16") == "Column 1, row 16: not scanned\n"
  })
}

// ---- The repair limit ----

test "a limit, a zone and an allowance only add to what's printed" with scenarios {
  fault = each("", "--fault drift --fault-row 1", "--fault knock", "--fault cable")
  zone = each("", "--zone 2 2 5 3")
  allow = each("", "--allow 0.001", "--allow 0.5")
  with_tool(() => {
    arguments = "--columns 8 --rows 9 --numbers {fault}"
    plain = run_command(arguments).stdout
    expect run_command("{arguments} --limit 1.3 {zone} {allow}").stdout
      .starts_with("{plain}\nLimit: ")
  })
}

test "a limit can be anywhere between 0 and the nominal" with scenarios {
  (least, exit_code) = each(("0.001", 0), ("1.599", 4))
  with_tool(() => {
    result = run_command("--limit {least} --zone 32 16 32 16")
    expect result.stdout.contains("\nLimit: {least} mm in column 32, row 16, ")
    expect result.exit_code == exit_code
  })
}

test "the loss is of the skin's own nominal thickness" with scenarios {
  with_tool(() => {
    expect run_command("--nominal 3.2 --limit 2.88").stdout.contains("thinnest 2.26 mm, 30% lost")
  })
}

test "a failed check outside the zone still exits with 1" with scenarios {
  with_tool(() => {
    result = run_command("--fault knock --limit 1.44 --zone 16 1 28 4")
    expect result.exit_code == 1 and result.stdout.ends_with("for error\nVerdict: PASS\n")
  })
}

// ---- The allowance ----

test "an allowance of 0.05 mm is the same as none" with scenarios {
  fault = each("", "--fault knock")
  with_tool(() => {
    arguments = "--limit 1.44 --truth --explain 9 13 {fault}"
    expect run_command("{arguments} --allow 0.05") == run_command(arguments)
  })
}

test "a small allowance is used where no reading is near the limit" with scenarios {
  with_tool(() => {
    result = run_command("--limit 1.44 --allow 0.025 --zone 16 1 28 16")
    expect result.exit_code == 0
    expect result.stdout.ends_with("allowing 0.025 mm for error\nVerdict: PASS\n")
  })
}

// The first spot reads 1.200 mm and is really 1.196. The second reads 1.128 and is really 1.133.
test "a tiny allowance doesn't pass metal under the limit, or condemn metal that isn't"
    with scenarios {
  (arguments, added, truly_under) = each(
    ("--limit 1.197 --zone 5 13 5 13", "1 clear", "1 borderline"),
    ("--limit 1.133 --zone 4 14 4 14", "1 thin", "none"),
  )
  with_tool(() => {
    result = run_command("{arguments} --allow 0.001 --truth")
    expect result.exit_code == 4
    expect result.stdout.contains("allowing 0.05 mm for error\n  0.001 mm would add {added}, but ")
    expect result.stdout.ends_with("Truly under the limit: {truly_under}\n")
  })
}

test "the help gives the allowance's range" with scenarios {
  with_tool(() => {
    expect run_command("--help").stdout.lines().any(line => {
      line.starts_with("  --allow MM ") and line.contains("above 0 and at most 0.5")
    })
  })
}

// ---- Refusals ----

fn refusal(reason: Str) -> CommandResult {
  CommandResult { exit_code: 2, stderr: "skingauge: {reason} (see --help)\n" }
}

test "a wrong option is refused by name, with the reason and no report" with scenarios {
  (arguments, reason) = each(
    // The survey
    ("--nominal 0.5", "--nominal: has to be from 0.6 to 5 mm"),
    ("--nominal 5.001", "--nominal: has to be from 0.6 to 5 mm"),
    ("--paint 0.201", "--paint: has to be from 0 to 0.2 mm"),
    ("--rows 0", "--rows must be 1 to 1000"),
    ("--columns 1001", "--columns must be 1 to 1000"),
    ("--check-every 0", "--check-every must be 1 to 1000"),
    ("--fault-row 3", "--fault-row needs --fault"),
    ("--fault knock --fault-row 17", "--fault-row is beyond the last row"),
    ("--explain 33 1", "--explain is off the panel"),

    // The limit
    ("--limit 1.6", "--limit has to be below the nominal"),
    ("--limit 1 --nominal 0.9", "--limit has to be below the nominal"),
    ("--limit 1000", "--limit has to be below the nominal"),
    ("--limit 0", "--limit: has to be above 0"),
    ("--limit -1", "--limit: has to be above 0"),
    ("--limit 1.4405", "--limit has to be a number with at most 3 decimal places"),

    // The allowance
    ("--allow 0.1", "--allow needs --limit"),
    ("--allow 0.05", "--allow needs --limit"),
    ("--limit 1.44 --allow 0.501", "--allow: has to be above 0 and at most 0.5 mm"),
    ("--limit 1.44 --allow 0", "--allow: has to be above 0 and at most 0.5 mm"),
    ("--limit 1.44 --allow -0.1", "--allow: has to be above 0 and at most 0.5 mm"),
    ("--limit 1.44 --allow 0.0762", "--allow has to be a number with at most 3 decimal places"),
    ("--limit 1.44 --allow wide", "--allow has to be a number with at most 3 decimal places"),
    ("--limit 1.44 --allow", "--allow needs a value after it: MM"),

    // The zone
    ("--zone 1 1 2 2", "--zone needs --limit"),
    ("--limit 1 --zone 3 1 2 2", "--zone is reversed"),
    ("--limit 1 --zone 1 3 2 2", "--zone is reversed"),
    ("--limit 1.44 --zone 15 7 6 1", "--zone is reversed"),
    ("--limit 1 --zone 0 1 2 2", "--zone must be 1 to 1000"),
    ("--limit 1 --zone 1 1 33 16", "--zone is off the panel"),
    ("--limit 1 --zone 1 1 32 17", "--zone is off the panel"),
    ("--limit 1 --zone 1 1 2", "--zone needs a value after it: LEFT TOP RIGHT BOTTOM"),

    // A second value
    ("--limit 1.44 --zone 6 1 15 7 --zone 16 1 28 16", "--zone was given twice"),
    ("--limit 1.58 --zone 16 1 28 16 --limit=1.44", "--limit was given twice"),
    ("--limit 1.44 --allow 0.2 --allow 0.05 --zone 16 1 28 16", "--allow was given twice"),
    ("--panel 5 --rows 4 --panel 5", "--panel was given twice"),
  )
  with_tool(() => { expect run_command(arguments) == refusal(reason) })
}

test "no option's value can be given twice, however it's spelled" with scenarios {
  once = [
    "--panel 2", "--columns 3", "--rows 4", "--nominal 2", "--paint 0.1", "--check-every 2",
    "--fault knock", "--fault-row 3", "--limit 1.5", "--allow 0.1", "--zone 1 1 2 2",
  ]
  given = once[each(0..once.size)]
  (option, _) = given.cut(' ')

  // Only a single value can be joined to its name.
  joined = if option == "--zone" { copy given } else { given.replace(" ", "=") }
  again = each(copy given, joined)
  with_tool(() => {
    arguments = once.join(" ")
    expect run_command(arguments).stderr == ""
    expect run_command("{arguments} {again}") == refusal("{option} was given twice")
    expect run_command("{again} {arguments}") == refusal("{option} was given twice")
  })
}
