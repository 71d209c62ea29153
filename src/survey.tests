import ./sim/bench { Bench, Fault, Mishap }
import ./sim/panel { Panel, Plan }

type Nominal = Int where 600 <= it <= 5000
type FewRows = Int where 1 <= it <= 16
type Paint = Int where 0 <= it <= 200

fn survey_of(
  panel: Panel,
  rows_per_check: Position,
  seed: u32 = 1,
  mishap: Mishap? = none,
) -> Survey {
  with Probe = Bench.new(panel, seed, mishap) {
    run(Route { columns: panel.columns, rows: panel.rows, rows_per_check })
  }
}

fn narrow_panel(rows: Position) -> Panel {
  Panel.generate(Plan { seed: 1, columns: 2, rows, nominal: 1600, paint: 120 })
}

test "checks open the survey, follow every few rows, and close it" {
  expect survey_of(narrow_panel(7), 3).book.rows.map(row => row.checks_before)
    == [1, 1, 1, 2, 2, 2, 3]
  expect survey_of(narrow_panel(7), 3).book.checks.size == 4
  expect survey_of(narrow_panel(6), 3).book.checks.size == 3
  expect survey_of(narrow_panel(1), 1000).book.checks.size == 2
}

test "calibration finds the speed of sound in this panel's alloy" (seed: u32) {
  panel = Panel.generate(Plan { seed, columns: 1, rows: 1, nominal: 1600, paint: 120 })
  calibration = survey_of(panel, 1, seed).book.checks[0].calibration
  expect F64(calibration.metres_per_second()).is_near(panel.metal_speed * 1000.0, 5.0)
  expect 1500 <= calibration.zero_ps() <= 2500
}

test "a healthy gauge maps a panel truly" (seed: u32, nominal: Nominal, paint: Paint) {
  panel = Panel.generate(Plan { seed, columns: 12, rows: 6, nominal, paint })
  Survey { book, stop, evidence: _ } = survey_of(panel, 4, seed)
  expect stop is none and book.rows.size == 6
  for down, row in book.rows {
    expect not book.is_suspect(row)
    for across, reading in row.readings {
      site = panel.at(Spot { column: across + 1, row: down + 1 })
      if site.contact <= 50 { expect reading is :unmeasured }
      if site.contact >= 88 and site.roughness < 8 and site.metal >= 550 {
        expect reading is :thickness(_)
      }

      if reading is :thickness(metal) { expect (metal - site.metal).abs() <= 30 }
    }
  }
}

fn Survey.suspect_rows(self) -> List<Int> {
  List
    .filled_by(@book.rows.size, index => index + 1)
    .filter(row => @book.is_suspect(@book.rows[row - 1]))
}

test "a knock makes its whole batch suspect, and the gauge calibrates again and goes on" {
  found = survey_of(narrow_panel(12), 4, mishap: Mishap { fault: :knock, row: 7 })
  expect found.suspect_rows() == [5, 6, 7, 8]
  expect found.book.rows.size == 12 and found.stop is none
}

test "the closing check catches a knock on the last row" {
  knock = Mishap { fault: :knock, row: 10 }
  expect survey_of(narrow_panel(10), 4, mishap: knock).suspect_rows() == [9, 10]
  expect survey_of(narrow_panel(10), 1000, mishap: knock).suspect_rows().size == 10
}

test "drift passes its first check, and fails a later one" {
  found = survey_of(narrow_panel(12), 4, mishap: Mishap { fault: :drift, row: 1 })
  expect found.suspect_rows() == [5, 6, 7, 8]
}

test "a broken cable fails the check, and stops the survey" {
  found = survey_of(narrow_panel(12), 4, mishap: Mishap { fault: :cable, row: 6 })
  expect found.suspect_rows() == [5, 6, 7, 8]
  expect found.book.rows.size == 8 and found.stop == :unreadable_step
  expect found.book.rows[5].readings == [:unmeasured, :unmeasured]
}

test "whatever goes wrong, a trusted thickness is within 0.05 mm" (
  seed: u32,
  nominal: Nominal,
  fault: Fault,
  row: FewRows,
  rows_per_check: FewRows,
) {
  panel = Panel.generate(Plan { seed, columns: 4, rows: 16, nominal, paint: 120 })
  book = survey_of(panel, rows_per_check, seed, Mishap { fault, row }).book
  for down, line in book.rows {
    for across, reading in line.readings {
      if reading is :thickness(metal) and not book.is_suspect(line) {
        expect (metal - panel.at(Spot { column: across + 1, row: down + 1 }).metal).abs() <= 50
      }
    }
  }
}
