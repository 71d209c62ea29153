import ./sim/bench { Bench }
import ./sim/panel { Panel, Plan }

type Nominal = Int where 600 <= it <= 5000
type Paint = Int where 0 <= it <= 200

fn survey_of(panel: Panel, rows_per_check: Position, seed: u32 = 1) -> Survey {
  with Probe = Bench.new(panel, seed) {
    run(Route { columns: panel.columns, rows: panel.rows, rows_per_check })
  }
}

fn narrow_panel(rows: Position) -> Panel {
  Panel.generate(Plan { seed: 1, columns: 2, rows, nominal: 1600, paint: 120 })
}

test "checks open the survey, follow every few rows, and close it" {
  expect survey_of(narrow_panel(7), 3).book.rows.map(row => row.checks_before)
    == [1, 1, 1, 2, 2, 2, 3]
  expect survey_of(narrow_panel(7), 3).book.checks.size == 4
  expect survey_of(narrow_panel(6), 3).book.checks.size == 3
  expect survey_of(narrow_panel(1), 1000).book.checks.size == 2
}

test "calibration finds the speed of sound in this panel's alloy" (seed: u32) {
  panel = Panel.generate(Plan { seed, columns: 1, rows: 1, nominal: 1600, paint: 120 })
  calibration = survey_of(panel, 1, seed).book.checks[0].calibration
  expect F64(calibration.metres_per_second()).is_near(panel.metal_speed * 1000.0, 5.0)
  expect 1500 <= calibration.zero_ps() <= 2500
}

test "a healthy gauge maps a panel truly" (seed: u32, nominal: Nominal, paint: Paint) {
  panel = Panel.generate(Plan { seed, columns: 12, rows: 6, nominal, paint })
  Survey { book, stop } = survey_of(panel, 4, seed)
  expect stop is none and book.rows.size == 6
  for down, row in book.rows {
    expect not book.is_suspect(row)
    for across, reading in row.readings {
      site = panel.at(Spot { column: across + 1, row: down + 1 })
      if site.contact <= 50 { expect reading is :unmeasured }
      if site.contact >= 88 and site.roughness < 8 and site.metal >= 550 {
        expect reading is :thickness(_)
      }

      if reading is :thickness(metal) { expect (metal - site.metal).abs() <= 30 }
    }
  }
}
