import ./probe { Target }
import ./rig { Nominal, Paint, survey_of }
import ./sim/acoustics { Site }
import ./sim/bench { Bench, Fault, Mishap }
import ./sim/panel { Panel, Plan }

type FewRows = Int where 1 <= it <= 16

fn narrow_panel(rows: Position) -> Panel {
  Panel.generate(Plan { seed: 1, columns: 2, rows, nominal: 1600, paint: 120 })
}

test "checks open the survey, follow every few rows, and close it" {
  expect survey_of(narrow_panel(7), 3).book.rows.map(row => row.checks_before)
    == [1, 1, 1, 2, 2, 2, 3]
  expect survey_of(narrow_panel(7), 3).book.checks.size == 4
  expect survey_of(narrow_panel(6), 3).book.checks.size == 3
  expect survey_of(narrow_panel(1), 1000).book.checks.size == 2
}

test "calibration finds the speed of sound in this panel's alloy" (seed: u32) {
  panel = Panel.generate(Plan { seed, columns: 1, rows: 1, nominal: 1600, paint: 120 })
  calibration = survey_of(panel, 1, seed).book.checks[0].calibration
  expect F64(calibration.metres_per_second()).is_near(panel.metal_speed * 1000.0, 5.0)
  expect 1500 <= calibration.zero_ps() <= 2500
}

test "a healthy gauge maps a panel truly" (seed: u32, nominal: Nominal, paint: Paint) {
  panel = Panel.generate(Plan { seed, columns: 12, rows: 6, nominal, paint })
  Survey { book, stop, evidence: _ } = survey_of(panel, 4, seed)
  expect stop is none and book.rows.size == 6
  for down, row in book.rows {
    expect not book.is_suspect(row)
    for across, reading in row.readings {
      site = panel.at(Spot { column: across + 1, row: down + 1 })
      if site.contact <= 50 { expect reading is :unmeasured }
      if site.contact >= 88 and site.roughness < 8 and site.metal >= 550 {
        expect reading is :thickness(_)
      }

      if reading is :thickness(metal) { expect (metal - site.metal).abs() <= 30 }
    }
  }
}

fn Survey.suspect_rows(self) -> List<Int> {
  List
    .filled_by(@book.rows.size, index => index + 1)
    .filter(row => @book.is_suspect(@book.rows[row - 1]))
}

test "a knock makes its whole batch suspect, and the gauge calibrates again and goes on" {
  found = survey_of(narrow_panel(12), 4, mishap: Mishap { fault: :knock, row: 7 })
  expect found.suspect_rows() == [5, 6, 7, 8]
  expect found.book.rows.size == 12 and found.stop is none
}

// The thickest skin shows a stale calibration most: a knock would add 0.15 mm to it.
test "the rows after a recalibration are read with the new calibration" {
  panel = Panel.uniform(2, 12, Site { metal: 5000, paint: 120 })
  found = survey_of(panel, 4, mishap: Mishap { fault: :knock, row: 5 })
  expect found.suspect_rows() == [5, 6, 7, 8]
  for row in found.book.rows[4..8] {
    expect row.readings is [:thickness(5140..=5160), :thickness(5140..=5160)]
  }

  for row in found.book.rows[8..] {
    expect row.readings is [:thickness(4990..=5010), :thickness(4990..=5010)]
  }
}

test "the closing check catches a knock on the last row" {
  knock = Mishap { fault: :knock, row: 10 }
  expect survey_of(narrow_panel(10), 4, mishap: knock).suspect_rows() == [9, 10]
  expect survey_of(narrow_panel(10), 1000, mishap: knock).suspect_rows().size == 10
}

test "drift passes its first check, and fails a later one" {
  found = survey_of(narrow_panel(12), 4, mishap: Mishap { fault: :drift, row: 1 })
  expect found.suspect_rows() == [5, 6, 7, 8]
}

test "a broken cable fails the check, and stops the survey" {
  found = survey_of(narrow_panel(12), 4, mishap: Mishap { fault: :cable, row: 6 })
  expect found.suspect_rows() == [5, 6, 7, 8]
  expect found.book.rows.size == 8 and found.stop == :unreadable_step
  expect found.book.rows[5].readings == [:unmeasured, :unmeasured]
}

test "whatever goes wrong, a trusted thickness is within 0.05 mm" (
  seed: u32,
  nominal: Nominal,
  fault: Fault,
  row: FewRows,
  rows_per_check: FewRows,
) {
  panel = Panel.generate(Plan { seed, columns: 4, rows: 16, nominal, paint: 120 })
  book = survey_of(panel, rows_per_check, seed, Mishap { fault, row }).book
  for down, line in book.rows {
    for across, reading in line.readings {
      if reading is :thickness(metal) and not book.is_suspect(line) {
        expect (metal - panel.at(Spot { column: across + 1, row: down + 1 }).metal).abs() <= 50
      }
    }
  }
}

// A hand that sometimes puts the probe on the wrong step of the block. Unlike the bench's faults, a
// slip doesn't last, and can come during a calibration. The visits to the block count from 0.
type ClumsyHand { slips: List<Int>, visits: Size = 0 }

ClumsyHand is Probe {
  forward set_gain, set_gate, fire, peak, transfer

  fn place(edit self, target: Target) {
    :block(step) = target else return Probe.place(target)
    wrong_step: Step = if step is :thin { :thick } else { :thin }
    Probe.place(:block(if @slips.has(@visits) { wrong_step } else { step }))
    @visits += 1
  }
}

fn clumsy_survey(rows: Position, rows_per_check: Position, slips: [Int]) -> Survey {
  with Probe = Bench.new(Panel.uniform(1, rows, Site { metal: 1600 }), 1) {
    with Probe = ClumsyHand { slips: copy slips } {
      run(Route { columns: 1, rows, rows_per_check })
    }
  }
}

fn Survey.checks_passed(self) -> List<Bool> { @book.checks.map(check => check.is_good()) }

test "no row is read if the first calibration fails its own check" {
  found = clumsy_survey(4, 2, [each(2, 3)])
  expect found.stop == :unsteady and found.checks_passed() == [false]
  expect found.book.rows.is_empty()
}

test "the survey stops if a recalibration fails its own check" {
  found = clumsy_survey(4, 2, [4, each(8, 9)])
  expect found.stop == :unsteady and found.checks_passed() == [true, false, false]
  expect found.book.rows.size == 2 and found.suspect_rows() == [1, 2]
}

test "no row is read if the same step was timed twice" {
  found = clumsy_survey(4, 2, [each(0, 1)])
  expect found.stop == :implausible and found.checks_passed().is_empty()
  expect found.book.rows.is_empty()
}

data Outcome {
  checks_passed: List<Bool> = [],
  rows_read: Size = 0,
  suspect: List<Int> = [],
  stop: Stop?,
}

// Follows NOTES.md a batch of rows at a time. A calibration and a check each visit two steps.
fn outcome_by_hand(rows: Position, rows_per_check: Position, slips: [Int]) -> Outcome {
  var outcome = Outcome { stop: none }, pair = 0
  while outcome.rows_read < rows {
    if outcome.checks_passed.last() != true {
      if slips.any(visit => visit / 2 == pair) { return Outcome { ..outcome, stop: :implausible } }

      is_steady = not slips.any(visit => visit / 2 == pair + 1)
      outcome.checks_passed.push(is_steady)
      if not is_steady { return Outcome { ..outcome, stop: :unsteady } }
      pair += 2
    }

    first_row = outcome.rows_read + 1
    outcome.rows_read = min(outcome.rows_read + rows_per_check, rows)
    is_good = not slips.any(visit => visit / 2 == pair)
    for row in first_row..=outcome.rows_read {
      if not is_good { outcome.suspect.push(row) }
    }

    outcome.checks_passed.push(is_good)
    pair += 1
  }

  outcome
}

test "with any two slips, the survey checks, marks and stops as it would by hand" {
  for (rows, rows_per_check) in [(3, 1), (4, 2), (5, 2), (2, 3)] {
    for second in 0..16 {
      for first in 0..=second {
        found = clumsy_survey(rows, rows_per_check, [first, second])
        expect outcome_by_hand(rows, rows_per_check, [first, second]) == Outcome {
          checks_passed: found.checks_passed(),
          rows_read: found.book.rows.size,
          suspect: found.suspect_rows(),
          stop: found.stop,
        }
      }
    }
  }
}
