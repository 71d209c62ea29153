// Keeps the readings and the calibration checks in order, and says which readings they vouch for.
import ./calibration { Calibration }
import ./probe { Position, Spot, Step }
import ./reading { Reading }

pub const check_tolerance = 20  // microns

// What the block's two steps read as, with the calibration that was in use.
pub data Check { calibration: Calibration, thin: Reading, thick: Reading }

pub fn Check.is_good(self) -> Bool {
  // A step that gave no thickness is never a pass.
  claim result == (@thin is :thickness(980..=1020) and @thick is :thickness(4980..=5020))

  is_within_check_tolerance(@thin, :thin) and is_within_check_tolerance(@thick, :thick)
}

fn is_within_check_tolerance(reading: Reading, step: Step) -> Bool {
  reading is :thickness(metal) and (metal - step.thickness).abs() <= check_tolerance
}

// One row of the map, which was read after the first `checks_before` checks.
pub data Row { readings: List<Reading>, checks_before: Size }

pub type Logbook { pub readonly rows: List<Row> = [], pub readonly checks: List<Check> = [] }

pub fn Logbook.new() -> Logbook { Logbook {} }

pub fn Logbook.add_row(edit self, take readings: List<Reading>) {
  claim @rows == old @rows + [Row { readings: old readings, checks_before: old @checks.size }]
  claim @checks == old @checks

  @rows.push(Row { readings, checks_before: @checks.size })
}

pub fn Logbook.add_check(edit self, check: Check) {
  claim @checks == old @checks + [check] and @rows == old @rows

  @checks.push(check)
}

// A row is suspect unless the checks just before and just after it were both good. That's worked
// out and not stored, so no row can be missed when a check fails.
pub fn Logbook.is_suspect(self, row: Row) -> Bool {
  // A failed check marks every reading since the last good check.
  claim every failed in row.checks_before..@checks.size {
    if every since in row.checks_before..=failed { not @checks[since].is_good() } { result }
  }

  // A reading isn't trusted until a check has followed it, or if the gauge wasn't good before it.
  claim if row.checks_before >= @checks.size { result }
  claim if not result {
    row.checks_before > 0 and @checks[row.checks_before - 1].is_good()
  }

  // Nothing is suspect without a reason.
  claim if 0 < row.checks_before < @checks.size and @checks[row.checks_before - 1].is_good() {
    result == not @checks[row.checks_before].is_good()
  }

  not (@was_good(row.checks_before - 1) and @was_good(row.checks_before))
}

fn Logbook.was_good(self, index: Int) -> Bool {
  @checks.get(index) is some(check) and check.is_good()
}

// True if the row is suspect, or wasn't scanned.
pub fn Logbook.is_unchecked(self, row: Position) -> Bool {
  row > @rows.size or @is_suspect(@rows[row - 1])
}

// The spot has to have been scanned.
pub fn Logbook.reading_at(self, spot: Spot) -> Reading {
  @rows[spot.row - 1].readings[spot.column - 1]
}

// The reading for a spot, unless its row is suspect or wasn't scanned.
pub spec fn Logbook.checked_reading(self, spot: Spot) -> Reading? {
  row = @rows.get(spot.row - 1) else return none
  if @is_suspect(row) { none } else { row.readings.get(spot.column - 1) }
}
