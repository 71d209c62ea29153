// Scans a panel row by row, between calibration checks.
import ./agreement { agreed_interval }
import ./calibration { Calibration }
import ./driver { Sounding, sound }
import ./logbook { Check, Logbook, Row }
import ./probe { Interval, Position, Probe, Spot, Step }
import ./reading { Reading, interpret }

// The echoes from the `watched` spots are kept, so that their readings can be explained.
pub data Route {
  columns: Position,
  rows: Position,
  rows_per_check: Position,
  watched: List<Spot> = [],
}

pub data Evidence { sounding: Sounding, calibration: Calibration }

pub table Stop    | meaning: Str {
  unreadable_step | "a step of the block gave no agreeing echoes"
  implausible     | "the steps' echoes can't be from aluminium"
  unsteady        | "a fresh calibration failed its own check"
}

// `stop` says why the gauge couldn't be calibrated, if that ended the survey before its last row.
pub data Survey { book: Logbook, stop: Stop?, evidence: Map<Spot, Evidence> = Map() }

// Every check that has been made, in order.
spec fn checks_made() -> [Check] { read_steps.calls.filter_map(call => call.result) }

// True if the row has a good check just before it, and one of the same calibration just after it.
spec fn is_between_checks(book: Logbook, row: Row) -> Bool {
  0 < row.checks_before < book.checks.size
    and book.checks[row.checks_before - 1].is_good()
    and book.checks[row.checks_before].calibration == book.checks[row.checks_before - 1].calibration
}

// True if two rows have a check between them exactly when the route asks for one.
spec fn is_checked_on_time(book: Logbook, route: Route) -> Bool {
  every row in 1..book.rows.size {
    (book.rows[row - 1].checks_before < book.rows[row].checks_before)
      == (row % route.rows_per_check == 0)
  }
}

// True if the latest check was a good one of this calibration.
spec fn is_ready(book: Logbook, calibration: Calibration) -> Bool {
  book.checks.last() is some(check) and check.is_good() and check.calibration == calibration
}

// True if the book's reading for the spot comes from this sounding, by the calibration of the check
// before its row.
spec fn has_reading(book: Logbook, spot: Spot, sounding: Sounding) -> Bool {
  book.rows.get(spot.row - 1) is some(row)
    and book.checks.get(row.checks_before - 1) is some(check)
    and row.readings.get(spot.column - 1) is some(reading)
    and reading == interpret(sounding, check.calibration)
}

spec fn has_each_reading(book: Logbook) -> Bool {
  every sound(target) returned sounding {
    if target is :panel(spot) { has_reading(book, spot, sounding) }
  }
}

// True if every spot in this rectangle was sounded, so that no reading there was made up.
spec fn was_all_sounded(top: Int, bottom: Int, columns: Int) -> Bool {
  every spot: Spot {
    if top <= spot.row <= bottom and spot.column <= columns { sound(:panel(spot)) returned _ }
  }
}

// True if there's evidence for just the watched spots in the first `rows` rows, and it's their own.
spec fn has_evidence(evidence: Map<Spot, Evidence>, route: Route, rows: Int) -> Bool {
  every spot: Spot {
    if route.watched.has(spot) and spot.row <= rows and spot.column <= route.columns {
      evidence.get(spot) is some(kept) and sound(:panel(spot)) returned (kept.sounding)
    } else {
      evidence.get(spot) is none
    }
  }
}

// This allows for a calibration before each check, but not for one that came to nothing.
spec fn most_soundings(book: Logbook, route: Route) -> Int {
  book.rows.size * route.columns + 4 * book.checks.size
}

pub fn run(route: Route) -> Survey uses Probe {
  // Each reading comes from its own spot's echoes.
  claim has_each_reading(result.book)
  claim was_all_sounded(1, result.book.rows.size, route.columns)
  claim every row in result.book.rows { row.readings.size == route.columns }
  claim has_evidence(result.evidence, route, result.book.rows.size)

  // Each check is logged, and one follows the last row that was read, even if the survey stops.
  claim result.book.checks == checks_made()
  claim every row in result.book.rows { is_between_checks(result.book, row) }
  claim is_checked_on_time(result.book, route)

  // The log is in the true order: a row goes in it as soon as it's read, before any other check.
  claim before read_steps(_) { Logbook.add_row.calls.size == read_row.calls.size }
  claim before Logbook.add_row(book, _) { book.checks == checks_made() }

  // No row is read unless the latest check was a good one of the calibration that it's read with.
  claim before read_row(_, _, calibration, _) {
    last read_steps returned check and check.is_good() and check.calibration == calibration
  }

  // The survey ends early only if it says why, and never just after a good check.
  claim result.book.rows.size <= route.rows
  claim (result.stop is none) == (result.book.rows.size == route.rows)
  claim if result.stop is not none and result.book.checks.last() is some(check) {
    not check.is_good()
  }

  // Windows are moved only by a sounding, which moves at most four. There's one sounding for each
  // spot, and two for each check and each calibration.
  claim never uses Probe except [sound]
  claim sound.calls.size <= most_soundings(result.book, route) + 2
  claim result.book.checks.size <= 2 * result.book.rows.size + 1

  var book = Logbook.new(), evidence = Map<Spot, Evidence>()
  scan(route, edit book, edit evidence) catch stop { return Survey { book, stop, evidence } }

  Survey { book, stop: none, evidence }
}

fn scan(route: Route, edit book: Logbook, edit evidence: Map<Spot, Evidence>) {
  proved require book.rows.is_empty() and book.checks.is_empty() and evidence.is_empty()

  // These carry `run`'s claims, and hold whether or not the survey stops early.
  claim has_each_reading(book)
  claim was_all_sounded(1, book.rows.size, route.columns)
  claim every line in book.rows { line.readings.size == route.columns }
  claim has_evidence(evidence, route, book.rows.size)
  claim book.checks == checks_made()
  claim every row in book.rows { is_between_checks(book, row) }
  claim is_checked_on_time(book, route)
  claim if succeeds { book.rows.size == route.rows } else { book.rows.size < route.rows }
  claim sound.calls.size <= most_soundings(book, route) + 2
  claim book.checks.size <= 2 * book.rows.size + 1
  claim if fails and book.checks.last() is some(check) { not check.is_good() }

  var calibration = calibrate(edit book)
  for row in 1..=route.rows {
    invariant book.rows.size == row - 1
      and book.checks == checks_made()
      and is_ready(book, calibration)
    invariant Logbook.add_row.calls.size == read_row.calls.size
    invariant every earlier in book.rows {
      earlier.checks_before == book.checks.size or is_between_checks(book, earlier)
    }

    invariant has_each_reading(book)
    invariant was_all_sounded(1, book.rows.size, route.columns)
    invariant every line in book.rows { line.readings.size == route.columns }
    invariant sound.calls.size <= most_soundings(book, route) and book.checks.size < 2 * row
    invariant has_evidence(evidence, route, book.rows.size)
    invariant is_checked_on_time(book, route)
    invariant if book.rows.last() is some(latest) {
      (latest.checks_before < book.checks.size) == (book.rows.size % route.rows_per_check == 0)
    }

    book.add_row(read_row(route, row, calibration, edit evidence))
    if row == route.rows {
      _ = check(calibration, edit book)
    } else if row % route.rows_per_check == 0 and not check(calibration, edit book) {
      calibration = calibrate(edit book)
    }
  }
}

// True if every sounding was of a spot in this row, and its reading is in that spot's place.
spec fn are_own_readings(readings: [Reading], row: Position, calibration: Calibration) -> Bool {
  every sound(target) returned sounding {
    target is :panel(spot)
      and spot.row == row
      and readings.get(spot.column - 1) is some(reading)
      and reading == interpret(sounding, calibration)
  }
}

// True if the watched spots in the row's first `columns` got their soundings, and no other changed.
spec fn adds_evidence(
  had: Map<Spot, Evidence>,
  has: Map<Spot, Evidence>,
  route: Route,
  row: Position,
  columns: Int,
) -> Bool {
  every spot: Spot {
    if route.watched.has(spot) and spot.row == row and spot.column <= columns {
      has.get(spot) is some(kept) and sound(:panel(spot)) returned (kept.sounding)
    } else {
      has.get(spot) == had.get(spot)
    }
  }
}

fn read_row(
  route: Route,
  row: Position,
  calibration: Calibration,
  edit evidence: Map<Spot, Evidence>,
) -> List<Reading> {
  claim result.size == route.columns and sound.calls.size == route.columns
  claim was_all_sounded(row, row, route.columns)
  claim are_own_readings(result, row, calibration)
  claim adds_evidence(old evidence, evidence, route, row, route.columns)

  var readings = List<Reading>()
  readings.reserve(route.columns)
  for index in 0..route.columns {
    invariant readings.size == index and are_own_readings(readings, row, calibration)
    invariant sound.calls.size == index  // one sounding for each spot so far
    invariant was_all_sounded(row, row, index)  // and none passed over
    invariant adds_evidence(old evidence, evidence, route, row, index)  // kept if it's watched

    spot = Spot { column: index + 1, row }
    sounding = sound(:panel(spot))
    if route.watched.has(spot) { evidence[spot] = Evidence { sounding, calibration } }
    readings.push(interpret(sounding, calibration))
  }

  readings
}

spec fn sounded_only_steps() -> Bool {
  every sound(target) returned _ { target is :block(_) }
}

// A new calibration is checked at once, so that every row has a good check before it.
fn calibrate(edit book: Logbook) -> Calibration {
  claim book.rows == old book.rows
  claim if succeeds or fails :unsteady {
    book.checks.last() is some(check)
      and book.checks == old book.checks + [check]
      and succeeds == check.is_good()
  } else {
    book.checks == old book.checks
  }

  claim if succeeds { is_ready(book, result) }
  claim if succeeds {
    last read_steps returned check and book.checks.last() == check
  }

  claim book.checks == old book.checks + checks_made()
  claim sound.calls.size <= 2 + 2 * (book.checks.size - old book.checks.size)
    and sounded_only_steps()
  claim if succeeds {
    time_step(:thin) returned (result.thin) and time_step(:thick) returned (result.thick)
  }

  calibration =
    Calibration.from_steps(time_step(:thin), time_step(:thick)) else fail Stop.implausible
  if not check(calibration, edit book) { fail Stop.unsteady }

  calibration
}

fn time_step(step: Step) -> Interval {
  claim any sound(target) returned sounding {
    target == :block(step)
      and if sounding is :train(train) and agreed_interval(train.intervals) is some(interval) {
        succeeds and result == interval
      } else {
        fails :unreadable_step
      }
  }

  :train(train) = sound(:block(step)) else fail Stop.unreadable_step
  agreed_interval(train.intervals) else fail Stop.unreadable_step
}

// Reads both steps, logs the result, and returns whether it was good.
fn check(calibration: Calibration, edit book: Logbook) -> Bool {
  claim book.rows == old book.rows
  claim book.checks.last() is some(outcome)
    and book.checks == old book.checks + [outcome]
    and outcome.calibration == calibration
    and result == outcome.is_good()

  claim book.checks == old book.checks + checks_made()
  claim sound.calls.size == 2 and sounded_only_steps()
  claim last read_steps returned outcome and book.checks.last() == outcome

  outcome = read_steps(calibration)
  book.add_check(outcome)
  outcome.is_good()
}

fn read_steps(calibration: Calibration) -> Check {
  claim result.calibration == calibration
  claim any sound(target) returned sounding {
    target is :block(:thin) and result.thin == interpret(sounding, calibration)
  }

  claim any sound(target) returned sounding {
    target is :block(:thick) and result.thick == interpret(sounding, calibration)
  }

  thin = interpret(sound(:block(:thin)), calibration)
  thick = interpret(sound(:block(:thick)), calibration)
  Check { calibration, thin, thick }
}
