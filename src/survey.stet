// Scans a panel row by row, between calibration checks.
import ./agreement { agreed_interval }
import ./calibration { Calibration }
import ./driver { Sounding, sound }
import ./logbook { Check, Logbook }
import ./probe { Interval, Position, Probe, Spot, Step }
import ./reading { judge }

// The echoes from the `watched` spots are kept, so that their readings can be explained.
pub data Route {
  columns: Position,
  rows: Position,
  rows_per_check: Position,
  watched: List<Spot> = [],
}

pub data Evidence { sounding: Sounding, calibration: Calibration }

pub table Stop    | meaning: Str {
  unreadable_step | "a step of the block gave no agreeing echoes"
  implausible     | "the steps' echoes can't be from aluminium"
  unsteady        | "a fresh calibration failed its own check"
}

// `stop` says why the gauge couldn't be calibrated, if that ended the survey before its last row.
pub data Survey { book: Logbook, stop: Stop?, evidence: Map<Spot, Evidence> = Map() }

pub fn run(route: Route) -> Survey uses Probe {
  var book = Logbook.new(), evidence = Map<Spot, Evidence>()
  scan(route, edit book, edit evidence) catch stop { return Survey { book, stop, evidence } }

  Survey { book, stop: none, evidence }
}

fn scan(route: Route, edit book: Logbook, edit evidence: Map<Spot, Evidence>) {
  var calibration = calibrate(edit book)
  for row in 1..=route.rows {
    book.add_row(List.filled_by(route.columns, index => {
      spot = Spot { column: index + 1, row }
      sounding = sound(:panel(spot))
      if route.watched.has(spot) { evidence[spot] = Evidence { sounding, calibration } }
      judge(sounding, calibration)
    }))

    if row == route.rows {
      _ = check(calibration, edit book)
    } else if row % route.rows_per_check == 0 and not check(calibration, edit book) {
      calibration = calibrate(edit book)
    }
  }
}

// A new calibration is checked at once, so that every row has a good check before it.
fn calibrate(edit book: Logbook) -> Calibration {
  calibration =
    Calibration.from_steps(time_step(:thin), time_step(:thick)) else fail Stop.implausible
  if not check(calibration, edit book) { fail Stop.unsteady }

  calibration
}

fn time_step(step: Step) -> Interval {
  :train(train) = sound(:block(step)) else fail Stop.unreadable_step
  agreed_interval(train.intervals) else fail Stop.unreadable_step
}

// Reads both steps, logs the result, and returns whether it was good.
fn check(calibration: Calibration, edit book: Logbook) -> Bool {
  thin = judge(sound(:block(:thin)), calibration)
  thick = judge(sound(:block(:thick)), calibration)
  outcome = Check { calibration, thin, thick }
  book.add_check(outcome)
  outcome.is_good()
}
