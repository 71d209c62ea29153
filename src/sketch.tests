// Makes calibrations, checks and logbooks for tests, with no probe.
import ./calibration { Calibration }
import ./limit { Limit, Zone }
import ./logbook { Check, Logbook }
import ./reading { Reading }

// The intervals that the steps give when sound travels at 6,320 m/s, as in the simulated aluminium.
pub const exact = Calibration.from_steps(318_456, 1_584_278) else panic("that's aluminium")

// The good check's steps are a little off, so that a test can tell a reading from the true figure.
pub const good = Check { calibration: exact, thin: :thickness(1001), thick: :thickness(4998) }
pub const failed = Check { ..good, thick: :thickness(5150) }

pub fn add_row(edit book: Logbook, readings: [Reading], is_suspect: Bool = false) {
  book.add_check(good)
  book.add_row(copy readings)
  book.add_check(if is_suspect { failed } else { good })
}

// Each line is a row, which is suspect if it ends with `!`. Against a limit of 1.44 mm, `.` is
// clear and `~` is borderline. A digit is that many tenths of a millimetre.
pub fn book(picture: Str) -> Logbook {
  var drawn = Logbook.new()
  for line in picture.lines() {
    add_row(edit drawn, line.trim_suffix("!").bytes.map(reading_of), line.ends_with("!"))
  }

  drawn
}

fn reading_of(mark: u8) -> Reading {
  match mark {
    '.' => :thickness(1600)
    '~' => :thickness(1440)
    '?' => :doubtful(:too_few)
    'x' => :unmeasured
    else => :thickness(100 * Int(mark - '0'))
  }
}

// A limit of 1.44 mm on all of a picture.
pub fn limit_on(picture: Str) -> Limit {
  lines = picture.lines()
  right = lines[0].trim_suffix("!").size
  Limit { least: 1440, zone: Zone { left: 1, top: 1, right, bottom: lines.size } }
}
