// Makes logbooks for tests of the repair limit.
import ./calibration { Calibration }
import ./logbook { Check, Logbook }
import ./reading { Reading }

const exact = Calibration.from_steps(318_456, 1_584_278) else panic("that's aluminium")
const good = Check { calibration: exact, thin: :thickness(1000), thick: :thickness(5000) }
const failed = Check { ..good, thick: :thickness(5150) }

pub fn add_row(edit book: Logbook, readings: [Reading], is_suspect: Bool = false) {
  book.add_check(good)
  book.add_row(copy readings)
  book.add_check(if is_suspect { failed } else { good })
}
