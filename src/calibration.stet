// Turns an echo interval into a thickness, by the straight line through the block's two steps.
import ./probe { Interval, Step }
import ./units { Microns }

const step_height = Step.thick.thickness - Step.thin.thickness

// The intervals that were measured on the two steps.
pub type Calibration { pub readonly thin: Interval, pub readonly thick: Interval }
  where is_plausible(thin, thick)

// A calibration is only believed if it could come from aluminium. Sound has to travel at about
// 5,900 to 6,800 m/s, and metal of no thickness has to take no time, to within 20 ns.
fn is_plausible(thin: Interval, thick: Interval) -> Bool {
  1_176_000 <= thick - thin <= 1_356_000 and -20_000 <= zero_ps(thin, thick) <= 20_000
}

fn zero_ps(thin: Interval, thick: Interval) -> Int {
  thin - (thick - thin) * Step.thin.thickness / step_height
}

pub fn Calibration.from_steps(thin: Interval, thick: Interval) -> Calibration? {
  if is_plausible(thin, thick) { Calibration { thin, thick } } else { none }
}

// This rounds down, so that it never adds metal.
pub fn Calibration.thickness(self, interval: Interval) -> Microns {
  claim if interval == @thin { result == 1000 }
  claim if interval == @thick { result == 5000 }

  // Any other interval reads as on the line through those two, or less than a micron under it.
  claim (result - 1000) * (@thick - @thin) <= (interval - @thin) * 4000
  claim (interval - @thin) * 4000 < (result - 999) * (@thick - @thin)

  Step.thin.thickness + ((interval - @thin) * step_height).floor_div(@thick - @thin)
}

pub proof fn a_shorter_interval_never_reads_thicker(
  calibration: Calibration,
  shorter: Interval,
  longer: Interval,
) {
  require shorter <= longer
  claim calibration.thickness(shorter) <= calibration.thickness(longer)
}

pub fn Calibration.metres_per_second(self) -> Int { 2 * step_height * 1_000_000 / (@thick - @thin) }

pub fn Calibration.zero_ps(self) -> Int { zero_ps(@thin, @thick) }

test "two steps give the speed of sound, and the lag that each bounce adds" {
  calibration = Calibration.from_steps(314_500, 1_564_500) else panic("that's aluminium")
  expect calibration.metres_per_second() == 6400
  expect calibration.zero_ps() == 2000
  expect calibration.thickness(502_000) == 1600
  expect calibration.thickness(158_250) == 500
}

test "steps that are swapped, the same, doubled or offset are refused" {
  expect Calibration.from_steps(1_564_500, 314_500) is none
  expect Calibration.from_steps(314_500, 314_500) is none
  expect Calibration.from_steps(629_000, 1_564_500) is none
  expect Calibration.from_steps(629_000, 3_129_000) is none
  expect Calibration.from_steps(414_500, 1_664_500) is none
}
