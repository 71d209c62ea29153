// Finds one echo in a window by its likeness to the echo before, to a fraction of a sample.
import ./probe { Window, sample_ps, window_size }

pub const template_size = 24  // This holds one pulse, and none of its neighbours.
pub const max_lag = window_size - template_size

// Noise seldom reaches 60%. Half a cycle off, an echo of the wrong polarity reaches about 80%.
const min_likeness = 85

pub type Lag = Int where 0 <= it <= max_lag
pub type Template = [i8; template_size]

// The template fits best `lag` samples and `fraction_ps` picoseconds into the window. `likeness` is
// the correlation coefficient there, in percent.
pub data Fit { lag: Lag, fraction_ps: Fraction, likeness: Int }
pub type Fraction = Int where -sample_ps / 2 <= it <= sample_ps / 2

pub fn template_at(window: Window, lag: Lag) -> Template {
  var template = [i8(0); template_size]
  template[..].copy_from(window[lag..lag + template_size])
  template
}

// No sum can wrap, since 24 products of two i8s come to less than 2^19.
inline fn dot(a: Template, b: Template) -> i32 {
  var sum: i32 = 0
  for k in 0..template_size { sum = sum +% i32(a[k]) * i32(b[k]) }
  sum
}

simd fn correlation(template: Template, window: Window) -> [i32; max_lag + 1] {
  var scores = [i32(0); max_lag + 1]
  for lag in 0..=max_lag { scores[lag] = dot(template, template_at(window, lag)) }
  scores
}

// Returns how far from the middle one of three scores the top of their parabola lies.
fn vertex_ps(before: i32, peak: i32, after: i32) -> Fraction {
  require before < peak, after <= peak

  rise = Int(peak) - before
  fall = Int(peak) - after
  (rise - fall) * (sample_ps / 2) / (rise + fall)
}

// Returns none if nothing in the window is like the template. A best fit at the window's edge is
// refused too, since the true peak may lie outside.
pub fn find_echo(template: Template, window: Window) -> Fit? {
  scores = correlation(template, window)
  var lag: Lag = 0
  for candidate in 1..=max_lag {
    if scores[candidate] > scores[lag] { lag = candidate }
  }

  if lag == 0 or lag == max_lag or scores[lag] <= 0 { return none }

  echo = template_at(window, lag)
  energies = Int(dot(template, template)) * dot(echo, echo)
  likeness = (10_000 * Int(scores[lag]) * scores[lag] / energies).isqrt()
  if likeness < min_likeness { return none }

  Fit { lag, fraction_ps: vertex_ps(scores[lag - 1], scores[lag], scores[lag + 1]), likeness }
}
