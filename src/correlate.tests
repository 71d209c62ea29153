import math { tau }
import random

// A window with a 20 MHz pulse whose peak is `centre` samples in.
fn pulse(centre: F64, height: F64) -> Window {
  var window = [i8(0); window_size]
  for at in 0..window_size {
    time = F64(at) - centre
    level = height * (-time * time / 50.0).exp() * (tau * time / 10.0).cos()
    window[at] = i8(level.round().to_int_clamped(-128, 127))
  }

  window
}

fn centred_template() -> Template { template_at(pulse(20.0, -100.0), 8) }

test "an echo is timed to a twenty-fifth of a sample, however tall it is" {
  for tenths in -70..=70 {
    for height in [-120.0, -40.0] {
      fit = find_echo(centred_template(), pulse(20.0 + F64(tenths) / 10.0, height))
        else panic("the echo is in the window")
      delay_ps = (fit.lag - 8) * sample_ps + fit.fraction_ps
      expect (delay_ps - tenths * 500).abs() <= 200
    }
  }
}

test "an echo beyond the search isn't timed by one of its other cycles" {
  for shift in 8..=30 {
    expect find_echo(centred_template(), pulse(F64(20 + shift), -100.0)) is none
    expect find_echo(centred_template(), pulse(F64(20 - shift), -100.0)) is none
  }
}

test "silence, a steady level and an inverted echo aren't echoes" {
  expect find_echo(centred_template(), [0; window_size]) is none
  expect find_echo(centred_template(), [-128; window_size]) is none
  expect find_echo(centred_template(), pulse(20.0, 100.0)) is none
  expect find_echo([0; template_size], pulse(20.0, -100.0)) is none
}

fn noise(seed: u32) -> Window {
  var rng = random.new(seed), window = [i8(0); window_size]
  for at in 0..window_size { window[at] = i8(rng.between(-128, 127)) }
  window
}

test "noise isn't an echo" {
  for seed in 0..50_000 {
    expect find_echo(centred_template(), noise(u32(seed))) is none
  }
}

// About one window of noise in a million happens to have the pulse's shape, as this fixed one does.
test "noise that passes for an echo is never a close likeness" (drawn: u32) {
  for seed in [drawn, 2_852_780_353] {
    expect (find_echo(centred_template(), noise(seed))?.likeness else 0) < 95
  }
}

test "the vector correlation equals the plain sums" (template: Template, window: Window) {
  for lag, score in correlation(template, window) {
    var sum = 0
    for k in 0..template_size { sum += Int(template[k]) * window[lag + k] }
    expect score == sum
  }
}

test "any samples can be searched" (template: Template, window: Window) {
  expect (find_echo(template, window)?.likeness else 100) is 85..=100
}

test "the loudest samples don't overflow" {
  expect correlation([-128; template_size], [-128; window_size])[0] == 24 * 128 * 128
}
