// The probe's datasheet: a 20 MHz transducer, an amplifier, a peak detector, and an 8-bit digitizer
// that records each shot in a capture memory.
import ./units { Microns }

// The picoseconds between two echoes. Any closer than this overlap, and can't be told apart.
pub type Interval = Int where 100_000 <= it <= memory_size * sample_ps

pub const sample_ps = 5000  // The digitizer takes 200 million samples a second.
pub const memory_size = 2048

// The bus moves samples out of the capture memory a window at a time.
pub const window_size = 40
pub type Window = [i8; window_size]

// The echo of the probe's own face arrives at this address.
pub const face_address = 64

pub type Address = Int where 0 <= it < memory_size
pub type WindowStart = Int where 0 <= it <= memory_size - window_size

pub const max_gain = 480
pub type Gain = Int where 0 <= it <= max_gain  // tenths of a decibel

// The amplifier's gain is `gain` at the address `anchor`, and rises by `slope` every 256 samples.
pub data GainCurve { gain: Gain, anchor: Address = 0, slope: u16 = 0 }

// The amplifier levels off at each end of its range.
pub fn GainCurve.at(self, address: Address) -> Gain {
  (@gain + ((Int(@slope) * (address - @anchor)) >> 8)).clamp(0, max_gain)
}

// A listening window, which includes `from` but not `to`.
pub data Gate { from: Address, to: Address } where from < to

// The sample in a gate that's furthest from zero, or the earliest such.
pub data Peak { address: Address, level: i8 }

// The scanner that carries the probe has this many positions on each axis. They're counted from 1.
pub const scanner_reach = 1000
pub type Position = Int where 1 <= it <= scanner_reach
pub data Spot { column: Position, row: Position }

// The calibration block has two bare, smooth steps, of the same alloy as the panel.
pub table Step | thickness: Microns {
  thin         | 1000
  thick        | 5000
}

pub type Target = panel(Spot) | block(Step)

pub port Probe {
  place(target: Target)
  set_gain(curve: GainCurve)
  set_gate(gate: Gate)

  // Sends a pulse and records it, with the gain and the gate as they're set now.
  fire()

  // These two are about the latest shot, which has to come after the latest `place`. The peak
  // detector works as the samples arrive, so it costs nothing to read. A transfer is slow.
  peak() readonly -> Peak
  transfer(start: WindowStart) -> Window
}
