// The probe's amplifier, digitizer and peak detector. The gauge looks at only part of each shot, so
// samples are worked out when they're asked for. An address gives the same one until the next shot.
import math { tau }
import random
import /src/probe {
  Address, GainCurve, Gate, Peak, Window, WindowStart, max_gain, memory_size, window_size,
}
import ./acoustics { Arrival }

const full_pulse = 120.0  // the level of an echo of height 1, with no gain

// The amplifier's noise grows with its gain and the digitizer's doesn't, which is why gain helps.
const amplifier_noise = 0.2
const digitizer_noise = 1.0

const pulse_size = 32
const phases = 128

// The pulse's shape, for each fraction of a sample that its peak can lie after the middle one.
const pulses: List<[F32; pulse_size]> = List.filled_by(phases, phase => sampled_pulse(phase))

const gain_factors: List<F32> =
  List.filled_by(max_gain + 1, gain => F32(F64(10).pow(F64(gain) / 200.0)))

// Each shot takes its noise from two random places in this table.
const noise_starts = 8192
const noise: List<F32> = normal_samples(noise_starts + memory_size)

// A 20 MHz wave in a bell-shaped envelope, `time` samples from its peak.
fn pulse_at(time: F64) -> F64 { (-time * time / 50.0).exp() * (tau * time / 10.0).cos() }

fn sampled_pulse(phase: Int) -> [F32; pulse_size] {
  var pulse = [F32(0); pulse_size]
  for k in 0..pulse_size {
    pulse[k] = F32(full_pulse * pulse_at(F64(k - pulse_size / 2) - F64(phase) / F64(phases)))
  }

  pulse
}

fn normal_samples(count: Size) -> List<F32> {
  var rng = random.new(0)
  List.filled_by(count, _ => F32(rng.normal()))
}

pub type Shot { curve: GainCurve, amplifier_noise_start: Size, digitizer_noise_start: Size }

pub fn Shot.new(curve: GainCurve, edit rng: random.Rng) -> Shot {
  Shot {
    curve,
    amplifier_noise_start: rng.below(noise_starts),
    digitizer_noise_start: rng.below(noise_starts),
  }
}

// Works out the samples from the address `from` on.
simd fn Shot.digitize<n>(self, arrivals: [Arrival], from: Address) -> [i8; n] {
  require from + n <= memory_size

  var signal = [F32(0); n]
  for arrival in arrivals {
    offset = arrival.time - F64(from - pulse_size / 2)
    if offset < 0.0 or offset >= F64(n + pulse_size) { continue }

    position = (offset * F64(phases) + 0.5).to_int() else panic("the offset was just tested")
    first = position / phases - pulse_size
    pulse = pulses[position % phases]
    height = F32(arrival.height)
    for at in max(first, 0)..min(first + pulse_size, n) { signal[at] += height * pulse[at - first] }
  }

  var gains = [gain_factors[@curve.gain]; n]
  if @curve.slope > 0 {
    for at in 0..n { gains[at] = gain_factors[@curve.at(from + at)] }
  }

  before_gain = noise[@amplifier_noise_start + from..][..n]
  after_gain = noise[@digitizer_noise_start + from..][..n]
  var samples = [i8(0); n]
  for at in 0..n {
    level = gains[at] * (signal[at] + amplifier_noise * before_gain[at])
      + digitizer_noise * after_gain[at]

    // The digitizer clips.
    samples[at] = i8.wrap(level.round_half_even().to_int_clamped(-128, 127))
  }

  samples
}

pub fn Shot.window(self, arrivals: [Arrival], start: WindowStart) -> Window {
  @digitize<window_size>(arrivals, start)
}

const block_size = 64  // This divides the memory's size.

pub fn Shot.peak(self, arrivals: [Arrival], gate: Gate) -> Peak {
  var peak = Peak { address: gate.from, level: 0 }
  for start in gate.from - gate.from % block_size..gate.to by block_size {
    samples = @digitize<block_size>(arrivals, start)
    for address in max(start, gate.from)..min(start + block_size, gate.to) {
      level = samples[address - start]
      if Int(level).abs() > Int(peak.level).abs() { peak = Peak { address, level } }
    }
  }

  peak
}
