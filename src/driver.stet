// Drives the probe through the four shots that time the echoes at one place.
//
// The first three only use the peak detector, to find the metal's surface, the first back echo, and
// how fast the echoes fade. The fourth raises the gain with depth to level them, and a short window
// around each is then moved out of the capture memory.
import ./correlate { Lag, find_echo, max_lag, template_at }
import ./probe {
  Address, Gain, GainCurve, Gate, Peak, Interval, Probe, Target, Window, WindowStart, face_address,
  max_gain, sample_ps, window_size,
}

const max_echoes = 4

// This reaches the metal under about 0.35 mm of paint.
const surface_gate = Gate { from: face_address - 16, to: face_address + 64 }

// Metal returns an upright echo. A dry probe's face returns an inverted one, with a negative level.
const min_surface_level = 30
const min_echo_level = 8  // Noise stays below this with no gain.

// The spacings that can be timed, in samples, are those of about 0.5 to 6.3 mm of aluminium.
const min_spacing = 31
const max_spacing = 400

// The gate for the first back echo opens this long after the surface's. In very thin metal that
// hides the first echo, and a later one would double the reading. As long as this is under half of
// `min_spacing`, that later echo is still early enough to be refused.
const blanking = 14

const target_level = 90  // The gain brings each echo to this level, which leaves room below 127.
const max_fade = 180     // The ramp makes up for at most this many tenths of a dB on each bounce.

const centred: Lag = max_lag / 2

// `likeness` compares the echo with the one before it, so the first has none.
pub data Echo { start: WindowStart, samples: Window, likeness: Int? }

// The back echoes that could be followed, and the intervals between them.
pub data Train { surface: Peak, curve: GainCurve, echoes: List<Echo>, intervals: List<Interval> }

pub type Sounding = poor_contact | no_back_echo | too_close | train(Train)

pub fn sound(target: Target) -> Sounding uses Probe {
  claim Probe.transfer.calls.size <= 4

  Probe.place(target)
  surface = listen(0, surface_gate)
  if surface.level < min_surface_level { return :poor_contact }

  first = listen(0, Gate { from: surface.address + blanking, to: surface.address + max_spacing })
  if first.level > -min_echo_level { return :no_back_echo }

  spacing = first.address - surface.address
  if spacing < min_spacing { return :too_close }

  curve = levelling_curve(first, spacing)
  Probe.set_gain(curve)
  Probe.fire()
  (echoes, intervals) = follow_echoes(first.address, spacing)
  :train(Train { surface, curve, echoes, intervals })
}

fn listen(gain: Gain, gate: Gate) -> Peak {
  Probe.set_gain(GainCurve { gain })
  Probe.set_gate(gate)
  Probe.fire()
  Probe.peak()
}

// Returns the gain that brings the first echo to the target level, and makes up for what each later
// one loses. It takes a shot at the second echo to find out how much that is.
fn levelling_curve(first: Peak, spacing: Int) -> GainCurve {
  gain = gain_to_target(first)
  expected = first.address + spacing
  second = listen(gain, Gate { from: expected - centred, to: expected + centred })
  fade = min(gain_to_target(second), max_fade)
  GainCurve { gain, anchor: first.address, slope: u16(fade * 256 / spacing) }
}

// Returns as much of the gain that a peak lacks as the amplifier has.
fn gain_to_target(peak: Peak) -> Gain {
  (200.0 * (F64(target_level) / F64(peak.level).abs()).log10()).to_int_clamped(0, max_gain)
}

// Looks for each echo one spacing after the last, with the last as its template, until one is lost.
fn follow_echoes(first: Address, spacing: Int) -> (List<Echo>, List<Interval>) {
  var start: WindowStart = first - window_size / 2
  var samples = Probe.transfer(start), lag = centred
  var echoes: List<Echo> = [Echo { start, samples, likeness: none }]
  var intervals = List<Interval>()
  for _ in 1..max_echoes {
    template = template_at(samples, lag)
    start += lag - centred + spacing
    samples = Probe.transfer(start)
    fit = find_echo(template, samples) else break

    lag = fit.lag
    echoes.push(Echo { start, samples, likeness: fit.likeness })
    intervals.push((spacing + lag - centred) * sample_ps + fit.fraction_ps)
  }

  (echoes, intervals)
}
