// Drives the probe through the shots that time the echoes at one place.
//
// All but the last only use the peak detector, to test the contact and to find the metal's surface,
// the first back echo and how fast the echoes fade. The last raises the gain with depth to level
// them, and a short window around each is then moved out of the capture memory.
import ./correlate { Lag, find_echo, max_lag, template_at }
import ./probe {
  Address, Gain, GainCurve, Gate, Interval, Peak, Probe, Target, Window, WindowStart, face_address,
  max_gain, sample_ps, window_size,
}

const max_echoes = 4

const face_gate = Gate { from: face_address, to: face_address + 1 }

// This reaches the metal under about 0.35 mm of paint.
const surface_gate = Gate { from: face_address - 16, to: face_address + 64 }

const min_wet_face_level = -15
const min_surface_level = 45
const min_echo_level = 8    // Noise stays below this with no gain.
const paint_ring_level = 4  // The surface's echo rings once more in the paint, about this loudly.

// The spacings that can be timed, in samples, are those of about 0.5 to 6.3 mm of aluminium.
const min_spacing = 31
const max_spacing = 400

// An echo has died away this many samples from its peak.
const blanking = 14

const target_level = 90  // The gain brings each echo to this level, which leaves room below 127.
const max_fade = 180     // The ramp makes up for at most this many tenths of a dB on each bounce.

const centred: Lag = max_lag / 2

// `likeness` compares the echo with the one before it, so the first has none.
pub data Echo { samples: Window, likeness: Int? }

// The back echoes that could be followed, and the intervals between them.
pub data Train {
  surface: Peak,
  first: Peak,
  curve: GainCurve,
  echoes: List<Echo>,
  intervals: List<Interval>,
}

pub type Sounding = poor_contact | too_close | train(Train)

// What the peak detector gave for a sounding's shots, in order. The first four are the probe's own
// face, the metal's surface, the first back echo, and the quiet between the last two.
spec fn peaks() -> [Peak?] { Probe.peak.calls.map(call => call.result) }

// True if the surface's echo is weak, the face's is strong and inverted, or none comes from the
// back. If the metal is too thin to time, the face's echo counts for more, and the back's may be
// upright.
spec fn heard_poor_contact() -> Bool {
  peaks() is [some(face), some(surface), ..]
    and (surface.level < 45
      or face.level * 5 <= surface.level * -4
      or (peaks() is [_, _, some(back), ..]
        and (Int(back.level).abs() < 8
          or if heard_crowding() { face.level < -15 } else { back.level > 0 })))
}

// True if the back echo follows the surface's too closely, or there's another between them.
spec fn heard_crowding() -> Bool {
  peaks() is [_, some(surface), some(back), ..]
    and (back.address - surface.address < 31
      or (peaks() is [_, _, _, some(between), ..]
        and Int(between.level).abs() >= max(Int(back.level).abs() / 3, 12)))
}

// When an echo's template starts, to the nearest sample. Echoes count from 0, and the first one is
// taken from the middle of its window.
spec fn echo_ps(index: Int) -> Int {
  start = Probe.transfer.calls.get(index)?.args.start else 0
  lag = if find_echo.calls.get(index - 1)?.result is some(some(fit)) { fit.lag } else { 8 }
  (start + lag) * 5000
}

// True if each interval runs from one back echo to the next, each in a window of its own, starting
// with the echo at `first`. So none is counted twice, and none is timed from the surface.
spec fn were_measured(intervals: [Interval], first: Address) -> Bool {
  intervals.size < Probe.transfer.calls.size
    and Probe.transfer.calls[0].args.start == first - 20
    and every index, interval in intervals {
      find_echo.calls.get(index)?.result is some(some(fit))
        and interval == echo_ps(index + 1) - echo_ps(index) + fit.fraction_ps
    }
}

// True if each interval is within 42.5 ns of a round trip that takes this many samples.
spec fn are_near(intervals: [Interval], round_trip: Int) -> Bool {
  every interval in intervals { (interval - round_trip * 5000).abs() <= 42_500 }
}

pub fn sound(target: Target) -> Sounding uses Probe {
  claim (result is :poor_contact) == heard_poor_contact()
  claim (result is :too_close) == (heard_crowding() and not heard_poor_contact())

  // Very thin metal isn't blamed on a probe that's plainly seated, whatever shape its echoes take.
  claim if peaks() is [some(face), some(surface), some(back), ..]
      and face.level >= -15
      and surface.level >= 45
      and Int(back.level).abs() >= 8
      and back.address - surface.address < 31 {
    result is :too_close
  }

  // Echoes are never timed unless the sound was heard to go into the metal and come back.
  claim if result is :train(train) {
    peaks() is [_, some(surface), some(back), some(_), ..]
      and surface == train.surface
      and surface.level >= 45
      and back == train.first
      and back.level <= -8
  }

  // The probe is put on the target, and stays there for every shot.
  claim Probe.place.calls.size == 1
  claim before Probe.place(placed) { placed == target }
  claim before Probe.fire() { Probe.place called }

  // Gain would make a weak echo look like good contact, so the first four shots have none.
  claim before listen(gain, _) { gain == 0 or Probe.peak.calls.size >= 4 }

  // They listen at the face, just under it, and then beyond the surface that was found.
  claim before listen(_, gate) {
    match peaks() {
      [] => gate.from == 64 and gate.to == 65
      [_] => gate.from == 48 and gate.to == 128
      [_, some(surface)] => gate.from == surface.address + 14 and gate.to == surface.address + 400
      [_, some(surface), some(back)] =>
        gate.from == surface.address + 14 and gate.to == back.address - 14
      else => true
    }
  }

  claim Probe.transfer.calls.size <= 4
  claim if result is not :train(_) { Probe.transfer never called }

  claim if result is :train(train) { were_measured(train.intervals, train.first.address) }

  // No interval skips an echo: each is about as long as the sound's first trip through the metal.
  claim if result is :train(train) {
    are_near(train.intervals, train.first.address - train.surface.address)
  }

  Probe.place(target)
  face = listen(0, face_gate)
  surface = listen(0, surface_gate)
  if not has_contact(face, surface) { return :poor_contact }

  first = listen(0, Gate { from: surface.address + blanking, to: surface.address + max_spacing })

  // Only an echo from beyond the surface shows for sure that the sound got into the metal.
  if Int(first.level).abs() < min_echo_level { return :poor_contact }

  spacing = first.address - surface.address
  if spacing < min_spacing or has_echo_between(surface, first) {
    // Very thin metal's echoes crowd the surface's, and can make a half-dry probe look wet.
    return if face.level < min_wet_face_level { :poor_contact } else { :too_close }
  }

  // Crowded echoes can add up to a peak of either sign, but a back echo on its own is inverted.
  if first.level > 0 { return :poor_contact }

  curve = levelling_curve(first, spacing)
  Probe.set_gain(curve)
  Probe.fire()
  (echoes, intervals) = follow_echoes(first.address, spacing)
  :train(Train { surface, first, curve, echoes, intervals })
}

// Metal returns a strong, upright echo, and a dry face an inverted one. Under thin paint they
// overlap, and a lobe of the face's can pass for the metal's. But an upright echo's own troughs are
// only 60% of its height, so a much deeper one at the face gives it away.
fn has_contact(face: Peak, surface: Peak) -> Bool {
  surface.level >= min_surface_level and Int(face.level) * 100 > Int(surface.level) * -80
}

fn listen(gain: Gain, gate: Gate) -> Peak {
  // The peak is that of a new shot, with this gate and this gain throughout.
  claim before Probe.fire() {
    last Probe.set_gain(GainCurve { gain }) returned _ and last Probe.set_gate(gate) returned _
  }

  claim before Probe.peak() { Probe.fire called }
  claim last Probe.peak returned peak and peak == result

  Probe.set_gain(GainCurve { gain })
  Probe.set_gate(gate)
  Probe.fire()
  Probe.peak()
}

// In very thin metal the true first echo can be lost in the surface's, and a later one would double
// or triple the reading. The metal is then still ringing where it should be quiet.
fn has_echo_between(surface: Peak, first: Peak) -> Bool {
  between = listen(0, Gate { from: surface.address + blanking, to: first.address - blanking })
  Int(between.level).abs() >= max(Int(first.level).abs() / 3, min_echo_level + paint_ring_level)
}

// Returns the gain that brings the first echo to the target level, and makes up for what each later
// one loses. It takes a shot at the second echo to find out how much that is.
fn levelling_curve(first: Peak, spacing: Int) -> GainCurve {
  gain = gain_to_target(first)
  expected = first.address + spacing
  second = listen(gain, Gate { from: expected - centred, to: expected + centred })
  fade = min(gain_to_target(second), max_fade)
  GainCurve { gain, anchor: first.address, slope: u16(fade * 256 / spacing) }
}

// Returns as much of the gain that a peak lacks as the amplifier has.
fn gain_to_target(peak: Peak) -> Gain {
  (200.0 * (F64(target_level) / F64(peak.level).abs()).log10()).to_int_clamped(0, max_gain)
}

// Looks for each echo one spacing after the last, with the last as its template, until one is lost.
fn follow_echoes(first: Address, spacing: Int) -> (List<Echo>, List<Interval>) {
  claim were_measured(result.1, first)
  claim are_near(result.1, spacing)
  claim Probe.transfer.calls.size <= 4

  // An echo is looked for in the window that was just moved.
  claim before find_echo(_, window) { last Probe.transfer returned moved and moved == window }

  var start: WindowStart = first - window_size / 2
  var samples = Probe.transfer(start), lag = centred
  var echoes: List<Echo> = [Echo { samples, likeness: none }]
  var intervals = List<Interval>()
  for found in 1..max_echoes {
    invariant Probe.transfer.calls.size == found and find_echo.calls.size == found - 1
    invariant intervals.size == found - 1 and were_measured(intervals, first)
    invariant echo_ps(found - 1) == (start + lag) * 5000

    template = template_at(samples, lag)
    start += lag - centred + spacing
    samples = Probe.transfer(start)
    fit = find_echo(template, samples) else break

    lag = fit.lag
    echoes.push(Echo { samples, likeness: fit.likeness })
    intervals.push((spacing + lag - centred) * sample_ps + fit.fraction_ps)
  }

  (echoes, intervals)
}
