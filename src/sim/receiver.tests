import ./acoustics { Site }

// The slow and obvious way to get one sample, before it's rounded.
fn plain_sample(shot: Shot, arrivals: [Arrival], address: Address) -> F64 {
  var signal = 0.2 * F64(noise[shot.amplifier_noise_start + address])
  for arrival in arrivals {
    signal += 120.0 * arrival.height * pulse_at(F64(address) - arrival.time)
  }

  gain = F64(10).pow(F64(shot.curve.at(address)) / 200.0)
  (gain * signal + F64(noise[shot.digitizer_noise_start + address])).clamp(-128.0, 127.0)
}

fn painted_skin() -> List<Arrival> {
  var rng = random.new(1), arrivals = List<Arrival>()
  acoustics.trace_echoes(Site { metal: 1600, paint: 150 }, 6.32, 1.0, edit rng, edit arrivals)
  arrivals
}

test "every window matches the plain sum of the echoes" (seed: u32, start: WindowStart) {
  var rng = random.new(seed)
  shot = Shot.new(GainCurve { gain: 30, anchor: 190, slope: 70 }, edit rng)
  arrivals = painted_skin()
  for at, sample in shot.window(arrivals, start) {
    // Rounding costs half a level, and the table's phases and cut-off tails up to one more.
    expect F64(sample).is_near(plain_sample(shot, arrivals, start + at), 1.5)
  }
}

test "the peak detector sees the samples that the memory holds" (seed: u32, gate: Gate) {
  var rng = random.new(seed)
  shot = Shot.new(GainCurve { gain: 0 }, edit rng)
  memory = shot.digitize<memory_size>(painted_skin(), 0)
  peak = shot.peak(painted_skin(), gate)
  expect peak.address - gate.from
    == memory[gate.from..gate.to].find_max_by(level => Int(level).abs())
  expect peak.level == memory[peak.address]
}

test "20 dB is ten times as loud, and the digitizer clips" {
  var rng = random.new(1)
  shot = Shot.new(GainCurve { gain: 200 }, edit rng)
  gate = Gate { from: 0, to: 200 }
  expect shot.peak([Arrival { time: 100.0, height: -0.05 }], gate).level is -66..=-54
  expect shot.peak([Arrival { time: 100.0, height: -1.0 }], gate).level == -128
}

test "the gain follows its ramp, and levels off at each end" {
  curve = GainCurve { gain: 100, anchor: 512, slope: 80 }
  expect [0, 256, 512, 768, 2047].map(address => curve.at(address)) == [0, 20, 100, 180, 480]
}
