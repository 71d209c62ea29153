import /src/probe { Spot }

with Probe = Bench.new(Panel.uniform(1, 1, Site { metal: 1580, paint: 115 }), 1)

fn peak_on(target: Target, from: Int, to: Int) -> Peak {
  Probe.place(target)
  Probe.set_gate(Gate { from, to })
  Probe.fire()
  Probe.peak()
}

test "the gate finds the metal's surface under the paint, and then its inverted back echo" {
  spot = Target.panel(Spot { column: 1, row: 1 })
  expect peak_on(spot, 0, 2000) is Peak { address: 84, level: 70..=78 }
  expect peak_on(spot, 120, 2000) is Peak { address: 184 | 185, level: -56..=-44 }
}

test "the thick step's back echo comes later than the thin one's" {
  expect peak_on(:block(:thin), 90, 2000).address is 127 | 128
  expect peak_on(:block(:thick), 90, 2000).address is 380 | 381
}

test "a shot keeps the settings that it was fired with, and transfers are counted" {
  peak = peak_on(:block(:thin), 0, 2000)
  Probe.set_gain(GainCurve { gain: 200 })
  Probe.set_gate(Gate { from: 1000, to: 1001 })
  expect Probe.peak() == peak
  expect Probe.transfer(peak.address - 20)[20] == peak.level
  expect Probe.samples_moved == 40
}
