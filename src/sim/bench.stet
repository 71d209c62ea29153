// The simulated probe, with its panel and its calibration block.
import random
import /src/probe {
  GainCurve, Gate, Peak, Probe, Target, Window, WindowStart, memory_size, window_size,
}
import ./acoustics { Arrival, Site }
import ./panel { Panel }
import ./receiver { Shot }

pub type Bench {
  pub readonly panel: Panel,
  pub readonly placements: Size = 0,
  pub readonly samples_moved: Size = 0,
  rng: random.Rng,
  arrivals: List<Arrival> = [],
  curve: GainCurve = GainCurve { gain: 0 },
  gate: Gate = Gate { from: 0, to: memory_size - 1 },
  latest: (Shot, Gate)? = none,
}

pub fn Bench.new(take panel: Panel, seed: u32) -> Bench {
  Bench { panel, rng: random.stream(seed, 1) }
}

pub Bench is Probe {
  fn place(edit self, target: Target) {
    site = match target {
      :panel(spot) => @panel.at(spot)
      :block(step) => Site { metal: step.thickness }
    }

    acoustics.trace_echoes(site, @panel.metal_speed, 1.0, edit @rng, edit @arrivals)
    @latest = none
    @placements += 1
  }

  fn set_gain(edit self, curve: GainCurve) { @curve = curve }
  fn set_gate(edit self, gate: Gate) { @gate = gate }
  fn fire(edit self) { @latest = (Shot.new(@curve, edit @rng), @gate) }

  fn peak(self) -> Peak {
    (shot, gate) = @latest else panic("the peak was read before a shot at this place")
    shot.peak(@arrivals, gate)
  }

  fn transfer(edit self, start: WindowStart) -> Window {
    (shot, _) = @latest else panic("the capture memory was read before a shot at this place")
    @samples_moved += window_size
    shot.window(@arrivals, start)
  }
}
