// The simulated probe, with its panel and its calibration block.
import random
import /src/probe {
  GainCurve, Gate, Peak, Position, Probe, Target, Window, WindowStart, memory_size, window_size,
}
import ./acoustics { Arrival, Site }
import ./panel { Panel }
import ./receiver { Shot }

// What can go wrong with the probe. A fast clock is the dangerous kind, since it hides thinning.
pub type Fault =
  | drift  // the clock runs a little faster with each row, as the instrument warms up
  | knock  // the probe is dropped, and its clock jumps
  | cable  // the cable breaks, and nothing more is heard

// The fault strikes as the probe starts on `row`.
pub data Mishap { fault: Fault, row: Position }

const drift_per_row = 0.0008
const warm_up_rows = 50
const knock_error = 0.03

pub type Bench {
  pub readonly panel: Panel,
  pub readonly placements: Size = 0,
  pub readonly samples_moved: Size = 0,
  mishap: Mishap?,
  latest_row: Size = 0,
  rng: random.Rng,
  arrivals: List<Arrival> = [],
  curve: GainCurve = GainCurve { gain: 0 },
  gate: Gate = Gate { from: 0, to: memory_size - 1 },
  latest: (Shot, Gate)? = none,
}
  claim every method except [transfer] { @samples_moved == old @samples_moved }

pub fn Bench.new(take panel: Panel, seed: u32, mishap: Mishap? = none) -> Bench {
  Bench { panel, mishap, rng: random.stream(seed, 1) }
}

// Returns the fault once it has struck, with the number of rows that it has lasted.
fn Bench.fault(self) -> (Fault, Int)? {
  Mishap { fault, row } = try @mishap
  if @latest_row < row { none } else { (fault, @latest_row - row + 1) }
}

fn Bench.clock_rate(self) -> F64 {
  match @fault() {
    some((:drift, rows)) => 1.0 + drift_per_row * F64(min(rows, warm_up_rows))
    some((:knock, _)) => 1.0 + knock_error
    some((:cable, _)) | none => 1.0
  }
}

pub Bench is Probe {
  fn place(edit self, target: Target) {
    if target is :panel(spot) { @latest_row = spot.row }
    site = match target {
      :panel(spot) => @panel.at(spot)
      :block(step) => Site { metal: step.thickness }
    }

    acoustics.trace_echoes(site, @panel.metal_speed, @clock_rate(), edit @rng, edit @arrivals)
    if @fault() is some((:cable, _)) { @arrivals.clear() }

    @latest = none
    @placements += 1
  }

  fn set_gain(edit self, curve: GainCurve) { @curve = curve }
  fn set_gate(edit self, gate: Gate) { @gate = gate }
  fn fire(edit self) { @latest = (Shot.new(@curve, edit @rng), @gate) }

  fn peak(self) -> Peak {
    (shot, gate) = @latest else panic("the peak was read before a shot at this place")
    shot.peak(@arrivals, gate)
  }

  fn transfer(edit self, start: WindowStart) -> Window {
    claim @samples_moved == old @samples_moved + 40

    (shot, _) = @latest else panic("the capture memory was read before a shot at this place")
    @samples_moved += window_size
    shot.window(@arrivals, start)
  }
}
