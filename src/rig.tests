// Sets up the simulated bench for tests, and takes soundings and surveys on it.
import ./driver { Sounding }
import ./probe { Position, Probe, Spot, Target }
import ./sim/acoustics { Site }
import ./sim/bench { Bench, Mishap }
import ./sim/panel { Panel }
import ./survey { Route, Survey }

// The skins and the coats of paint that the command accepts, in microns.
pub type Nominal = Int where 600 <= it <= 5000
pub type Paint = Int where 0 <= it <= 200

pub fn one_spot_bench(site: Site, seed: u32 = 1) -> Bench {
  Bench.new(Panel.uniform(1, 1, site), seed)
}

pub const only_spot = Target.panel(Spot { column: 1, row: 1 })

pub fn sound_site(site: Site, seed: u32 = 1) -> Sounding {
  with Probe = one_spot_bench(site, seed) { driver.sound(only_spot) }
}

pub fn survey_of(
  panel: Panel,
  rows_per_check: Position,
  seed: u32 = 1,
  mishap: Mishap? = none,
) -> Survey {
  with Probe = Bench.new(panel, seed, mishap) {
    survey.run(Route { columns: panel.columns, rows: panel.rows, rows_per_check })
  }
}
