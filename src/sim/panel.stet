// Makes up a corroded, painted and riveted panel from a seed.
import random
import /src/probe { Position, Spot }
import /src/units { Microns }
import ./acoustics { Site, aluminium_speed }

pub data Plan { seed: u32, columns: Position, rows: Position, nominal: Microns, paint: Microns }

pub type Panel {
  pub readonly columns: Position,
  pub readonly rows: Position,
  pub readonly metal_speed: F64,  // Each batch of alloy is a little different.
  sites: List<Site>,
}

// An ellipse, measured in spots.
data Patch { column: F64, row: F64, half_width: F64, half_height: F64 }

const thinnest_metal = 100  // The corrosion stops short of making a hole.
const repaint = 100         // the extra paint on a repair

pub fn Panel.uniform(columns: Position, rows: Position, site: Site) -> Panel {
  Panel { columns, rows, metal_speed: aluminium_speed, sites: List.filled(columns * rows, site) }
}

pub fn Panel.generate(plan: Plan) -> Panel {
  var rng = random.new(plan.seed)
  var panel = Panel.uniform(plan.columns, plan.rows, Site { metal: plan.nominal })
  panel.metal_speed *= between(0.985, 1.015, edit rng)
  for edit site in panel.sites {
    site.paint = plan.paint * rng.between(90, 110) / 100
    site.contact = rng.between(88, 100)
  }

  for _ in 0..panel.sites.size.ceil_div(180) { panel.corrode(plan.nominal, edit rng) }
  for _ in 0..panel.sites.size.ceil_div(600) {
    panel.edit_patch(panel.pick_patch(3.0, 6.0, edit rng), (edit site, _) => {
      site.paint = plan.paint + repaint
    })

    panel.edit_patch(panel.pick_patch(1.5, 3.0, edit rng), (edit site, strength) => {
      site.contact = scaled(site.contact, 1.0 - strength)  // The couplant has run dry here.
    })
  }

  panel.rivet()
  panel
}

pub fn Panel.at(self, spot: Spot) -> Site { @sites[@index(spot)] }

fn Panel.index(self, spot: Spot) -> Size {
  require spot.column <= @columns, spot.row <= @rows

  (spot.row - 1) * @columns + spot.column - 1
}

// Eats a dish out of the back surface. Some dishes are smooth, and others too pitted to measure.
fn Panel.corrode(edit self, nominal: Microns, edit rng: random.Rng) {
  deepest = scaled(nominal, between(0.2, 0.55, edit rng))
  roughest = rng.between(10, 45)
  @edit_patch(@pick_patch(3.5, 7.0, edit rng), (edit site, strength) => {
    site.metal = max(site.metal - scaled(deepest, strength * strength), thinnest_metal)
    site.roughness = max(site.roughness, scaled(roughest, strength * strength))
  })
}

// The probe rocks on a rivet's head, and can't seat.
fn Panel.rivet(edit self) {
  for column in 3..=@columns by 27 {
    for row in 2..=@rows by 3 { @sites[@index(Spot { column, row })].contact = 15 }
  }
}

fn Panel.pick_patch(self, least_radius: F64, most_radius: F64, edit rng: random.Rng) -> Patch {
  Patch {
    column: between(1.0, F64(@columns), edit rng),
    row: between(1.0, F64(@rows), edit rng),
    half_width: between(least_radius, most_radius, edit rng),
    half_height: between(least_radius, most_radius, edit rng) * 0.75,
  }
}

// Passes `change` each site in the patch, with a strength from 1 at its centre to 0 at its edge.
fn Panel.edit_patch(edit self, patch: Patch, change: fn(edit Site, F64)) {
  top = (patch.row - patch.half_height).to_int_clamped(1, @rows)
  bottom = (patch.row + patch.half_height).to_int_clamped(1, @rows)
  left = (patch.column - patch.half_width).to_int_clamped(1, @columns)
  right = (patch.column + patch.half_width).to_int_clamped(1, @columns)
  for row in top..=bottom {
    for column in left..=right {
      across = (F64(column) - patch.column) / patch.half_width
      down = (F64(row) - patch.row) / patch.half_height
      strength = 1.0 - across * across - down * down
      if strength > 0.0 { change(edit @sites[@index(Spot { column, row })], strength) }
    }
  }
}

fn between(low: F64, high: F64, edit rng: random.Rng) -> F64 { low + (high - low) * rng.float() }

fn scaled(amount: Int, share: F64) -> Int {
  (F64(amount) * share).to_int() else panic("a share is from 0 to 1")
}
