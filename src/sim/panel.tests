type Side = Int where 1 <= it <= 40

fn generated(seed: u32, columns: Side = 32, rows: Side = 16) -> Panel {
  Panel.generate(Plan { seed, columns, rows, nominal: 1600, paint: 120 })
}

test "a seed always gives the same panel, and the next seed another" {
  expect generated(7).sites == generated(7).sites
  expect generated(7).sites != generated(8).sites
}

test "a panel has sound metal, thinning, a repaint and poor contact" (seed: u32) {
  sites = generated(seed).sites
  expect sites.any(site => site.metal == 1600)
  expect sites.any(site => site.metal < 1440)
  expect sites.any(site => site.paint == 220)
  expect sites.any(site => site.contact < 50)
}

test "corrosion only takes metal away, on a panel of any shape" (
  seed: u32,
  columns: Side,
  rows: Side,
) {
  panel = generated(seed, columns, rows)
  expect panel.sites.size == columns * rows
  expect panel.sites.all(site => 100 <= site.metal <= 1600)
}
