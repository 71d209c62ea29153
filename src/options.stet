// The command line: its options, their rules, and what they ask of the other modules.
import cli
import ./limit { Limit, Zone, gauge_error }
import ./map { Layout }
import ./probe { Position, Spot }
import ./sim/bench { Fault, Mishap }
import ./sim/panel { Plan }
import ./survey { Route }

// Its units are microns.
type Millimetres = Decimal(3)

// These are the skins and the coats of paint that the probe is made for.
type Nominal = Millimetres where 0.6 <= it <= 5, "has to be from 0.6 to 5 mm"
type Paint = Millimetres where 0 <= it <= 0.2, "has to be from 0 to 0.2 mm"

type Least = Millimetres where it > 0, "has to be above 0"
type Allow = Millimetres where 0 < it <= 0.5, "has to be above 0 and at most 0.5 mm"
type Edges = (Position, Position, Position, Position)

// Calibrates a simulated ultrasonic probe, and maps the thinning in a made-up aircraft panel.
pub data Options {
  panel: u32 = 1,                       // which panel to make up
  columns: Position = 32,               // spots across the panel
  rows: Position = 16,                  // spots down the panel
  nominal: Nominal = 1.6,               // the skin's thickness when it was new
  paint: Paint = 0.12,                  // the paint's thickness
  check_every: Position = 4,            // rows between calibration checks
  fault: Fault?,                        // make the probe go wrong
  fault_row: Position?,                 // the row where it does (the middle one by default)
  numbers: Bool,                        // print each thickness in mm, in place of a shade
  explain: List<(Position, Position)>,  // show the echoes behind one spot's reading
  truth: Bool,                          // show the real panel too, and the gauge's worst error
  limit: Least?,                        // judge the panel against this least thickness
  allow: Allow?,                        // error to allow, above 0 and at most 0.5 (0.05 by default)
  zone: Edges?,                         // judge only these columns and rows
}
  where fault is not none or fault_row is none, "--fault-row needs --fault",
    (fault_row else 1) <= rows, "--fault-row is beyond the last row",
    explain.all(((column, row)) => column <= columns and row <= rows), "--explain is off the panel",
    limit is not some(least) or least < nominal, "--limit has to be below the nominal",
    limit is not none or allow is none, "--allow needs --limit",
    limit is not none or zone is none, "--zone needs --limit",
    zone is not some((left, top, right, bottom)) or (left <= right and top <= bottom),
    "--zone is reversed",
    zone is not some((_, _, right, bottom)) or (right <= columns and bottom <= rows),
    "--zone is off the panel"

pub Options is cli.Cli {
  nominal as "--nominal MM",
  paint as "--paint MM",
  fault as "--fault",
  explain as "--explain COLUMN ROW",
  limit as "--limit MM",
  allow as "--allow MM",
  zone as "--zone LEFT TOP RIGHT BOTTOM"
}

pub fn Options.plan(self) -> Plan {
  Plan {
    seed: @panel,
    columns: @columns,
    rows: @rows,
    nominal: @nominal.units,
    paint: @paint.units,
  }
}

pub fn Options.route(self) -> Route {
  watched = @explain.map(((column, row)) => Spot { column, row })
  Route { columns: @columns, rows: @rows, rows_per_check: @check_every, watched }
}

pub fn Options.mishap(self) -> Mishap? {
  Mishap { fault: try @fault, row: @fault_row else @rows.ceil_div(2) }
}

pub fn Options.layout(self) -> Layout {
  Layout {
    columns: @columns,
    nominal: @nominal.units,
    style: if @numbers { :numbers } else { :shades },
  }
}

pub fn Options.repair_limit(self) -> Limit? {
  claim if result is some(given) { given.allowance == (@allow else 0.05).units }

  (left, top, right, bottom) = @zone else (1, 1, @columns, @rows)
  allowance = @allow?.units else gauge_error
  Limit { least: (try @limit).units, zone: Zone { left, top, right, bottom }, allowance }
}
