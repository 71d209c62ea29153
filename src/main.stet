// skingauge: surveys a made-up aircraft panel with a simulated ultrasonic probe.
import cli
import ./explain
import ./map { Layout }
import ./probe { Position, Probe, Spot }
import ./report
import ./sim/bench { Bench, Fault, Mishap }
import ./sim/panel { Panel, Plan }
import ./survey { Route, Survey }
import ./truth
import ./units { mm }

// Its units are microns.
type Millimetres = Decimal(3)

// These are the skins and the coats of paint that the probe is made for.
type Nominal = Millimetres where 0.6 <= it <= 5, "has to be from 0.6 to 5 mm"
type Paint = Millimetres where 0 <= it <= 0.2, "has to be from 0 to 0.2 mm"

// Calibrates a simulated ultrasonic probe, and maps the thinning in a made-up aircraft panel.
data Options {
  panel: u32 = 1,                       // which panel to make up
  columns: Position = 32,               // spots across the panel
  rows: Position = 16,                  // spots down the panel
  nominal: Nominal = 1.6,               // the skin's thickness when it was new
  paint: Paint = 0.12,                  // the paint's thickness
  check_every: Position = 4,            // rows between calibration checks
  fault: Fault?,                        // make the probe go wrong
  fault_row: Position?,                 // the row where it does (the middle one by default)
  numbers: Bool,                        // print each thickness in mm, in place of a shade
  explain: List<(Position, Position)>,  // show the echoes behind one spot's reading
  truth: Bool,                          // show the real panel too, and the gauge's worst error
}
  where fault is not none or fault_row is none, "--fault-row needs --fault",
    (fault_row else 1) <= rows, "--fault-row is beyond the last row",
    explain.all(((column, row)) => column <= columns and row <= rows), "--explain is off the panel"

Options is cli.Cli {
  nominal as "--nominal MM",
  paint as "--paint MM",
  fault as "--fault",
  explain as "--explain COLUMN ROW"
}

fn Options.plan(self) -> Plan {
  Plan {
    seed: @panel,
    columns: @columns,
    rows: @rows,
    nominal: @nominal.units,
    paint: @paint.units,
  }
}

fn Options.route(self) -> Route {
  watched = @explain.map(((column, row)) => Spot { column, row })
  Route { columns: @columns, rows: @rows, rows_per_check: @check_every, watched }
}

fn Options.mishap(self) -> Mishap? {
  Mishap { fault: try @fault, row: @fault_row else @rows.ceil_div(2) }
}

fn Options.layout(self) -> Layout {
  Layout {
    columns: @columns,
    nominal: @nominal.units,
    style: if @numbers { :numbers } else { :shades },
  }
}

fn title(plan: Plan) -> Text {
  skin = "{mm(plan.nominal)} mm skin under {mm(plan.paint)} mm of paint"
  "Panel {plan.seed}: {plan.columns} x {plan.rows} spots, {skin}\n"
}

// The parts of the output, which have a blank line between them.
fn sections(options: Options, found: Survey, bench: Bench) -> List<Text> {
  claim result.size >= 5 + options.explain.size
  claim result[1] == options.layout().draw(found.book, options.rows)
  claim result[3] == report.checks(found)
  claim result[4].starts_with(report.summary(found.book, options.columns * options.rows))
  claim every index, spot in options.route().watched {
    result[5 + index] == explain.spot(found, spot)
  }

  layout = options.layout()
  var parts: List<Text> = [
    title(options.plan()),
    layout.draw(found.book, options.rows),
    layout.legend(),
    report.checks(found),
    report.summary(found.book, options.columns * options.rows)
      + report.transfers(bench.samples_moved, bench.placements),
  ]
  parts.append(options.route().watched.map(spot => explain.spot(found, spot)))
  if options.truth { parts.push(truth.compare(bench.panel, found.book, layout)) }

  parts
}

// Nothing else reads the slow capture memory, so the survey's limit holds for the whole program.
claim never uses Probe except [survey.run]

// Returns 1 if a calibration or a check failed.
fn main() -> u8 {
  claim survey.run.calls.size <= 1
  claim survey.run called or cli.read<Options> failed _

  // What's printed is the report on the survey that was run.
  claim before sections(_, shown, _) { last survey.run returned found and identical(shown, found) }
  claim before Console.print(text) {
    last sections returned parts and text == parts.join("\n").trim_end()
  }

  claim survey.run never called or Console.print called

  claim every survey.run(_) returned found {
    result
      == if found.stop is not none or found.book.checks.any(check => not check.is_good()) {
        1
      } else {
        0
      }
  }

  options = cli.read<Options>("skingauge") catch e { return cli.report(e) }
  plan = options.plan()
  var bench = Bench.new(Panel.generate(plan), plan.seed, options.mishap())
  found = with Probe = edit bench { survey.run(options.route()) }
  Console.print(sections(options, found, bench).join("\n").trim_end())

  if found.stop is none and found.book.checks.all(check => check.is_good()) { 0 } else { 1 }
}
