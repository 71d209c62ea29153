// Lays out the whole output, from the sections that other modules word.
import ./explain
import ./findings
import ./judgement { Judgement }
import ./logbook { Logbook }
import ./map { Layout }
import ./options { Options }
import ./probe { Spot }
import ./report
import ./sim/bench { Bench }
import ./sim/panel { Panel, Plan }
import ./survey { Survey }
import ./truth
import ./units { mm }

// The last three are empty unless an option asks for them.
pub data Sections {
  title: Text,
  map: Text,
  legend: Text,
  checks: Text,
  summary: Text,
  findings: List<Text>,
  explanations: List<Text>,
  truth: List<Text>,
}

// The sections as they're printed, with a blank line between each two.
pub fn Sections.in_order(take self) -> List<Text> {
  spec all = old self
  claim result
    == [all.title, all.map, all.legend, all.checks, all.summary]
      + all.findings
      + all.explanations
      + all.truth

  [@title, @map, @legend, @checks, @summary] + @findings + @explanations + @truth
}

pub fn sections(options: Options, found: Survey, judged: Judgement?, bench: Bench) -> Sections {
  claim result.map == options.layout().draw(found.book, options.rows)
  claim result.checks == report.checks(found)
  claim result.summary.starts_with(report.summary(found.book, options.columns * options.rows))
  claim match judged {
    some(shown) => result.findings == [findings.describe(shown, options.nominal.units)]
    none => result.findings.is_empty()
  }

  claim result.explanations.size == options.explain.size
  claim every index, spot in options.route().watched {
    result.explanations[index] == explanation_of(spot, found, judged)
  }

  layout = options.layout()
  Sections {
    title: title(options.plan()),
    map: layout.draw(found.book, options.rows),
    legend: layout.legend(),
    checks: report.checks(found),
    summary: report.summary(found.book, options.columns * options.rows)
      + report.transfers(bench.samples_moved, bench.placements),
    findings: if judged is some(shown) { [findings.describe(shown, layout.nominal)] } else { [] },
    explanations: options.route().watched.map(spot => explanation_of(spot, found, judged)),
    truth: if options.truth { truth_about(bench.panel, found.book, layout, judged) } else { [] },
  }
}

fn title(plan: Plan) -> Text {
  skin = "{mm(plan.nominal)} mm skin under {mm(plan.paint)} mm of paint"
  "Panel {plan.seed}: {plan.columns} x {plan.rows} spots, {skin}\n"
}

fn explanation_of(spot: Spot, found: Survey, judged: Judgement?) -> Text {
  claim result.starts_with(explain.spot(found, spot))
  claim if judged is none { result == explain.spot(found, spot) }

  text = explain.spot(found, spot)
  if judged is some(shown) { text + findings.standing(shown, found.book, spot) } else { text }
}

fn truth_about(panel: Panel, book: Logbook, layout: Layout, judged: Judgement?) -> List<Text> {
  var parts: List<Text> = [truth.compare(panel, book, layout)]
  if judged is some(shown) { parts.push(truth.under_limit(panel, book, shown.limit)) }
  parts
}
