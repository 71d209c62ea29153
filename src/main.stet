// skingauge: surveys a made-up aircraft panel with a simulated ultrasonic probe.
import cli
import io
import ./explain
import ./findings
import ./judgement { Judgement }
import ./options { Options }
import ./probe { Probe, Spot }
import ./report
import ./sim/bench { Bench }
import ./sim/panel { Panel, Plan }
import ./survey { Survey }
import ./truth
import ./units { mm }

fn title(plan: Plan) -> Text {
  skin = "{mm(plan.nominal)} mm skin under {mm(plan.paint)} mm of paint"
  "Panel {plan.seed}: {plan.columns} x {plan.rows} spots, {skin}\n"
}

fn explanation_of(spot: Spot, found: Survey, judged: Judgement?) -> Text {
  claim result.starts_with(explain.spot(found, spot))
  claim if judged is none { result == explain.spot(found, spot) }

  text = explain.spot(found, spot)
  if judged is some(shown) { text + findings.standing(shown, found.book, spot) } else { text }
}

// The parts of the output, which have a blank line between them.
fn sections(options: Options, found: Survey, judged: Judgement?, bench: Bench) -> List<Text> {
  spec explained_at = if judged is none { 5 } else { 6 }
  claim result.size >= explained_at + options.explain.size
  claim result[1] == options.layout().draw(found.book, options.rows)
  claim result[3] == report.checks(found)
  claim result[4].starts_with(report.summary(found.book, options.columns * options.rows))
  claim if judged is some(shown) { result[5] == findings.describe(shown, options.nominal.units) }

  claim every index, spot in options.route().watched {
    result[explained_at + index] == explanation_of(spot, found, judged)
  }

  layout = options.layout()
  var parts: List<Text> = [
    title(options.plan()),
    layout.draw(found.book, options.rows),
    layout.legend(),
    report.checks(found),
    report.summary(found.book, options.columns * options.rows)
      + report.transfers(bench.samples_moved, bench.placements),
  ]
  if judged is some(shown) { parts.push(findings.describe(shown, layout.nominal)) }

  parts.append(options.route().watched.map(spot => explanation_of(spot, found, judged)))
  if options.truth {
    parts.push(truth.compare(bench.panel, found.book, layout))
    if judged is some(shown) {
      parts.push(truth.under_limit(bench.panel, found.book, shown.limit))
    }
  }

  parts
}

// Nothing else reads the slow capture memory, so the survey's limit holds for the whole program.
claim never uses Probe except [survey.run]

// Returns 101 if the report couldn't be written, 1 if a calibration or a check failed, and
// otherwise the code of any verdict.
fn main() -> u8 {
  claim survey.run.calls.size <= 1
  claim survey.run called or cli.read<Options> failed _

  // What's printed is the report on the survey that was run.
  claim before sections(_, shown, _, _) {
    last survey.run returned found and identical(shown, found)
  }

  claim before Console.print(text) {
    last sections returned parts and text == parts.join("\n").trim_end()
  }

  // It's judged just if there's a limit, and the judgement that's printed is of that survey.
  claim before judgement.judge(book, _) {
    last survey.run returned found and identical(book, found.book)
  }

  claim before sections(given, _, shown, _) {
    match given.repair_limit() {
      some(asked) => last judgement.judge(_, asked) returned made and shown == made
      none => shown is none and judgement.judge never called
    }
  }

  claim survey.run never called or Console.print called

  // Any code but 101 means that all that was printed got written, or that its reader stopped early.
  claim after Console.print(_) returned _ {
    result == 101 or Stdout.flush returned :done or Stdout.flush returned :failed(:closed)
  }

  claim never uses Stdout except [Console.print, Stdout.flush, cli.read, cli.report]

  claim every survey.run(_) returned found {
    result
      == if last Stdout.flush returned :failed(reason) and reason is not :closed {
        101
      } else if found.stop is not none or found.book.checks.any(check => not check.is_good()) {
        1
      } else {
        match judgement.judge.calls.last()?.result?.verdict {
          none | some(:pass) => 0
          some(:repair) => 3
          some(:recheck) => 4
        }
      }
  }

  options = cli.read<Options>("skingauge", reject_repeats: true) catch e { return cli.report(e) }
  plan = options.plan()
  var bench = Bench.new(Panel.generate(plan), plan.seed, options.mishap())
  found = with Probe = edit bench { survey.run(options.route()) }
  judged = options.repair_limit().map(given => judgement.judge(found.book, given))
  Console.print(sections(options, found, judged, bench).join("\n").trim_end())

  // The runtime only reports lost output if main returns 0. If the reader has closed its pipe, the
  // runtime ends quietly with 141, whatever main returns.
  if Stdout.flush() is :failed(reason) and reason is not :closed {
    return io.report(101, "The program couldn't write its standard output.")
  }

  if found.stop is not none or found.book.checks.any(check => not check.is_good()) { return 1 }
  judged?.verdict.exit_code else 0
}
