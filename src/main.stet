// skingauge: surveys a made-up aircraft panel with a simulated ultrasonic probe.
import cli
import io
import ./ending { Ending }
import ./judgement
import ./options { Options }
import ./output { Sections, sections }
import ./probe { Probe }
import ./sim/bench { Bench }
import ./sim/panel { Panel }
import ./survey

// Nothing else reads the slow capture memory, so the survey's limit holds for the whole program.
claim never uses Probe except [survey.run]

fn main() -> u8 {
  claim survey.run.calls.size <= 1
  claim survey.run called or cli.read<Options> failed _

  // What's printed is the report on the survey that was run.
  claim before sections(_, shown, _, _) {
    last survey.run returned found and identical(shown, found)
  }

  claim before Sections.in_order(shown) { last sections returned made and identical(shown, made) }
  claim before Console.print(text) {
    last Sections.in_order returned parts and text == parts.join("\n").trim_end()
  }

  // It's judged just if there's a limit, and the judgement that's printed is of that survey.
  claim before judgement.judge(book, _) {
    last survey.run returned found and identical(book, found.book)
  }

  claim before sections(given, _, shown, _) {
    match given.repair_limit() {
      some(asked) => last judgement.judge(_, asked) returned made and shown == made
      none => shown is none and judgement.judge never called
    }
  }

  claim survey.run never called or Console.print called

  // Any code but 101 means that all that was printed got written, or that its reader stopped early.
  claim after Console.print(_) returned _ {
    result == 101 or Stdout.flush returned :done or Stdout.flush returned :failed(:closed)
  }

  claim never uses Stdout except [Console.print, Stdout.flush, cli.read, cli.report]

  // The codes are written out here, so that a slip in Ending's table can't change the claim too.
  claim every survey.run(_) returned found {
    result
      == if last Stdout.flush returned :failed(reason) and reason is not :closed {
        101
      } else if found.stop is not none or found.book.checks.any(check => not check.is_good()) {
        1
      } else {
        match judgement.judge.calls.last()?.result?.verdict {
          none | some(:pass) => 0
          some(:repair) => 3
          some(:recheck) => 4
        }
      }
  }

  options = cli.read<Options>("skingauge", reject_repeats: true) catch e { return cli.report(e) }
  plan = options.plan()
  var bench = Bench.new(Panel.generate(plan), plan.seed, options.mishap())
  found = with Probe = edit bench { survey.run(options.route()) }
  judged = options.repair_limit().map(given => judgement.judge(found.book, given))
  Console.print(sections(options, found, judged, bench).in_order().join("\n").trim_end())

  // The runtime would only report lost output if main returned 0. A reader that has closed its pipe
  // gets no message.
  if Stdout.flush() is :failed(reason) and reason is not :closed {
    return io.report(
      Ending.output_lost.exit_code,
      "The program couldn't write its standard output.",
    )
  }

  ending.after_report(found, judged?.verdict).exit_code
}
