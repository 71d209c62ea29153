// How a run ends, and the exit code that says so.
import ./judgement { Verdict }
import ./survey { Survey }

// There are two more codes, which aren't chosen here. std/cli gives 2 for a wrong option. The
// runtime gives 141, whatever main returns, if the reader closed its pipe before the report was all
// in it.
pub table Ending | exit_code: u8 {
  done           | 0
  gauge_failed   | 1
  repair         | 3
  recheck        | 4
  output_lost    | 101
}

// How a run ends once its report has been written. There's no verdict unless there was a limit.
pub fn after_report(found: Survey, verdict: Verdict?) -> Ending {
  if found.stop is not none or found.book.checks.any(check => not check.is_good()) {
    return :gauge_failed
  }

  match verdict {
    none | some(:pass) => :done
    some(:repair) => :repair
    some(:recheck) => :recheck
  }
}
