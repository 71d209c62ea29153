import ./limit { Allowance }
import ./rig { Nominal, Paint, survey_of }
import ./sim/bench { Fault, Mishap }
import ./sim/panel { Panel, Plan }
import ./sketch

fn judged(picture: Str) -> Judgement { judge(sketch.book(picture), sketch.limit_on(picture)) }

fn verdict_on(picture: Str) -> Verdict { judged(picture).verdict }

test verdict_on {
  "..\n.."  => :pass
  "..\n.~"  => :recheck
  "..\n.?"  => :recheck
  "..\n.x"  => :recheck
  "..\n..!" => :recheck
  "..\n.5!" => :recheck
  "x.\n.5"  => :repair
  ".5\n..!" => :repair
}

// The column and row of each area's top left corner, in the order that they're listed.
fn corners(picture: Str) -> List<(Int, Int)> {
  judged(picture).areas.map(area => (Int(area.bounds.left), Int(area.bounds.top)))
}

test "repairs come first, thinnest first, and then rechecks in the order of the scan" {
  expect corners("..~.9\n.....\nx.7.?") == [(3, 3), (5, 1), (3, 1), (1, 3), (5, 3)]
}

test "a tie between areas goes by their thinnest spots, and not by their first" {
  expect corners("9.9\n9.5\n5..") == [(3, 1), (1, 1)]
}

test "a recheck's place goes by its first spot, and not by its corner" {
  expect corners(".x..x\n....x\nxxxxx") == [(2, 1), (1, 1)]
}

test "a tie within an area goes to the spot scanned first, even if it's reached last" {
  expect judged("9...5\n59999").areas[0].action is :repair(repair)
    and repair.thinnest == ThinSpot { metal: 500, spot: Spot { column: 5, row: 1 } }
}

test "a run of rows to rescan is cut to the zone, and joins suspect rows to unscanned ones" {
  book = sketch.book(".!\n.!\n.\n.!\n.\n.!")
  zone = Zone { left: 1, top: 2, right: 1, bottom: 8 }
  expect judge(book, Limit { least: 1440, zone }).rescans
    == [Rescan { top: 2, bottom: 2 }, Rescan { top: 4, bottom: 4 }, Rescan { top: 6, bottom: 8 }]
}

test "a survey that stopped before its first row doesn't pass" {
  found = judge(Logbook.new(), sketch.limit_on("..\n.."))
  expect found.verdict == :recheck and found.rescans == [Rescan { top: 1, bottom: 2 }]
}

test "a wider allowance can join two areas, and turn a repair into a recheck" {
  book = sketch.book("9.9")
  (allowance, areas, verdict) =
    each((200, 2, Verdict.repair), (201, 1, Verdict.repair), (500, 1, Verdict.recheck))
  found = judge(book, Limit { ..sketch.limit_on("9.9"), least: 1400, allowance })
  expect found.areas.size == areas and found.verdict == verdict
}

type FewRows = Int where 1 <= it <= 12

// Each spot is judged alone, so that no other can hide a wrong verdict. The two limits are the
// lowest that its real metal is under, and the highest that it isn't.
test "metal under the limit never passes, and no other is for repair" (
  seed: u32,
  nominal: Nominal,
  paint: Paint,
  fault: Fault?,
  fault_row: FewRows,
  rows_per_check: FewRows,
  drawn: Allowance,
) {
  panel = Panel.generate(Plan { seed, columns: 4, rows: 12, nominal, paint })
  mishap = fault.map(chosen => Mishap { fault: chosen, row: fault_row })
  found = survey_of(panel, rows_per_check, seed, mishap)
  for row in 1..=12 {
    for column in 1..=4 {
      zone = Zone { left: column, top: row, right: column, bottom: row }
      real = panel.at(Spot { column, row }).metal
      for allowance in [1, 50, drawn] {
        expect judge(found.book, Limit { least: real + 1, zone, allowance }).verdict != :pass
        expect judge(found.book, Limit { least: real, zone, allowance }).verdict != :repair
      }
    }
  }
}
