// Shows what the simulated panel really holds, and how far the gauge was from it.
import ./findings
import ./limit { Kind, Limit }
import ./logbook { Logbook }
import ./map { Layout }
import ./probe { Spot }
import ./reading { Reading }
import ./sim/panel { Panel }
import ./units { Microns, exact_mm }
import ./wording { entry }

pub fn compare(panel: Panel, book: Logbook, layout: Layout) -> Text {
  var text = "The true panel, which the gauge never sees\n\n" + layout.ruler()
  for row in 1..=panel.rows {
    metal = List.filled_by(
      panel.columns,
      index => Reading.thickness(panel.at(Spot { column: index + 1, row }).metal),
    )
    text.add(layout.row(row, metal, false))
  }

  text.add("\nThe gauge's worst error\n")
  for (label, is_suspect) in [("trusted", false), ("suspect", true)] {
    worst = worst_error(panel, book, is_suspect)
    text.add(
      entry(label, if worst is some(error) { "{exact_mm(error)} mm" } else { "no readings" })
    )
  }

  text
}

// Counts what the gauge made of the zone's spots whose real metal is under the limit.
pub fn under_limit(panel: Panel, book: Logbook, limit: Limit) -> Text {
  var kinds = List<Kind>()
  for row in limit.zone.top..=limit.zone.bottom {
    for column in limit.zone.left..=limit.zone.right {
      spot = Spot { column, row }
      if panel.at(spot).metal < limit.least { kinds.push(limit.kind_at(book, spot)) }
    }
  }

  "Truly under the limit: {findings.counts(kinds)}\n"
}

// Looks at the suspect rows, or at the others. Returns none if they have no thickness.
fn worst_error(panel: Panel, book: Logbook, in_suspect_rows: Bool) -> Microns? {
  var worst: Microns? = none
  for down, row in book.rows {
    if book.is_suspect(row) != in_suspect_rows { continue }
    for across, reading in row.readings {
      :thickness(metal) = reading else continue
      error = (metal - panel.at(Spot { column: across + 1, row: down + 1 }).metal).abs()
      worst = max(worst else error, error)
    }
  }

  worst
}
