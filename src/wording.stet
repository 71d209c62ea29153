// Pieces of wording that several parts of the output share.
import ./probe { Position }

// An indented line, whose detail starts in the same column as those of the lines around it.
pub fn entry(label: Str, detail: Str) -> Text { "  {label.pad_end(16)}{detail}\n" }

// A run of rows or columns, which includes its ends.
pub fn span(noun: Str, first: Position, last: Position) -> Text {
  if first == last { "{noun} {first}" } else { "{noun}s {first}-{last}" }
}

test span {
  "row", 6, 6 => "row 6"
  "row", 5, 8 => "rows 5-8"
}
