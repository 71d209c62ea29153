// Words a judgement against a repair limit.
import ./judgement { Area, Judgement, ThinSpot }
import ./limit { Kind, Limit, Zone, gauge_error }
import ./logbook { Logbook }
import ./probe { Spot }
import ./units { Microns, exact_mm, given_mm, mm }
import ./wording { entry, span }

pub fn describe(judged: Judgement, book: Logbook, nominal: Microns) -> Text {
  zone = judged.limit.zone
  var text = heading(judged.limit, book)
  for index, area in judged.areas {
    action = if area.thinnest is none { "RECHECK" } else { "REPAIR" }
    text.add("  {index + 1}. {action} {extent(area.bounds)}: {counts(area.kinds)}\n")
    if area.thinnest is some(thin) {
      text.add("     {worst(thin, nominal)}{caveat(area, zone, book)}\n")
    }
  }

  for rescan in judged.rescans {
    text.add("  RESCAN {span("row", rescan.top, rescan.bottom)}\n")
  }

  text + "Verdict: {judged.verdict.word}\n"
}

fn heading(limit: Limit, book: Logbook) -> Text {
  overruled = limit.overruled(book)
  used = if overruled.is_empty() { limit.allowance } else { gauge_error }
  line = "Limit: {exact_mm(limit.least)} mm in {extent(limit.zone)}, "
    + "allowing {given_mm(used)} mm for error\n"
  if overruled.is_empty() { return line }

  "{line}  {given_mm(limit.allowance)} mm would add {counts(overruled)}, "
    + "but isn't used: a reading can be {mm(gauge_error)} mm out\n"
}

// The last line of a spot's explanation.
pub fn standing(judged: Judgement, book: Logbook, spot: Spot) -> Text {
  if not judged.limit.zone.has(spot) { return entry("limit", "outside the zone") }

  area = if judged.area_with(spot) is some(index) { ", in area {index + 1}" } else { "" }
  entry("limit", "{judged.limit.kind_at(book, spot).name}{area}")
}

fn extent(zone: Zone) -> Text {
  "{span("column", zone.left, zone.right)}, {span("row", zone.top, zone.bottom)}"
}

pub fn counts(kinds: [Kind]) -> Text {
  var parts = List<Text>()
  for kind in Kind.all {
    count = kinds.count(each => each == kind)
    if count > 0 { parts.push("{count.with_commas()} {kind.name}") }
  }

  if parts.is_empty() { "none" } else { parts.join(", ") }
}

fn worst(thin: ThinSpot, nominal: Microns) -> Text {
  lost = (100 * (nominal - thin.metal)).ceil_div(nominal)
  "thinnest {mm(thin.metal)} mm, {lost}% lost, at column {thin.spot.column}, row {thin.spot.row}"
}

fn caveat(area: Area, zone: Zone, book: Logbook) -> Str {
  if may_be_larger(area.bounds, zone, book) {
    "; may be larger and thinner"
  } else if area.kinds.any(kind => kind is :doubtful | :unmeasured) {
    "; may be thinner"
  } else {
    ""
  }
}

// An area can't cross an unchecked row, so it can only touch one just above or below its bounds.
fn may_be_larger(bounds: Zone, zone: Zone, book: Logbook) -> Bool {
  bounds.left == zone.left
    or bounds.right == zone.right
    or bounds.top == zone.top
    or bounds.bottom == zone.bottom
    or book.is_unchecked(bounds.top - 1)
    or book.is_unchecked(bounds.bottom + 1)
}
