// Words a judgement against a repair limit.
import ./judgement { Caveat, Judgement, ThinSpot }
import ./limit { Kind, Zone, gauge_error }
import ./logbook { Logbook }
import ./probe { Spot }
import ./units { Microns, exact_mm, given_mm, mm }
import ./wording { entry, span }

pub fn describe(judged: Judgement, nominal: Microns) -> Text {
  var text = heading(judged)
  for index, area in judged.areas {
    action = area.action.verdict().word
    text.add("  {index + 1}. {action} {extent(area.bounds)}: {counts(area.kinds)}\n")
    if area.action is :repair(repair) {
      text.add("     {worst(repair.thinnest, nominal)}{caveat_words(repair.caveat)}\n")
    }
  }

  for rescan in judged.rescans {
    text.add("  RESCAN {span("row", rescan.top, rescan.bottom)}\n")
  }

  text + "Verdict: {judged.verdict.word}\n"
}

fn heading(judged: Judgement) -> Text {
  limit = judged.limit
  line = "Limit: {exact_mm(limit.least)} mm in {extent(limit.zone)}, "
    + "allowing {given_mm(limit.allowance)} mm for error\n"
  set_aside = judged.set_aside else return line

  "{line}  {given_mm(set_aside.allowance)} mm would add {counts(set_aside.would_add)}, "
    + "but isn't used: a reading can be {mm(gauge_error)} mm out\n"
}

// The last line of a spot's explanation.
pub fn standing(judged: Judgement, book: Logbook, spot: Spot) -> Text {
  if not judged.limit.zone.has(spot) { return entry("limit", "outside the zone") }

  area = if judged.area_with(spot) is some(index) { ", in area {index + 1}" } else { "" }
  entry("limit", "{judged.limit.kind_at(book, spot).name}{area}")
}

fn extent(zone: Zone) -> Text {
  "{span("column", zone.left, zone.right)}, {span("row", zone.top, zone.bottom)}"
}

pub fn counts(kinds: [Kind]) -> Text {
  var parts = List<Text>()
  for kind in Kind.all {
    count = kinds.count(each => each == kind)
    if count > 0 { parts.push("{count.with_commas()} {kind.name}") }
  }

  if parts.is_empty() { "none" } else { parts.join(", ") }
}

fn worst(thin: ThinSpot, nominal: Microns) -> Text {
  lost = (100 * (nominal - thin.metal)).ceil_div(nominal)
  "thinnest {mm(thin.metal)} mm, {lost}% lost, at column {thin.spot.column}, row {thin.spot.row}"
}

table caveat_words(caveat: Caveat?) -> Str {
  some(:may_be_larger)  => "; may be larger and thinner"
  some(:may_be_thinner) => "; may be thinner"
  none                  => ""
}
