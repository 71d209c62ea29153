import random
import ./judgement { judge }
import ./limit { Limit }
import ./probe { Spot }
import ./reading { Reading }
import ./sketch

fn report_on(picture: Str) -> Text {
  describe(judge(sketch.book(picture), sketch.limit_on(picture)), 1600)
}

test "the report lists the areas, and then the rows to rescan" {
  expect report_on(".....!\n....x\n.9~..\n.?8..\n.....\n.....!\n.....!") == """
    Limit: 1.440 mm in columns 1-5, rows 1-7, allowing 0.05 mm for error
      1. REPAIR columns 2-3, rows 3-4: 2 thin, 1 borderline, 1 doubtful
         thinnest 0.80 mm, 50% lost, at column 3, row 4; may be thinner
      2. RECHECK column 5, row 2: 1 unmeasured
      RESCAN row 1
      RESCAN rows 6-7
    Verdict: REPAIR

    """
}

test "an allowance under the gauge's error is used, unless it would decide a spot in the zone" {
  var book = Logbook.new()
  sketch.add_row(edit book, [
    :thickness(1415),
    :thickness(1464),
    :thickness(1414),
    :thickness(1465),
  ])
  (right, ending) = each(
    (2, "0.025 mm for error\n"),
    (
      4,
      "0.05 mm for error\n  0.025 mm would add 1 thin, 1 clear, but isn't used: a reading can be 0.05 mm out\n",
    ),
  )
  limit = Limit { least: 1440, zone: Zone { left: 1, top: 1, right, bottom: 1 }, allowance: 25 }
  expect heading(judge(book, limit))
    == "Limit: 1.440 mm in columns 1-{right}, row 1, allowing {ending}"
}

fn caveat_on(picture: Str) -> Text {
  (_, ending) = report_on(picture).lines()[2].cut(';')
  copy (ending else "").trim()
}

test caveat_on {
  "....\n.5~.\n...."  => ""
  "....\n.5x.\n...."  => "may be thinner"
  "....\n.5?.\n...."  => "may be thinner"
  "....\nx5..\n...."  => "may be larger and thinner"
  "....\n..5~\n...."  => "may be larger and thinner"
  "~...\n.5..\n...."  => "may be larger and thinner"
  "..~.\n.5..\n...."  => "may be larger and thinner"
  "....\n.5..\n..~."  => "may be larger and thinner"
  "....!\n.5..\n...." => "may be larger and thinner"
  "....\n.5..\n....!" => "may be larger and thinner"
}

test "the loss is rounded up from the unrounded reading" {
  spot = Spot { column: 1, row: 1 }
  expect worst(ThinSpot { metal: 1200, spot }, 1600).starts_with("thinnest 1.20 mm, 25% lost")
  expect worst(ThinSpot { metal: 1199, spot }, 1600).starts_with("thinnest 1.20 mm, 26% lost")
}

test "counts are in order, with commas and without zeros" {
  expect counts([]) == "none"
  expect counts([:clear, :unchecked, :unmeasured, :doubtful, :borderline, :thin])
    == "1 thin, 1 borderline, 1 doubtful, 1 unmeasured, 1 unchecked, 1 clear"
  expect counts(List.filled(1000, Kind.borderline)) == "1,000 borderline"
}

test "an area's number has no comma" {
  row = "x.".repeat(500)
  expect report_on([row, ".".repeat(1000), row].join("\n"))
    .ends_with("\n  1000. RECHECK column 999, row 3: 1 unmeasured\nVerdict: RECHECK\n")
}

test "a spot is said to be in its own area, and not in one that surrounds it" {
  picture = "55555\n5...5\n5.x.5\n5...5\n55555"
  book = sketch.book(picture)
  judged = judge(book, sketch.limit_on(picture))
  (column, words) = each(
    (1, "thin, in area 1"),
    (2, "clear"),
    (3, "unmeasured, in area 2"),
    (6, "outside the zone"),
  )
  expect standing(judged, book, Spot { column, row: 3 }) == "  limit           {words}\n"
}

// What follows is a slow model of the report, from the rules for a repair limit in README.md
// and NOTES.md.
data Cell { column: Int, row: Int, kind: Text, metal: Int }

fn cell_of(column: Int, row: Int, reading: Reading?, allowance: Int) -> Cell {
  (kind, metal) = match reading {
    none => ("unchecked", 0)
    some(:unmeasured) => ("unmeasured", 0)
    some(:doubtful(_)) => ("doubtful", 0)
    some(:thickness(read)) if 1440 - read > allowance => ("thin", read)
    some(:thickness(read)) if read - 1440 >= allowance => ("clear", read)
    some(:thickness(read)) => ("borderline", read)
  }

  Cell { column, row, kind, metal }
}

fn Cell.touches(self, other: Cell) -> Bool {
  (@column - other.column).abs() <= 1 and (@row - other.row).abs() <= 1
}

// Each spot merges all the areas that it touches. An area's cells are in the order of the scan.
fn areas_by_hand(cells: [Cell]) -> List<List<Cell>> {
  var areas = List<List<Cell>>()
  for cell in cells.filter(each => each.kind != "clear" and each.kind != "unchecked") {
    merged = areas.filter(area => area.any(other => cell.touches(other))).flat_map(area => area)
    areas.retain(area => not area.any(other => cell.touches(other)))
    areas.push((merged + [cell]).sorted_by(each => (each.row, each.column)))
  }

  areas.sorted_by(area => match thinnest_by_hand(area) {
    some(cell) => (cell.metal, cell.row, cell.column)
    none => (9999, area[0].row, area[0].column)
  })
}

fn thinnest_by_hand(area: [Cell]) -> Cell? {
  area.filter(cell => cell.kind == "thin").sorted_by(cell => cell.metal).first()
}

fn range_by_hand(noun: Str, numbers: List<Int>) -> Text {
  sorted = numbers.sorted()
  (first, last) = (sorted[0], sorted[sorted.size - 1])
  noun + if first < last { "s {first}-{last}" } else { " {first}" }
}

fn place_by_hand(cells: [Cell]) -> Text {
  columns = range_by_hand("column", cells.map(cell => cell.column))
  "{columns}, {range_by_hand("row", cells.map(cell => cell.row))}"
}

fn area_by_hand(area: [Cell], cells: [Cell]) -> Text {
  tally = ["thin", "borderline", "doubtful", "unmeasured"]
    .map(kind => "{area.count(cell => cell.kind == kind)} {kind}")
    .filter(part => not part.starts_with("0"))
    .join(", ")
  thinnest = thinnest_by_hand(area) else return "RECHECK {place_by_hand(area)}: {tally}\n"

  var lost = 0
  while 1600 * (100 - lost) > thinnest.metal * 100 { lost += 1 }

  is_open = area.any(cell => {
    cells.count(other => cell.touches(other) and other.kind != "unchecked") < 9
  })

  has_gap = tally.contains("doubtful") or tally.contains("unmeasured")
  "REPAIR {place_by_hand(area)}: {tally}\n     thinnest {mm(thinnest.metal)} mm, {lost}% lost, "
    + "at column {thinnest.column}, row {thinnest.row}"
    + if is_open {
      "; may be larger and thinner\n"
    } else if has_gap {
      "; may be thinner\n"
    } else {
      "\n"
    }
}

fn figure_by_hand(allowance: Int) -> Text { copy "0.{allowance.zero_pad(3)}".trim_suffix("0") }

// `asked` has the zone's cells by the allowance, and `usual` has them by 0.05 mm.
fn report_by_hand(allowance: Int, asked: [Cell], usual: [Cell]) -> Text {
  added = ["thin", "clear"]
    .map(
      kind => (
        asked.count(cell => cell.kind == kind) - usual.count(cell => cell.kind == kind),
        kind,
      )
    )
    .filter(((count, _)) => count > 0)
    .map(((count, kind)) => "{count} {kind}")
  start = "Limit: 1.440 mm in {place_by_hand(asked)}, allowing"
  figure = figure_by_hand(allowance)
  if added.is_empty() {
    return "{start} {figure} mm for error\n" + findings_by_hand(asked)
  }

  "{start} 0.05 mm for error\n  {figure} mm would add {added.join(", ")}, "
    + "but isn't used: a reading can be 0.05 mm out\n"
    + findings_by_hand(usual)
}

fn findings_by_hand(cells: [Cell]) -> Text {
  var text = ""
  for index, area in areas_by_hand(cells) { text.add("  {index + 1}. {area_by_hand(area, cells)}") }
  for run in cells.chunks_by(cell => cell.kind == "unchecked") {
    if run[0].kind != "unchecked" { continue }
    text.add("  RESCAN {range_by_hand("row", run.map(cell => cell.row))}\n")
  }

  if cells.any(cell => cell.kind == "thin") { return text + "Verdict: REPAIR\n" }
  text
    + if cells.all(cell => cell.kind == "clear") { "Verdict: PASS\n" } else { "Verdict: RECHECK\n" }
}

// These few make ties common, and lie on each side of each boundary.
fn flaws_for(allowance: Int) -> List<Reading> {
  [
    :thickness(1199),
    :thickness(1200),
    :thickness(1389),
    :thickness(1390),
    :thickness(1489),
    :thickness(1439 - allowance),
    :thickness(1440 - allowance),
    :thickness(1439 + allowance),
    :thickness(1440 + allowance),
    :doubtful(:too_few),
    :unmeasured,
  ]
}

test "the report agrees with outlining the areas by hand" (seed: u32) {
  var rng = random.new(seed), book = Logbook.new(), asked = List<Cell>(), usual = List<Cell>()
  allowance = each(50, rng.between(1, 49), rng.between(51, 500))
  flaws = flaws_for(allowance)
  sound = Reading.thickness(1440 + max(allowance, 50))
  zone = Zone {
    left: rng.between(1, 4),
    top: rng.between(1, 4),
    right: rng.between(4, 10),
    bottom: rng.between(4, 10),
  }

  percent_flawed = rng.below(60)
  scanned = rng.between(6, 10)
  for row in 1..=10 {
    readings = List.filled_by(10, _ => {
      if rng.below(100) < percent_flawed { flaws[rng.below(flaws.size)] } else { sound }
    })

    is_suspect = rng.below(8) == 0
    if row <= scanned { sketch.add_row(edit book, readings, is_suspect) }
    if row < zone.top or row > zone.bottom { continue }

    is_trusted = row <= scanned and not is_suspect
    for column in zone.left..=zone.right {
      reading: Reading? = if is_trusted { readings[column - 1] } else { none }
      asked.push(cell_of(column, row, reading, allowance))
      usual.push(cell_of(column, row, reading, 50))
    }
  }

  judged = judge(book, Limit { least: 1440, zone, allowance })
  expect describe(judged, 1600) == report_by_hand(allowance, asked, usual)
}
