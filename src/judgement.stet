// Judges a survey against a repair limit: what to repair, recheck or rescan, and the verdict.
import ./groups
import ./limit { Kind, Limit, Zone, is_unchecked, reading_at }
import ./logbook { Logbook }
import ./probe { Position, Spot }
import ./units { Microns }

pub table Verdict | word: Str | exit_code: u8 {
  pass            | "PASS"    | 0
  repair          | "REPAIR"  | 3
  recheck         | "RECHECK" | 4
}

pub data ThinSpot { metal: Microns, spot: Spot }

// `kinds` has the kind of each of `spots`. An area is for repair if it has a `thinnest`.
pub data Area { spots: List<Spot>, kinds: List<Kind>, bounds: Zone, thinnest: ThinSpot? }

// An unbroken run of unchecked rows.
pub data Rescan { top: Position, bottom: Position }

pub data Judgement { limit: Limit, areas: List<Area>, rescans: List<Rescan>, verdict: Verdict }

pub fn judge(book: Logbook, limit: Limit) -> Judgement {
  areas = groups.find(book, limit).map(spots => area_of(spots, book, limit)).sorted_by(rank)
  rescans = rescans_in(book, limit.zone)
  verdict: Verdict = if areas.any(area => area.thinnest is not none) {
    :repair
  } else if areas.is_empty() and rescans.is_empty() {
    :pass
  } else {
    :recheck
  }

  Judgement { limit, areas, rescans, verdict }
}

// Returns the index of the area that the spot is in, if any.
pub fn Judgement.area_with(self, spot: Spot) -> Size? {
  @areas.find_where(area => area.bounds.has(spot) and area.spots.has(spot))
}

fn area_of(spots: [Spot], book: Logbook, limit: Limit) -> Area {
  Area {
    spots: copy spots,
    kinds: spots.map(spot => limit.kind_at(book, spot)),
    bounds: bounds_of(spots),
    thinnest: thinnest_of(spots, book, limit),
  }
}

fn bounds_of(spots: [Spot]) -> Zone {
  var left = spots[0].column, top = spots[0].row, right = left, bottom = top
  for spot in spots {
    left = min(left, spot.column)
    top = min(top, spot.row)
    right = max(right, spot.column)
    bottom = max(bottom, spot.row)
  }

  Zone { left, top, right, bottom }
}

// Returns none if no spot is thin.
fn thinnest_of(spots: [Spot], book: Logbook, limit: Limit) -> ThinSpot? {
  var thinnest: ThinSpot? = none
  for spot in spots {
    if limit.kind_at(book, spot) is :thin and reading_at(book, spot) is :thickness(metal) {
      thin = ThinSpot { metal, spot }
      if thinnest is some(least) and not thin.comes_before(least) { continue }
      thinnest = thin
    }
  }

  thinnest
}

// A tie goes to the spot that was scanned first.
fn ThinSpot.comes_before(self, other: ThinSpot) -> Bool {
  (@metal, @spot.row, @spot.column) < (other.metal, other.spot.row, other.spot.column)
}

// Areas for repair come first, by their thinnest spot. The others follow, by their first.
fn rank(area: Area) -> (Bool, Microns, Position, Position) {
  match area.thinnest {
    some(thin) => (false, thin.metal, thin.spot.row, thin.spot.column)
    none => (true, 0, area.spots[0].row, area.spots[0].column)
  }
}

fn rescans_in(book: Logbook, zone: Zone) -> List<Rescan> {
  var rescans = List<Rescan>()
  for row in zone.top..zone.bottom + 1 {
    if not is_unchecked(book, row) { continue }

    if edit rescans.last() is some(latest) and latest.bottom == row - 1 {
      latest.bottom = row
    } else {
      rescans.push(Rescan { top: row, bottom: row })
    }
  }

  rescans
}
