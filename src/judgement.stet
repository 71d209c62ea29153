// Judges a survey against a repair limit: what to repair, recheck or rescan, and the verdict.
import ./groups { is_no_later, is_whole }
import ./limit { Kind, Limit, SetAside, Zone }
import ./logbook { Logbook }
import ./probe { Position, Spot }
import ./units { Microns }

pub table Verdict | word: Str {
  pass            | "PASS"
  repair          | "REPAIR"
  recheck         | "RECHECK"
}

pub data ThinSpot { metal: Microns, spot: Spot }

// Why the damage may be worse than an area shows.
pub type Caveat =
  | may_be_larger   // It could go on outside the zone, or in an unchecked row.
  | may_be_thinner  // Some of its spots have no thickness.

pub data Repair { thinnest: ThinSpot, caveat: Caveat? }

// What has to be done about an area.
pub type Action = repair(Repair) | recheck

pub fn Action.verdict(self) -> Verdict {
  match self {
    :repair(_) => :repair
    :recheck => :recheck
  }
}

// `kinds` has the kind of each of `spots`.
pub data Area { spots: List<Spot>, kinds: List<Kind>, bounds: Zone, action: Action }

// An unbroken run of unchecked rows.
pub data Rescan { top: Position, bottom: Position }

// `limit` has the allowance that was used.
pub data Judgement {
  limit: Limit,
  set_aside: SetAside?,
  areas: List<Area>,
  rescans: List<Rescan>,
  verdict: Verdict,
}

spec fn times_in_areas(areas: [Area], spot: Spot) -> Int {
  areas.sum(area => area.spots.count_of(spot))
}

spec fn times_in_rescans(rescans: [Rescan], row: Int) -> Int {
  rescans.count(rescan => rescan.top <= row <= rescan.bottom)
}

// True if this is the smallest rectangle around the spots.
spec fn is_outline(bounds: Zone, spots: [Spot]) -> Bool {
  spots.all(spot => bounds.has(spot))
    and spots.any(spot => spot.column == bounds.left)
    and spots.any(spot => spot.column == bounds.right)
    and spots.any(spot => spot.row == bounds.top)
    and spots.any(spot => spot.row == bounds.bottom)
}

spec fn ThinSpot.leads(self, metal: Int, spot: Spot) -> Bool {
  @metal < metal or (@metal == metal and is_no_later(@spot, spot))
}

// True if this is the thinnest of the spots and is thin, or else none of them is thin.
spec fn is_thinnest(thinnest: ThinSpot?, spots: [Spot], book: Logbook, limit: Limit) -> Bool {
  some(thin) = thinnest else return spots.all(spot => limit.kind_by_rule(book, spot) is not :thin)
  spots.has(thin.spot)
    and limit.kind_by_rule(book, thin.spot) is :thin
    and book.checked_reading(thin.spot) == :thickness(thin.metal)
    and every spot in spots {
      if book.checked_reading(spot) is some(:thickness(metal)) { thin.leads(metal, spot) }
    }
}

spec fn Area.thinnest(self) -> ThinSpot? {
  if @action is :repair(repair) { repair.thinnest } else { none }
}

spec fn Area.is_right(self, book: Logbook, limit: Limit) -> Bool {
  is_whole(@spots, book, limit)
    and @kinds == @spots.map(spot => limit.kind_by_rule(book, spot))
    and is_outline(@bounds, @spots)
    and is_thinnest(@thinnest(), @spots, book, limit)
}

spec fn Area.may_precede(self, later: Area) -> Bool {
  match (@thinnest(), later.thinnest()) {
    (some(thin), some(other)) => thin.leads(other.metal, other.spot)
    (some(_), none) => true
    (none, some(_)) => false
    (none, none) => @spots.first() is some(first)
      and later.spots.first() is some(other)
      and is_no_later(first, other)
  }
}

// True if the runs are in order, with a gap between each two.
spec fn are_apart(rescans: [Rescan]) -> Bool {
  every index, rescan in rescans {
    rescan.top <= rescan.bottom and (index == 0 or rescans[index - 1].bottom + 1 < rescan.top)
  }
}

pub fn judge(book: Logbook, asked: Limit) -> Judgement {
  require every row in book.rows { row.readings.size >= asked.zone.right }

  // The limit is the one that was asked for, unless its allowance is too small for these readings.
  claim result.limit == if asked.is_safe_for(book) { asked } else { asked.made_safe() }
  claim (result.set_aside is none) == asked.is_safe_for(book)
  claim result.limit.is_safe_for(book)

  // Each spot in the zone that isn't clear is listed exactly once, and no other is.
  claim every spot: Spot {
    if result.limit.zone.has(spot) {
      times_in_areas(result.areas, spot) + times_in_rescans(result.rescans, spot.row)
        == if result.limit.kind_by_rule(book, spot) is :clear { 0 } else { 1 }
    } else {
      times_in_areas(result.areas, spot) == 0
    }
  }

  claim every area in result.areas { area.is_right(book, result.limit) }
  claim every at in 1..result.areas.size { result.areas[at - 1].may_precede(result.areas[at]) }

  // The rows to rescan are just the zone's unchecked ones, in unbroken runs.
  claim are_apart(result.rescans)
  claim every row: Position {
    (times_in_rescans(result.rescans, row) > 0)
      == (result.limit.zone.top <= row <= result.limit.zone.bottom and book.is_unchecked(row))
  }

  claim (result.verdict is :repair) == any spot: Spot {
    result.limit.zone.has(spot) and result.limit.kind_by_rule(book, spot) is :thin
  }

  claim (result.verdict is :pass) == every spot: Spot {
    if result.limit.zone.has(spot) { result.limit.kind_by_rule(book, spot) is :clear }
  }

  (limit, set_aside) = asked.settle(book)
  areas = areas_in(book, limit)
  rescans = rescans_in(book, limit.zone)

  // A row to rescan has a spot that isn't clear, so it rules out a pass.
  prove if rescans.first() is some(rescan) {
    times_in_rescans(rescans, rescan.top) > 0
      and limit.kind_by_rule(book, Spot { column: limit.zone.left, row: rescan.top }) is :unchecked
  }

  verdict: Verdict = if areas.any(area => area.action is :repair(_)) {
    :repair
  } else if areas.is_empty() and rescans.is_empty() {
    :pass
  } else {
    :recheck
  }

  Judgement { limit, set_aside, areas, rescans, verdict }
}

// True if the spot's reading is within 0.05 mm of its real metal, or else isn't a trusted
// thickness. That the gauge's readings are like this is only tested.
spec fn is_within_gauge_error(book: Logbook, spot: Spot, real: Microns) -> Bool {
  if book.checked_reading(spot) is some(:thickness(metal)) {
    -50 <= metal - real <= 50
  } else {
    true
  }
}

pub proof fn metal_under_the_limit_never_passes(
  book: Logbook,
  limit: Limit,
  spot: Spot,
  real: Microns,
) {
  require every row in book.rows { row.readings.size >= limit.zone.right }
  require limit.zone.has(spot), real < limit.least, is_within_gauge_error(book, spot, real)

  // It's listed too, even if some other spot settled the verdict.
  claim if judge(book, limit) returns judged {
    judged.verdict is not :pass
      and times_in_areas(judged.areas, spot) + times_in_rescans(judged.rescans, spot.row) == 1
  }
}

pub proof fn only_metal_under_the_limit_is_for_repair(book: Logbook, limit: Limit, real: Microns) {
  require every row in book.rows { row.readings.size >= limit.zone.right }
  claim if judge(book, limit) returns judged {
    (judged.verdict is :repair) == judged.areas.any(area => area.action is :repair(_))
      and every area in judged.areas {
        if area.thinnest() is some(thin) {
          limit.zone.has(thin.spot)
            and book.checked_reading(thin.spot) == :thickness(thin.metal)
            and if is_within_gauge_error(book, thin.spot, real) { real < limit.least }
        }
      }
  }
}

// Returns the index of the area that the spot is in, if any.
pub fn Judgement.area_with(self, spot: Spot) -> Size? {
  claim if result is some(index) { @areas[index].spots.has(spot) }
  claim if @areas.any(area => area.spots.has(spot) and is_outline(area.bounds, area.spots)) {
    result is not none
  }

  @areas.find_where(area => area.bounds.has(spot) and area.spots.has(spot))
}

fn areas_in(book: Logbook, limit: Limit) -> List<Area> {
  claim every spot: Spot {
    times_in_areas(result, spot) == if limit.flags(book, spot) { 1 } else { 0 }
  }

  claim every area in result { area.is_right(book, limit) }
  claim every at in 1..result.size { result[at - 1].may_precede(result[at]) }

  found = groups.find(book, limit)
  areas = found.map(spots => area_of(spots, book, limit))
  prove every spot: Spot { times_in_areas(areas, spot) == groups.times_in(found, spot) }
  areas.sorted_by(rank)
}

fn area_of(spots: [Spot], book: Logbook, limit: Limit) -> Area {
  claim result.spots == spots
  claim if is_whole(spots, book, limit) { result.is_right(book, limit) }

  kinds = spots.map(spot => limit.kind_at(book, spot))
  bounds = bounds_of(spots)
  action: Action = match thinnest_of(spots, book, limit) {
    some(thinnest) =>
      :repair(Repair { thinnest, caveat: caveat_for(kinds, bounds, book, limit.zone) })
    none => :recheck
  }

  Area { spots: copy spots, kinds, bounds, action }
}

fn bounds_of(spots: [Spot]) -> Zone {
  claim is_outline(result, spots)

  var left = spots[0].column, top = spots[0].row, right = left, bottom = top
  for spot in spots {
    left = min(left, spot.column)
    top = min(top, spot.row)
    right = max(right, spot.column)
    bottom = max(bottom, spot.row)
  }

  Zone { left, top, right, bottom }
}

// Returns none if no spot is thin.
fn thinnest_of(spots: [Spot], book: Logbook, limit: Limit) -> ThinSpot? {
  claim is_thinnest(result, spots, book, limit)

  var thinnest: ThinSpot? = none
  for spot in spots {
    if limit.kind_at(book, spot) is :thin and book.reading_at(spot) is :thickness(metal) {
      thin = ThinSpot { metal, spot }
      if thinnest is some(least) and not thin.comes_before(least) { continue }
      thinnest = thin
    }
  }

  thinnest
}

// A tie goes to the spot that was scanned first.
fn ThinSpot.comes_before(self, other: ThinSpot) -> Bool {
  (@metal, @spot.row, @spot.column) < (other.metal, other.spot.row, other.spot.column)
}

fn caveat_for(kinds: [Kind], bounds: Zone, book: Logbook, zone: Zone) -> Caveat? {
  if may_reach_further(bounds, book, zone) {
    :may_be_larger
  } else if kinds.any(kind => kind is :doubtful | :unmeasured) {
    :may_be_thinner
  } else {
    none
  }
}

// An area can't cross an unchecked row, so it can only touch one just above or below its bounds.
fn may_reach_further(bounds: Zone, book: Logbook, zone: Zone) -> Bool {
  bounds.left == zone.left
    or bounds.right == zone.right
    or bounds.top == zone.top
    or bounds.bottom == zone.bottom
    or book.is_unchecked(bounds.top - 1)
    or book.is_unchecked(bounds.bottom + 1)
}

// Areas for repair come first, by their thinnest spot. The others follow, by their first.
fn rank(area: Area) -> (Bool, Microns, Position, Position) {
  match area.action {
    :repair(Repair { thinnest, .. }) =>
      (false, thinnest.metal, thinnest.spot.row, thinnest.spot.column)
    :recheck => (true, 0, area.spots[0].row, area.spots[0].column)
  }
}

fn rescans_in(book: Logbook, zone: Zone) -> List<Rescan> {
  claim every row: Position {
    times_in_rescans(result, row)
      == if zone.top <= row <= zone.bottom and book.is_unchecked(row) { 1 } else { 0 }
  }

  claim are_apart(result)

  var rescans = List<Rescan>()
  for row in zone.top..zone.bottom + 1 {
    invariant every done: Position {
      times_in_rescans(rescans, done)
        == if zone.top <= done < row and book.is_unchecked(done) { 1 } else { 0 }
    }

    invariant are_apart(rescans)

    if not book.is_unchecked(row) { continue }

    if edit rescans.last() is some(latest) and latest.bottom == row - 1 {
      latest.bottom = row
    } else {
      rescans.push(Rescan { top: row, bottom: row })
    }
  }

  rescans
}
