// Finds which of a zone's thin, borderline, doubtful and unmeasured spots touch one another.
import ./limit { Limit }
import ./logbook { Logbook }
import ./probe { Position, Spot, scanner_reach }

// A set of spots in the first few rows. A Set would be too slow for a million of them. Each row
// has a flag for every column that the scanner can reach, so no two spots of any panel share one.
type Marks { flags: List<Bool> }

fn Marks.new(rows: Position) -> Marks {
  claim every spot: Spot { not result.holds(spot) }

  Marks { flags: List.filled(rows * scanner_reach, false) }
}

spec fn Marks.holds(self, spot: Spot) -> Bool { @flags.get(place(spot)) == true }

fn place(spot: Spot) -> Size { (spot.row - 1) * scanner_reach + spot.column - 1 }

fn Marks.has(self, spot: Spot) -> Bool {
  claim result == @holds(spot)

  @flags[place(spot)]
}

fn Marks.add(edit self, spot: Spot) {
  claim every other: Spot { @holds(other) == ((old self).holds(other) or other == spot) }

  @flags[place(spot)] = true
}

// True if the spots are the same, or touch by a side or a corner.
pub spec fn touch(a: Spot, b: Spot) -> Bool {
  -1 <= a.column - b.column <= 1 and -1 <= a.row - b.row <= 1
}

// True if `a` is `b`, or was scanned before it.
pub spec fn is_no_later(a: Spot, b: Spot) -> Bool {
  a.row < b.row or (a.row == b.row and a.column <= b.column)
}

// True if each spot after the first touches an earlier one, so that they're all in one piece.
pub spec fn is_joined(group: [Spot]) -> Bool {
  every later in 1..group.size {
    any earlier in 0..later { touch(group[earlier], group[later]) }
  }
}

// True if the group is in one piece, has every flagged spot that touches it, and starts with its
// spot that was scanned first.
pub spec fn is_whole(group: [Spot], book: Logbook, limit: Limit) -> Bool {
  group.size > 0 and is_joined(group) and every spot in group {
    limit.flags(book, spot) and is_no_later(group[0], spot) and every other: Spot {
      if touch(spot, other) and limit.flags(book, other) { group.has(other) }
    }
  }
}

pub spec fn times_in(groups: [List<Spot>], spot: Spot) -> Int {
  groups.sum(group => group.count_of(spot))
}

// True if the marks are those that there were, and one for each spot of the group.
spec fn Marks.adds(self, had: Marks, group: [Spot]) -> Bool {
  every spot: Spot {
    group.count_of(spot) == (if @holds(spot) and not had.holds(spot) { 1 } else { 0 })
      and if had.holds(spot) { @holds(spot) }
  }
}

spec fn Marks.surround(self, centre: Spot, book: Logbook, limit: Limit) -> Bool {
  every spot: Spot {
    if touch(centre, spot) and limit.flags(book, spot) { @holds(spot) }
  }
}

// True if only flagged spots are marked, and no group is marked in part.
spec fn Marks.are_whole(self, book: Logbook, limit: Limit) -> Bool {
  every spot: Spot {
    if @holds(spot) { limit.flags(book, spot) and @surround(spot, book, limit) }
  }
}

// True if every flagged spot is marked, up to but not including this place in the scan.
spec fn Marks.reach(self, row: Int, column: Int, book: Logbook, limit: Limit) -> Bool {
  every spot: Spot {
    if limit.flags(book, spot) and (spot.row < row or (spot.row == row and spot.column < column)) {
      @holds(spot)
    }
  }
}

// Each group starts with its spot that was scanned first, and the groups are in that order too.
pub fn find(book: Logbook, limit: Limit) -> List<List<Spot>> {
  claim every spot: Spot {
    times_in(result, spot) == if limit.flags(book, spot) { 1 } else { 0 }
  }

  claim every group in result { is_whole(group, book, limit) }

  zone = limit.zone
  var groups = List<List<Spot>>(), grouped = Marks.new(zone.bottom)
  for row in zone.top..zone.bottom + 1 {
    for column in zone.left..zone.right + 1 {
      // Each flagged spot that's been passed is in a finished group, so a new one starts its own.
      invariant grouped.are_whole(book, limit) and grouped.reach(row, column, book, limit)
      invariant every spot: Spot {
        times_in(groups, spot) == if grouped.holds(spot) { 1 } else { 0 }
      }

      spot = Spot { column, row }
      if not grouped.has(spot) and limit.kind_at(book, spot).forms_area {
        groups.push(spread_from(spot, book, limit, edit grouped))
      }
    }
  }

  groups
}

// The group is its own queue of spots to look around, since recursion would run out of stack.
fn spread_from(first: Spot, book: Logbook, limit: Limit, edit grouped: Marks) -> List<Spot> {
  proved require limit.flags(book, first) and not grouped.holds(first)
  proved require grouped.are_whole(book, limit)
    and grouped.reach(first.row, first.column, book, limit)
  claim grouped.adds(old grouped, result) and grouped.holds(first)
  claim grouped.are_whole(book, limit)
  claim is_whole(result, book, limit)

  var group: List<Spot> = [first], done = 0
  grouped.add(first)
  while done < group.size {
    invariant done <= group.size and group.size > 0 and group[0] == first
    invariant is_joined(group)
    invariant every spot in group { limit.flags(book, spot) }
    invariant every at in 0..done { grouped.surround(group[at], book, limit) }

    add_neighbours(group[done], book, limit, edit group, edit grouped)
    done += 1
  }

  group
}

fn add_neighbours(
  centre: Spot,
  book: Logbook,
  limit: Limit,
  edit group: List<Spot>,
  edit grouped: Marks,
) {
  claim (old group).is_prefix_of(group)
  claim grouped.adds(old grouped, group[(old group).size..])
  claim every at in (old group).size..group.size {
    touch(centre, group[at]) and limit.flags(book, group[at])
  }

  claim grouped.surround(centre, book, limit)

  zone = limit.zone
  for row in max(centre.row - 1, zone.top)..min(centre.row + 1, zone.bottom) + 1 {
    invariant grouped.adds(old grouped, group[(old group).size..])

    for column in max(centre.column - 1, zone.left)..min(centre.column + 1, zone.right) + 1 {
      invariant grouped.adds(old grouped, group[(old group).size..])
      invariant every at in (old group).size..group.size {
        touch(centre, group[at]) and limit.flags(book, group[at])
      }

      invariant every spot: Spot {
        if touch(centre, spot)
            and limit.flags(book, spot)
            and (spot.row < row or (spot.row == row and spot.column < column)) {
          grouped.holds(spot)
        }
      }

      spot = Spot { column, row }
      if not grouped.has(spot) and limit.kind_at(book, spot).forms_area {
        grouped.add(spot)
        group.push(spot)
      }
    }
  }
}
