// Finds which of a zone's thin, borderline, doubtful and unmeasured spots touch one another.
import ./limit { Limit }
import ./logbook { Logbook }
import ./probe { Position, Spot }

// A set of spots in the first few rows. A Set would be too slow for a million of them.
type Marks { flags: List<Bool> }

const row_size = 1000

fn Marks.new(rows: Position) -> Marks { Marks { flags: List.filled(rows * row_size, false) } }

fn place(spot: Spot) -> Size { (spot.row - 1) * row_size + spot.column - 1 }

fn Marks.has(self, spot: Spot) -> Bool { @flags[place(spot)] }

fn Marks.add(edit self, spot: Spot) { @flags[place(spot)] = true }

// Each group starts with its spot that was scanned first, and the groups are in that order too.
pub fn find(book: Logbook, limit: Limit) -> List<List<Spot>> {
  zone = limit.zone
  var groups = List<List<Spot>>(), grouped = Marks.new(zone.bottom)
  for row in zone.top..zone.bottom + 1 {
    for column in zone.left..zone.right + 1 {
      spot = Spot { column, row }
      if not grouped.has(spot) and limit.kind_at(book, spot).forms_area {
        groups.push(spread_from(spot, book, limit, edit grouped))
      }
    }
  }

  groups
}

// The group is its own queue of spots to look around, since recursion would run out of stack.
fn spread_from(first: Spot, book: Logbook, limit: Limit, edit grouped: Marks) -> List<Spot> {
  var group: List<Spot> = [first], done = 0
  grouped.add(first)
  while done < group.size {
    add_neighbours(group[done], book, limit, edit group, edit grouped)
    done += 1
  }

  group
}

fn add_neighbours(
  centre: Spot,
  book: Logbook,
  limit: Limit,
  edit group: List<Spot>,
  edit grouped: Marks,
) {
  zone = limit.zone
  for row in max(centre.row - 1, zone.top)..min(centre.row + 1, zone.bottom) + 1 {
    for column in max(centre.column - 1, zone.left)..min(centre.column + 1, zone.right) + 1 {
      spot = Spot { column, row }
      if not grouped.has(spot) and limit.kind_at(book, spot).forms_area {
        grouped.add(spot)
        group.push(spot)
      }
    }
  }
}
