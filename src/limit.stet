// Says how each spot stands against a repair limit.
import ./logbook { Logbook }
import ./probe { Position, Spot }
import ./reading { Reading }
import ./units { Microns }

pub const allowance = 50  // A trusted reading is within this many microns of the truth.

// A rectangle of spots, which includes its edges.
pub data Zone { left: Position, top: Position, right: Position, bottom: Position }
  where left <= right, top <= bottom

pub fn Zone.has(self, spot: Spot) -> Bool {
  @left <= spot.column <= @right and @top <= spot.row <= @bottom
}

// `least` is the least thickness that's allowed in the zone.
pub data Limit { least: Microns, zone: Zone }

// The kinds are in the order that they're counted in.
pub table Kind | forms_area: Bool {
  thin         | true
  borderline   | true
  doubtful     | true
  unmeasured   | true
  unchecked    | false
  clear        | false
}

// True if the row is suspect, or wasn't scanned.
pub fn is_unchecked(book: Logbook, row: Position) -> Bool {
  row > book.rows.size or book.is_suspect(book.rows[row - 1])
}

pub fn reading_at(book: Logbook, spot: Spot) -> Reading {
  book.rows[spot.row - 1].readings[spot.column - 1]
}

// The book's reading for a spot, unless its row is suspect or wasn't scanned.
pub spec fn checked_reading(book: Logbook, spot: Spot) -> Reading? {
  row = book.rows.get(spot.row - 1) else return none
  if book.is_suspect(row) { none } else { row.readings.get(spot.column - 1) }
}

pub spec fn Limit.kind_of(self, book: Logbook, spot: Spot) -> Kind {
  match checked_reading(book, spot) {
    none => :unchecked
    some(:thickness(metal)) if @least - metal > 50 => :thin
    some(:thickness(metal)) if metal - @least >= 50 => :clear
    some(:thickness(_)) => :borderline
    some(:doubtful(_)) => :doubtful
    some(:unmeasured) => :unmeasured
  }
}

// True if the spot is in the zone, and is of a kind that has to be in an area.
pub spec fn Limit.flags(self, book: Logbook, spot: Spot) -> Bool {
  @zone.has(spot) and @kind_of(book, spot) is :thin | :borderline | :doubtful | :unmeasured
}

pub fn Limit.kind_at(self, book: Logbook, spot: Spot) -> Kind {
  claim result == @kind_of(book, spot)
  claim (result is :unchecked) == is_unchecked(book, spot.row)

  if is_unchecked(book, spot.row) { return :unchecked }

  match reading_at(book, spot) {
    :thickness(metal) if metal < @least - allowance => :thin
    :thickness(metal) if metal >= @least + allowance => :clear
    :thickness(_) => :borderline
    :doubtful(_) => :doubtful
    :unmeasured => :unmeasured
  }
}
