// Says how each spot stands against a repair limit.
import ./logbook { Logbook }
import ./probe { Position, Spot }
import ./units { Microns }

pub const gauge_error = 50  // A trusted reading is within this many microns of the truth.

pub type Allowance = Int where 1 <= it <= 500  // Its units are microns.

// A rectangle of spots, which includes its edges.
pub data Zone { left: Position, top: Position, right: Position, bottom: Position }
  where left <= right, top <= bottom

pub fn Zone.has(self, spot: Spot) -> Bool {
  @left <= spot.column <= @right and @top <= spot.row <= @bottom
}

// `least` is the least thickness that's allowed in the zone, and `allowance` is the error that the
// user asks to allow for.
pub data Limit { least: Microns, zone: Zone, allowance: Allowance = gauge_error }

// The kinds are in the order that they're counted in.
pub table Kind | forms_area: Bool {
  thin         | true
  borderline   | true
  doubtful     | true
  unmeasured   | true
  unchecked    | false
  clear        | false
}

pub spec fn Limit.kind_allowing(self, error: Int, book: Logbook, spot: Spot) -> Kind {
  match book.checked_reading(spot) {
    none => :unchecked
    some(:thickness(metal)) if @least - metal > error => :thin
    some(:thickness(metal)) if metal - @least >= error => :clear
    some(:thickness(_)) => :borderline
    some(:doubtful(_)) => :doubtful
    some(:unmeasured) => :unmeasured
  }
}

pub spec fn Limit.kind_of(self, book: Logbook, spot: Spot) -> Kind {
  @kind_allowing(if @allowance < 50 { 50 } else { @allowance }, book, spot)
}

// True if the spot is in the zone, and is of a kind that has to be in an area.
pub spec fn Limit.flags(self, book: Logbook, spot: Spot) -> Bool {
  @zone.has(spot) and @kind_of(book, spot) is :thin | :borderline | :doubtful | :unmeasured
}

// A reading within the gauge's own error of the limit could be of metal on either side of it, so it
// stays borderline however small the allowance is.
pub fn Limit.kind_at(self, book: Logbook, spot: Spot) -> Kind {
  claim result == @kind_of(book, spot)
  claim (result is :unchecked) == book.is_unchecked(spot.row)

  @kind_with(max(@allowance, gauge_error), book, spot)
}

pub proof fn widening_makes_no_spot_clear_or_thin(
  book: Logbook,
  limit: Limit,
  wider: Allowance,
  spot: Spot,
) {
  require wider >= limit.allowance

  spec widened = Limit { ..limit, allowance: wider }.kind_of(book, spot)
  claim if widened is :clear | :thin { limit.kind_of(book, spot) == widened }
}

// The kinds that the allowance alone would give to the zone's spots that stay borderline in spite
// of it. If there are none, the allowance is used as it was asked for.
pub fn Limit.overruled(self, book: Logbook) -> List<Kind> {
  claim result.is_empty() == every spot: Spot {
    if @zone.has(spot) {
      @kind_of(book, spot) == @kind_allowing(@allowance, book, spot)
    }
  }

  var kinds = List<Kind>()
  if @allowance >= gauge_error { return kinds }

  for row in @zone.top..@zone.bottom + 1 {
    for column in @zone.left..@zone.right + 1 {
      spot = Spot { column, row }
      asked = @kind_with(@allowance, book, spot)
      if asked != @kind_at(book, spot) { kinds.push(asked) }
    }
  }

  kinds
}

fn Limit.kind_with(self, margin: Allowance, book: Logbook, spot: Spot) -> Kind {
  if book.is_unchecked(spot.row) { return :unchecked }

  match book.reading_at(spot) {
    :thickness(metal) if metal < @least - margin => :thin
    :thickness(metal) if metal >= @least + margin => :clear
    :thickness(_) => :borderline
    :doubtful(_) => :doubtful
    :unmeasured => :unmeasured
  }
}
