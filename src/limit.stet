// Says how each spot stands against a repair limit.
import ./logbook { Logbook }
import ./probe { Position, Spot }
import ./units { Microns }

pub const gauge_error = 50  // A trusted reading is within this many microns of the truth.

pub type Allowance = Int where 1 <= it <= 500  // Its units are microns.

// A rectangle of spots, which includes its edges.
pub data Zone { left: Position, top: Position, right: Position, bottom: Position }
  where left <= right, top <= bottom

pub fn Zone.has(self, spot: Spot) -> Bool {
  @left <= spot.column <= @right and @top <= spot.row <= @bottom
}

// `least` is the least thickness that's allowed in the zone, and `allowance` is the error to allow
// for. A limit that a user gives has to go through `settle` before any spot is judged by it.
pub data Limit { least: Microns, zone: Zone, allowance: Allowance = gauge_error }

// The kinds are in the order that they're counted in.
pub table Kind | forms_area: Bool {
  thin         | true
  borderline   | true
  doubtful     | true
  unmeasured   | true
  unchecked    | false
  clear        | false
}

// The rule for a spot's kind, which `kind_at` is proved to follow.
pub spec fn Limit.kind_by_rule(self, book: Logbook, spot: Spot) -> Kind {
  match book.checked_reading(spot) {
    none => :unchecked
    some(:thickness(metal)) if @least - metal > @allowance => :thin
    some(:thickness(metal)) if metal - @least >= @allowance => :clear
    some(:thickness(_)) => :borderline
    some(:doubtful(_)) => :doubtful
    some(:unmeasured) => :unmeasured
  }
}

// True if the spot is in the zone, and is of a kind that has to be in an area.
pub spec fn Limit.flags(self, book: Logbook, spot: Spot) -> Bool {
  @zone.has(spot) and @kind_by_rule(book, spot) is :thin | :borderline | :doubtful | :unmeasured
}

pub fn Limit.kind_at(self, book: Logbook, spot: Spot) -> Kind {
  claim result == @kind_by_rule(book, spot)
  claim (result is :unchecked) == book.is_unchecked(spot.row)

  if book.is_unchecked(spot.row) { return :unchecked }

  match book.reading_at(spot) {
    :thickness(metal) if metal < @least - @allowance => :thin
    :thickness(metal) if metal >= @least + @allowance => :clear
    :thickness(_) => :borderline
    :doubtful(_) => :doubtful
    :unmeasured => :unmeasured
  }
}

// An allowance that was asked for but isn't used. `would_add` has the kinds that it would have
// given to the spots that stay borderline.
pub data SetAside { allowance: Allowance, would_add: List<Kind> }

// The same limit, with an allowance of at least 0.05 mm.
pub spec fn Limit.made_safe(self) -> Limit {
  Limit { ..self, allowance: if @allowance < 50 { 50 } else { @allowance } }
}

// True if each spot in the zone is of the kind that it would be with a safe allowance.
pub spec fn Limit.is_safe_for(self, book: Logbook) -> Bool {
  every spot: Spot {
    if @zone.has(spot) {
      @kind_by_rule(book, spot) == @made_safe().kind_by_rule(book, spot)
    }
  }
}

// Returns the limit to judge this book by. A reading within the gauge's own error of the limit
// could be of metal on either side of it, so an allowance that would decide such a spot is set
// aside.
pub fn Limit.settle(self, book: Logbook) -> (Limit, SetAside?) {
  claim result.0 == if @is_safe_for(book) { self } else { @made_safe() }
  claim (result.1 is none) == @is_safe_for(book)

  if @allowance >= gauge_error { return (self, none) }

  safe = Limit { ..self, allowance: gauge_error }
  var would_add = List<Kind>()
  for row in @zone.top..@zone.bottom + 1 {
    for column in @zone.left..@zone.right + 1 {
      invariant would_add.is_empty() == every done: Spot {
        if @zone.has(done) and (done.row < row or (done.row == row and done.column < column)) {
          @kind_by_rule(book, done) == safe.kind_by_rule(book, done)
        }
      }

      spot = Spot { column, row }
      kind = @kind_at(book, spot)
      if kind != safe.kind_at(book, spot) { would_add.push(kind) }
    }
  }

  if would_add.is_empty() { return (self, none) }
  (safe, SetAside { allowance: @allowance, would_add })
}

pub proof fn widening_makes_no_spot_clear_or_thin(
  book: Logbook,
  limit: Limit,
  wider: Allowance,
  spot: Spot,
) {
  require wider >= limit.allowance

  spec widened = Limit { ..limit, allowance: wider }.made_safe().kind_by_rule(book, spot)
  claim if widened is :clear | :thin { limit.made_safe().kind_by_rule(book, spot) == widened }
}
