import ./reading { Reading }
import ./sketch

const limit = Limit { least: 1440, zone: Zone { left: 1, top: 1, right: 1, bottom: 2 } }

// The kind of a lone spot against a limit of 1.44 mm, once the allowance has been settled.
fn kind_of(reading: Reading, allowance: Allowance, is_suspect: Bool = false) -> Kind {
  var book = Logbook.new()
  sketch.add_row(edit book, [reading], is_suspect)
  (settled, _) = Limit { ..limit, allowance }.settle(book)
  settled.kind_at(book, Spot { column: 1, row: 1 })
}

test kind_of {
  :thickness(1389), 50    => :thin
  :thickness(1390), 50    => :borderline
  :thickness(1489), 50    => :borderline
  :thickness(1490), 50    => :clear
  :thickness(1363), 76    => :thin
  :thickness(1364), 76    => :borderline
  :thickness(1515), 76    => :borderline
  :thickness(1516), 76    => :clear
  :thickness(939), 500    => :thin
  :thickness(940), 500    => :borderline
  :thickness(1939), 500   => :borderline
  :thickness(1940), 500   => :clear
  :thickness(1389), 1     => :thin
  :thickness(1390), 1     => :borderline
  :thickness(1489), 1     => :borderline
  :thickness(1490), 1     => :clear
  :doubtful(:too_few), 50 => :doubtful
  :unmeasured, 50         => :unmeasured
}

test "any spot in a suspect row is unchecked" (reading: Reading) {
  expect kind_of(reading, 50, is_suspect: true) == :unchecked
}

test "a spot that wasn't scanned is unchecked" {
  var book = Logbook.new()
  sketch.add_row(edit book, [:thickness(1600)])
  expect limit.kind_at(book, Spot { column: 1, row: 2 }) == :unchecked
}
