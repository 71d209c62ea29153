import ./reading { Reading }
import ./sketch

const limit = Limit { least: 1440, zone: Zone { left: 1, top: 1, right: 1, bottom: 2 } }

fn kind_of(reading: Reading, is_suspect: Bool) -> Kind {
  var book = Logbook.new()
  sketch.add_row(edit book, [reading], is_suspect)
  limit.kind_at(book, Spot { column: 1, row: 1 })
}

test kind_of {
  :thickness(1389), false    => :thin
  :thickness(1390), false    => :borderline
  :thickness(1489), false    => :borderline
  :thickness(1490), false    => :clear
  :doubtful(:too_few), false => :doubtful
  :unmeasured, false         => :unmeasured
}

fn kind_read_as(metal: Microns, allowance: Allowance) -> Kind {
  var book = Logbook.new()
  sketch.add_row(edit book, [:thickness(metal)])
  (settled, _) = Limit { ..limit, allowance }.settle(book)
  settled.kind_at(book, Spot { column: 1, row: 1 })
}

test kind_read_as {
  1363, 76  => :thin
  1364, 76  => :borderline
  1515, 76  => :borderline
  1516, 76  => :clear
  939, 500  => :thin
  940, 500  => :borderline
  1939, 500 => :borderline
  1940, 500 => :clear
  1389, 1   => :thin
  1390, 1   => :borderline
  1489, 1   => :borderline
  1490, 1   => :clear
}

test "any spot in a suspect row is unchecked" (reading: Reading) {
  expect kind_of(reading, true) == :unchecked
}

test "a spot that wasn't scanned is unchecked" {
  var book = Logbook.new()
  sketch.add_row(edit book, [:thickness(1600)])
  expect limit.kind_at(book, Spot { column: 1, row: 2 }) == :unchecked
}
