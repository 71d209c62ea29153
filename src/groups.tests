import ./limit { Zone }
import ./sketch

// Redraws a picture with a letter for each group.
fn lettered(picture: Str, zone: Zone) -> Text {
  groups = find(sketch.book(picture), Limit { least: 1440, zone })
  var lines = picture.lines().map(line => List.filled(line.trim_suffix("!").size, u8('.')))
  for index, group in groups {
    for spot in group {
      expect lines[spot.row - 1][spot.column - 1] == '.'
      lines[spot.row - 1][spot.column - 1] = u8('a') + u8(index)
    }
  }

  lines.join("\n").utf8_lossy()
}

test "spots of any kind but clear join by a side or a corner" {
  expect lettered("5.x..?\n.~..~.\n.....x\nx?.9..", Zone { left: 1, top: 1, right: 6, bottom: 4 })
    == "a.a..b\n.a..b.\n.....b\ncc.d.."
}

test "a group doesn't wrap around the end of a row" {
  picture = ".".repeat(999) + "x\nx" + ".".repeat(999)
  expect lettered(picture, Zone { left: 1, top: 1, right: 1000, bottom: 2 })
    == ".".repeat(999) + "a\nb" + ".".repeat(999)
}

test "spots don't join through one outside the zone" {
  expect lettered("xxx\nx.x\nxxx", Zone { left: 1, top: 2, right: 3, bottom: 2 }) == "...\na.b\n..."
  expect lettered("xxx\nx.x\nxxx", Zone { left: 2, top: 1, right: 2, bottom: 3 }) == ".a.\n...\n.b."
}

test "spots don't join through an unchecked row" {
  expect lettered("5\nx!\n5", Zone { left: 1, top: 1, right: 1, bottom: 4 }) == "a\n.\nb"
}
