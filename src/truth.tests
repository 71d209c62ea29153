import ./limit { Zone }
import ./sim/acoustics { Site }
import ./sketch

test "errors either way are counted, apart for trusted and suspect rows" {
  var book = Logbook.new()
  sketch.add_row(edit book, [:thickness(1203), :thickness(1193), :unmeasured])
  sketch.add_row(
    edit book,
    [:thickness(1236), :doubtful(:too_few), :thickness(1200)],
    is_suspect: true,
  )

  panel = Panel.uniform(3, 2, Site { metal: 1200 })
  expect compare(panel, book, Layout { columns: 3, nominal: 1600, style: :shades }) == """
    The true panel, which the gauge never sees

          1
       1  ▓▓▓▓▓▓
       2  ▓▓▓▓▓▓

    The gauge's worst error
      trusted         0.007 mm
      suspect         0.036 mm

    """
}

test "metal truly under the limit is counted whatever it read as, but not metal at the limit" {
  book = sketch.book("555\n5.x\n555!")
  limit = Limit { least: 1440, zone: Zone { left: 2, top: 2, right: 3, bottom: 4 } }
  (metal, counts) = each((1439, "1 unmeasured, 4 unchecked, 1 clear"), (1440, "none"))
  expect under_limit(Panel.uniform(3, 4, Site { metal }), book, limit)
    == "Truly under the limit: {counts}\n"
}
