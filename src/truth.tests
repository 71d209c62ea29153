import ./calibration { Calibration }
import ./logbook { Check }
import ./sim/acoustics { Site }

const exact = Calibration.from_steps(318_456, 1_584_278) else panic("that's aluminium")
const good = Check { calibration: exact, thin: :thickness(1000), thick: :thickness(5000) }

test "errors either way are counted, apart for trusted and suspect rows" {
  var book = Logbook.new()
  book.add_check(good)
  book.add_row([:thickness(1203), :thickness(1193), :unmeasured])
  book.add_check(good)
  book.add_row([:thickness(1236), :doubtful(:too_few), :thickness(1200)])
  book.add_check(Check { ..good, thick: :thickness(5150) })

  panel = Panel.uniform(3, 2, Site { metal: 1200 })
  expect compare(panel, book, Layout { columns: 3, nominal: 1600, style: :shades }) == """
    The true panel, which the gauge never sees

          1
       1  ▓▓▓▓▓▓
       2  ▓▓▓▓▓▓

    The gauge's worst error
      trusted         0.007 mm
      suspect         0.036 mm

    """
}
