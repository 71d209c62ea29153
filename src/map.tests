const shades = Layout { columns: 6, nominal: 2000, style: :shades }
const numbers = Layout { ..shades, style: :numbers }

const each_kind: List<Reading> = [
  :thickness(2004),
  :thickness(1500),
  :doubtful(:too_few),
  :unmeasured,
]

test band_of {
  2100, 2000 => :sound
  1900, 2000 => :sound
  1899, 2000 => :slight
  1800, 2000 => :slight
  1799, 2000 => :moderate
  1599, 2000 => :heavy
  1400, 2000 => :heavy
  1399, 2000 => :severe
}

test "each kind of reading has its own mark" {
  expect shades.row(7, each_kind, false) == "   7  · ▓▓??x\n"
  expect numbers.row(7, each_kind, false) == "   7  2.00 1.50   ?    x\n"
}

test "every reading in a suspect row is flagged, and an unmeasured spot stays unmeasured" {
  expect shades.row(1000, each_kind, true) == "1000  ·!▓!?!x   suspect\n"
  expect numbers.row(7, each_kind, true) == "   7  2.00!1.50!  ? !  x    suspect\n"
}

test "the ruler's numbers start over their columns" {
  expect shades.ruler() == "      1       5\n"
  expect numbers.ruler() == "      1                   5\n"
}

test "a row with no check after it is suspect, and one that wasn't reached says so" {
  var book = Logbook.new()
  book.add_row([:thickness(2000)])
  expect shades.draw(book, 2) == "      1       5\n   1  ·!  suspect\n   2  not scanned\n"
}
