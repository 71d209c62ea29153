// Draws readings as a map, in shades or in numbers.
import ./logbook { Logbook }
import ./probe { Position }
import ./reading { Reading }
import ./units { Microns, mm, mm_digits }

// `least_percent` is the least share of the nominal thickness that a spot in the band has left.
table Band | least_percent: Int | shade: Str | suspect_shade: Str | meaning: Str {
  sound    | 95                 | "· "       | "·!"               | "sound"
  slight   | 90                 | "░░"       | "░!"               | "5-10% lost"
  moderate | 80                 | "▒▒"       | "▒!"               | "10-20% lost"
  heavy    | 70                 | "▓▓"       | "▓!"               | "20-30% lost"
  severe   | 0                  | "██"       | "█!"               | "over 30% lost"
}

pub table Style | cell_width: Size {
  shades        | 2
  numbers       | 5
}

pub data Layout { columns: Position, nominal: Microns, style: Style }

const margin = 6

// What a spot looks like on each kind of map.
spec fn shade_mark(reading: Reading, nominal: Int, is_suspect: Bool) -> [u8] {
  match reading {
    :unmeasured => "x "
    :doubtful(_) => if is_suspect { "?!" } else { "??" }
    :thickness(metal) if metal * 20 >= nominal * 19 => if is_suspect { "·!" } else { "· " }
    :thickness(metal) if metal * 10 >= nominal * 9 => if is_suspect { "░!" } else { "░░" }
    :thickness(metal) if metal * 10 >= nominal * 8 => if is_suspect { "▒!" } else { "▒▒" }
    :thickness(metal) if metal * 10 >= nominal * 7 => if is_suspect { "▓!" } else { "▓▓" }
    :thickness(_) => if is_suspect { "█!" } else { "██" }
  }
}

spec fn number_mark(reading: Reading, is_suspect: Bool) -> [u8] {
  match reading {
    :unmeasured => "  x  "
    :doubtful(_) => if is_suspect { "  ? !" } else { "  ?  " }
    :thickness(metal) => mm_digits(metal) + if is_suspect { "!" } else { " " }
  }
}

spec fn Layout.marks(self, readings: [Reading], is_suspect: Bool) -> [u8] {
  readings.flat_map(reading => match @style {
    :shades => shade_mark(reading, @nominal, is_suspect)
    :numbers => number_mark(reading, is_suspect)
  })
}

spec fn label(row: Int) -> [u8] { "{row}  ".pad_start(6, ' ') }

spec fn Layout.line(self, row: Int, readings: [Reading], is_suspect: Bool) -> [u8] {
  marked = label(row) + @marks(readings, is_suspect)
  if is_suspect { marked + "  suspect\n" } else { marked.trim_end_chars(" ") + "\n" }
}

// The lines for the book's first `count` rows, each marked as the book says.
spec fn Layout.lines(self, book: Logbook, count: Int) -> [u8] {
  row = book.rows.get(count - 1) else return []
  @lines(book, count - 1) + @line(count, row.readings, book.is_suspect(row))
}

spec fn unscanned_lines(scanned: Int, rows: Int) -> [u8] {
  decreases max(rows - scanned, 0)

  if rows <= scanned {
    []
  } else {
    unscanned_lines(scanned, rows - 1) + label(rows) + "not scanned\n"
  }
}

fn band_of(metal: Microns, nominal: Microns) -> Band {
  Band.all.first_where(band => metal * 100 >= nominal * band.least_percent)
    else panic("the last band takes any thickness")
}

fn shade(reading: Reading, nominal: Microns, is_suspect: Bool) -> Str {
  // Only a trusted thickness that's within 5% of nominal, or above it, looks like sound metal.
  claim (result == "· ")
    == (reading is :thickness(metal) and metal * 20 >= nominal * 19 and not is_suspect)
  claim (result == "x ") == (reading is :unmeasured)
  claim if is_suspect and reading is not :unmeasured { result.ends_with("!") }
  claim result.bytes == shade_mark(reading, nominal, is_suspect)

  match reading {
    :thickness(metal) if is_suspect => band_of(metal, nominal).suspect_shade
    :thickness(metal) => band_of(metal, nominal).shade
    :doubtful(_) => if is_suspect { "?!" } else { "??" }
    :unmeasured => "x "
  }
}

fn number(reading: Reading, is_suspect: Bool) -> Text {
  // A spot with no thickness shows no figure, and no suspect figure goes without its flag.
  claim if reading is not :thickness(_) {
    every byte in result.bytes { not byte.is_digit() }
  }

  claim result.ends_with("!") == (is_suspect and reading is not :unmeasured)
  claim result.bytes == number_mark(reading, is_suspect)

  flag = if is_suspect { "!" } else { " " }
  match reading {
    :thickness(metal) => "{mm(metal)}{flag}"
    :doubtful(_) => "  ? {flag}"
    :unmeasured => "  x  "
  }
}

pub fn Layout.ruler(self) -> Text {
  var line = " ".repeat(margin) + "1"
  for column in 5..=@columns by 5 {
    line = line.pad_end(margin + (column - 1) * @style.cell_width) + "{column}"
  }

  line + "\n"
}

pub fn Layout.row(self, row: Position, readings: [Reading], is_suspect: Bool) -> Text {
  claim result.bytes == @line(row, readings, is_suspect)

  var line = "{row}  ".pad_start(margin)
  for done, reading in readings {
    invariant line.bytes == label(row) + @marks(readings[..done], is_suspect)

    match @style {
      :shades => line.add(shade(reading, @nominal, is_suspect))
      :numbers => line.add(number(reading, is_suspect))
    }
  }

  if is_suspect { "{line}  suspect\n" } else { "{line.trim_end_chars(" ")}\n" }
}

// Draws all of a panel's `rows`, including any that the survey didn't reach.
pub fn Layout.draw(self, book: Logbook, rows: Position) -> Text {
  claim result.bytes
    == @ruler().bytes + @lines(book, book.rows.size) + unscanned_lines(book.rows.size, rows)

  var text = @ruler()
  for index, row in book.rows {
    invariant text.bytes == @ruler().bytes + @lines(book, index)

    text.add(@row(index + 1, row.readings, book.is_suspect(row)))
  }

  spec scanned = text.bytes
  for index in book.rows.size..rows {
    invariant text.bytes == scanned + unscanned_lines(book.rows.size, index)

    text.add("{index + 1}  ".pad_start(margin) + "not scanned\n")
  }

  text
}

pub fn Layout.legend(self) -> Text {
  var text = ""
  if @style is :shades {
    for band in Band.all {
      least = mm(@nominal * band.least_percent / 100)
      range = if band is :severe { "thinner" } else { "from {least} mm" }
      text.add("  {band.shade}  {range.pad_end(14)}{band.meaning}\n")
    }
  }

  doubtful = if @style is :shades { "??" } else { "? " }
  text.add("  {doubtful}  doubtful      the echoes fade, disagree or are too close to time\n")
  text.add("  x   unmeasured    poor contact, or no echo from the back\n")
  text.add("   !  suspect       a calibration check failed after this was read\n")
  text
}
