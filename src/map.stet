// Draws readings as a map, in shades or in numbers.
import ./logbook { Logbook }
import ./probe { Position }
import ./reading { Reading }
import ./units { Microns, mm }

// `least_percent` is the least share of the nominal thickness that a spot in the band has left.
table Band | least_percent: Int | shade: Str | suspect_shade: Str | meaning: Str {
  sound    | 95                 | "· "       | "·!"               | "sound"
  slight   | 90                 | "░░"       | "░!"               | "5-10% lost"
  moderate | 80                 | "▒▒"       | "▒!"               | "10-20% lost"
  heavy    | 70                 | "▓▓"       | "▓!"               | "20-30% lost"
  severe   | 0                  | "██"       | "█!"               | "over 30% lost"
}

pub table Style | cell_width: Size {
  shades        | 2
  numbers       | 5
}

pub data Layout { columns: Position, nominal: Microns, style: Style }

const margin = 6

fn band_of(metal: Microns, nominal: Microns) -> Band {
  Band.all.first_where(band => metal * 100 >= nominal * band.least_percent)
    else panic("the last band takes any thickness")
}

fn shade(reading: Reading, nominal: Microns, is_suspect: Bool) -> Str {
  // Only a trusted thickness that's within 5% of nominal, or above it, looks like sound metal.
  claim (result == "· ")
    == (reading is :thickness(metal) and metal * 20 >= nominal * 19 and not is_suspect)
  claim (result == "x ") == (reading is :unmeasured)
  claim if is_suspect and reading is not :unmeasured { result.ends_with("!") }

  match reading {
    :thickness(metal) if is_suspect => band_of(metal, nominal).suspect_shade
    :thickness(metal) => band_of(metal, nominal).shade
    :doubtful(_) => if is_suspect { "?!" } else { "??" }
    :unmeasured => "x "
  }
}

fn number(reading: Reading, is_suspect: Bool) -> Text {
  flag = if is_suspect { "!" } else { " " }
  match reading {
    :thickness(metal) => "{mm(metal)}{flag}"
    :doubtful(_) => "  ? {flag}"
    :unmeasured => "  x  "
  }
}

pub fn Layout.ruler(self) -> Text {
  var line = " ".repeat(margin) + "1"
  for column in 5..=@columns by 5 {
    line = line.pad_end(margin + (column - 1) * @style.cell_width) + "{column}"
  }

  line + "\n"
}

pub fn Layout.row(self, row: Position, readings: [Reading], is_suspect: Bool) -> Text {
  var line = "{row}  ".pad_start(margin)
  for reading in readings {
    match @style {
      :shades => line.add(shade(reading, @nominal, is_suspect))
      :numbers => line.add(number(reading, is_suspect))
    }
  }

  if is_suspect { "{line}  suspect\n" } else { "{line.trim_end()}\n" }
}

// Draws all of a panel's `rows`, including any that the survey didn't reach.
pub fn Layout.draw(self, book: Logbook, rows: Position) -> Text {
  var text = @ruler()
  for index, row in book.rows {
    text.add(@row(index + 1, row.readings, book.is_suspect(row)))
  }

  for row in book.rows.size + 1..=rows { text.add("{row}  ".pad_start(margin) + "not scanned\n") }

  text
}

pub fn Layout.legend(self) -> Text {
  var text = ""
  if @style is :shades {
    for band in Band.all {
      least = mm(@nominal * band.least_percent / 100)
      range = if band is :severe { "thinner" } else { "from {least} mm" }
      text.add("  {band.shade}  {range.pad_end(14)}{band.meaning}\n")
    }
  }

  doubtful = if @style is :shades { "??" } else { "? " }
  text.add("  {doubtful}  doubtful      the echoes fade, disagree or are too close to time\n")
  text.add("  x   unmeasured    poor contact, or no echo from the back\n")
  text.add("   !  suspect       a calibration check failed after this was read\n")
  text
}
