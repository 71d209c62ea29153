// Words what a survey found: its calibration checks, and a summary of its readings.
import ./calibration { Calibration }
import ./logbook { Check, Logbook, Row, check_tolerance }
import ./probe { Spot, Step, memory_size }
import ./reading { Reading }
import ./survey { Survey }
import ./units { Microns, exact_mm, mm, mm_digits }
import ./wording { entry, span }

pub fn checks(survey: Survey) -> Text {
  book = survey.book
  steps = "{mm(Step.thin.thickness)} and {mm(Step.thick.thickness)} mm"
  var text = "Calibration: the {steps} steps must read within {mm(check_tolerance)} mm\n"
  var rows_read = 0
  for index, check in book.checks {
    first_row = rows_read + 1
    rows_read = book.rows.partition_point(row => row.checks_before <= index)

    // Only a calibration's own check has no rows just before it.
    if rows_read < first_row {
      text.add(entry("calibrated", constants(check.calibration)))
      text.add(entry("opening check", outcome(check)))
    } else if check.is_good() {
      text.add(entry("after row {rows_read}", outcome(check)))
    } else {
      rows = span("row", first_row, rows_read)
      verb = if first_row == rows_read { "is" } else { "are" }
      text.add(entry("after row {rows_read}", "{outcome(check)}: {rows} {verb} suspect"))
    }
  }

  if survey.stop is some(stop) { text.add(entry("STOPPED", stop.meaning)) }

  text
}

fn constants(calibration: Calibration) -> Text {
  zero_ns = F64(calibration.zero_ps()) / 1000.0
  "{calibration.metres_per_second().with_commas()} m/s, zero {zero_ns.to_fixed(1)} ns"
}

fn outcome(check: Check) -> Text {
  "{step_text(check.thin)}  {step_text(check.thick)}  {if check.is_good() { "good" } else { "FAILED" }}"
}

fn step_text(reading: Reading) -> Text {
  if reading is :thickness(metal) { exact_mm(metal) } else { "none " }
}

// Each spot is counted once, so `doubtful` leaves out those in suspect rows.
data Tally {
  trusted: Size = 0,
  doubtful: Size = 0,
  unmeasured: Size = 0,
  suspect: Size = 0,
  thinnest: (Microns, Spot)? = none,
}

// What the summary counts a spot as. It has nothing to do with a repair limit.
spec type Category = trusted | doubtful | unmeasured | suspect

spec fn category_of(reading: Reading, is_suspect: Bool) -> Category {
  if reading is :unmeasured { return :unmeasured }
  if is_suspect { :suspect } else if reading is :thickness(_) { :trusted } else { :doubtful }
}

spec fn count_in(readings: [Reading], is_suspect: Bool, category: Category) -> Int {
  readings.count(reading => category_of(reading, is_suspect) == category)
}

// The spots of one category in the book's first `rows` rows.
spec fn spots_of(book: Logbook, rows: Int, category: Category) -> Int {
  row = book.rows.get(rows - 1) else return 0
  spots_of(book, rows - 1, category) + count_in(row.readings, book.is_suspect(row), category)
}

spec fn Tally.count(self, category: Category) -> Int {
  match category {
    :trusted => @trusted
    :doubtful => @doubtful
    :unmeasured => @unmeasured
    :suspect => @suspect
  }
}

// True if the book has this thickness at this spot, in a row that isn't suspect.
spec fn is_trusted(book: Logbook, metal: Microns, spot: Spot) -> Bool {
  book.rows.get(spot.row - 1) is some(row)
    and not book.is_suspect(row)
    and row.readings.get(spot.column - 1) is some(:thickness(read))
    and read == metal
}

// True if the tally's thinnest reading is no thicker than any of these.
spec fn Tally.covers(self, readings: [Reading]) -> Bool {
  every reading in readings {
    if reading is :thickness(metal) { @thinnest is some((least, _)) and least <= metal }
  }
}

fn tally(book: Logbook) -> Tally {
  claim every category: Category {
    result.count(category) == spots_of(book, book.rows.size, category)
  }

  // The thinnest reading is a trusted one, and no trusted one is thinner.
  claim if result.thinnest is some((metal, spot)) { is_trusted(book, metal, spot) }
  claim every row in book.rows { book.is_suspect(row) or result.covers(row.readings) }

  var counts = Tally {}
  for down, row in book.rows {
    is_suspect = book.is_suspect(row)
    for across, reading in row.readings {
      invariant every category: Category {
        counts.count(category)
          == spots_of(book, down, category) + count_in(row.readings[..across], is_suspect, category)
      }

      invariant every done in book.rows[..down] {
        book.is_suspect(done) or counts.covers(done.readings)
      }

      invariant is_suspect or counts.covers(row.readings[..across])

      match reading {
        :unmeasured => counts.unmeasured += 1
        _ if is_suspect => counts.suspect += 1
        :doubtful(_) => counts.doubtful += 1
        :thickness(metal) => {
          counts.trusted += 1
          if counts.thinnest is some((least, _)) and least <= metal { continue }
          counts.thinnest = (metal, Spot { column: across + 1, row: down + 1 })
        }
      }
    }
  }

  counts
}

spec fn counts_line(book: Logbook, spots: Int) -> [u8] {
  trusted = decimal_with_commas(spots_of(book, book.rows.size, :trusted))
  doubtful = decimal_with_commas(spots_of(book, book.rows.size, :doubtful))
  unmeasured = decimal_with_commas(spots_of(book, book.rows.size, :unmeasured))
  suspect = decimal_with_commas(spots_of(book, book.rows.size, :suspect))
  unread = spots - book.rows.sum(row => row.readings.size)
  "Spots: "
    + trusted
    + " trusted, "
    + doubtful
    + " doubtful, "
    + unmeasured
    + " unmeasured, "
    + suspect
    + " suspect"
    + if unread > 0 { ", " + decimal_with_commas(unread) + " not scanned\n" } else { "\n" }
}

spec fn thinnest_lines(counts: Tally, spots: Int) -> [u8] {
  some((metal, spot)) = counts.thinnest else return []
  "Thinnest trusted reading: "
    + mm_digits(metal)
    + " mm, at column {spot.column}, row {spot.row}\n"
    + if counts.trusted < spots { "Any spot that isn't trusted may be thinner.\n" } else { "" }
}

pub fn summary(book: Logbook, spots: Size) -> Text {
  claim result.bytes == counts_line(book, spots) + thinnest_lines(tally(book), spots)

  counts = tally(book)
  unread = spots - book.rows.sum(row => row.readings.size)
  var text =
    "Spots: {counts.trusted.with_commas()} trusted, {counts.doubtful.with_commas()} doubtful, "
  text.add("{counts.unmeasured.with_commas()} unmeasured, {counts.suspect.with_commas()} suspect")
  text.add(if unread > 0 { ", {unread.with_commas()} not scanned\n" } else { "\n" })
  if counts.thinnest is some((metal, spot)) {
    text.add("Thinnest trusted reading: {mm(metal)} mm, at column {spot.column}, row {spot.row}\n")
    if counts.trusted < spots { text.add("Any spot that isn't trusted may be thinner.\n") }
  }

  text
}

// Compares what was moved with reading the whole memory once at each place that the probe was put.
pub fn transfers(samples_moved: Size, placements: Size) -> Text {
  require placements > 0

  percent = 100.0 * F64(samples_moved) / F64(placements * memory_size)
  "Capture memory: {samples_moved.with_commas()} samples moved, {percent.to_fixed(1)}% of reading it whole\n"
}
