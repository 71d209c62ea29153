// Shows a trainee the echoes behind one spot's reading.
import ./calibration { Calibration }
import ./driver { Train }
import ./logbook { Logbook }
import ./probe { Interval, Spot, Window, face_address, sample_ps }
import ./reading { Reading }
import ./survey { Survey }
import ./units { mm, mm_digits }
import ./wording { entry }

// An odd number puts silence in the middle of a bar, where noise can't make it flicker.
const bars: [Str; 7] = ["▁", "▂", "▃", "▄", "▅", "▆", "▇"]

// An explanation's first line, which has the book's reading and says if the book suspects it.
spec fn heading(book: Logbook, at: Spot) -> [u8] {
  row = book.rows.get(at.row - 1) else return []
  reading = row.readings.get(at.column - 1) else return []
  "Column {at.column}, row {at.row}: "
    + reading_words(reading)
    + if book.is_suspect(row) { " (suspect row)\n" } else { "\n" }
}

spec fn reading_words(reading: Reading) -> [u8] {
  match reading {
    :thickness(metal) => mm_digits(metal) + " mm"
    :doubtful(doubt) => "doubtful, as {doubt.meaning}"
    :unmeasured => "unmeasured, as the contact was poor or no echo came from the back"
  }
}

pub fn spot(found: Survey, at: Spot) -> Text {
  claim if found.evidence.has(at) {
    heading(found.book, at).is_prefix_of(result.bytes)
  } else {
    result == "Column {at.column}, row {at.row}: not scanned\n"
  }

  // The echoes are this spot's, and no figure in millimetres is given unless it has a thickness.
  claim before workings(train) { found.evidence.get(at)?.sounding == :train(train) }
  claim before mm(_) {
    found.book.rows.get(at.row - 1)?.readings.get(at.column - 1) is some(:thickness(_))
  }

  title = "Column {at.column}, row {at.row}"
  evidence = found.evidence.get(at) else return "{title}: not scanned\n"

  // A spot with evidence was scanned, so its row can only be unchecked by being suspect.
  reading = found.book.reading_at(at)
  flag = if found.book.is_unchecked(at.row) { " (suspect row)" } else { "" }
  var text = "{title}: {reading_text(reading)}{flag}\n"
  if evidence.sounding is :train(train) {
    text.add(workings(train))
    if reading is :thickness(_) { text.add(single_echo(train, evidence.calibration)) }
  }

  text
}

fn reading_text(reading: Reading) -> Text {
  claim result.bytes == reading_words(reading)

  match reading {
    :thickness(metal) => "{mm(metal)} mm"
    :doubtful(doubt) => "doubtful, as {doubt.meaning}"
    :unmeasured => "unmeasured, as the contact was poor or no echo came from the back"
  }
}

// Intervals are shown as times, since one that nothing agrees with mustn't pass for a thickness.
fn workings(train: Train) -> Text {
  spacing = train.first.address - train.surface.address
  first = decibels(train.curve.gain)
  rise = decibels(train.curve.at(train.first.address + spacing) - train.curve.gain)
  var text = entry("gain", "{first} at echo 1, and {rise} more at echo 2")
  for index, echo in train.echoes {
    likeness = if echo.likeness is some(percent) { "  {percent}% like echo {index}" } else { "" }
    text.add(entry("echo {index + 1}", sparkline(echo.samples) + likeness))
  }

  intervals = train.intervals.map(interval => "{(F64(interval) / 1000.0).to_fixed(1)} ns")
  text + entry("intervals", if intervals.is_empty() { "none" } else { intervals.join(", ") })
}

// Says what a simpler gauge would show, which times the first echo from the probe's face.
fn single_echo(train: Train, calibration: Calibration) -> Text {
  from_face = Interval.of((train.first.address - face_address) * sample_ps) else return ""
  entry(
    "echo 1 alone",
    "would read {mm(calibration.thickness(from_face))} mm, counting any paint as metal",
  )
}

fn decibels(tenths: Int) -> Text { "{(F64(tenths) / 10.0).to_fixed(1)} dB" }

fn sparkline(samples: Window) -> Text {
  samples.map(level => bars[(Int(level) + 128) * bars.size / 256]).join("")
}
