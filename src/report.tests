import ./sketch { failed, good }

// The first row is trusted, and the other two are suspect.
fn sample_book() -> Logbook {
  var book = Logbook.new()
  book.add_check(good)
  book.add_row([:thickness(1600), :thickness(1200), :thickness(1200), :doubtful(:too_few)])
  book.add_check(good)
  book.add_row([:thickness(900), :doubtful(:disagreeing), :unmeasured, :thickness(1600)])
  book.add_row([:unmeasured, :unmeasured, :unmeasured, :unmeasured])
  book.add_check(Check { ..failed, thin: :unmeasured })
  book
}

test "a failed check names the rows that it makes suspect" {
  expect checks(Survey { book: sample_book(), stop: :unreadable_step }) == """
    Calibration: the 1.00 and 5.00 mm steps must read within 0.02 mm
      calibrated      6,320 m/s, zero 2.0 ns
      opening check   1.001  4.998  good
      after row 1     1.001  4.998  good
      after row 3     none   5.150  FAILED: rows 2-3 are suspect
      STOPPED         a step of the block gave no agreeing echoes

    """
}

test "the summary counts each spot once, and takes its thinnest from the trusted ones" {
  expect summary(sample_book(), 16) == """
    Spots: 3 trusted, 1 doubtful, 5 unmeasured, 3 suspect, 4 not scanned
    Thinnest trusted reading: 1.20 mm, at column 2, row 1
    Any spot that isn't trusted may be thinner.

    """
}
