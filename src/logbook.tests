import ./sketch { failed, good }

type Event = row | good_check | failed_check

fn check_of(thin: Reading, thick: Reading) -> Check { Check { ..good, thin, thick } }

fn suspects(events: [Event]) -> List<Bool> {
  var book = Logbook.new()
  for event in events {
    match event {
      :row => book.add_row([:thickness(1600)])
      :good_check => book.add_check(good)
      :failed_check => book.add_check(failed)
    }
  }

  book.rows.map(row => book.is_suspect(row))
}

test "a check is good only if both steps read within 0.02 mm" {
  expect check_of(:thickness(980), :thickness(5020)).is_good()
  expect not check_of(:thickness(979), :thickness(5000)).is_good()
  expect not check_of(:thickness(1000), :thickness(5021)).is_good()
  expect not check_of(:unmeasured, :thickness(5000)).is_good()
  expect not check_of(:thickness(1000), :doubtful(:disagreeing)).is_good()
}

test "a failed check marks the rows since the last good one, and a later pass doesn't clear them" {
  expect suspects([
    :good_check,
    :row,
    :good_check,
    :row,
    :row,
    :failed_check,
    :good_check,
    :row,
    :good_check,
  ]) == [false, true, true, false]
}

// The model does what a trainee would: mark the open rows on a sheet as each check is made.
test "the logbook agrees with marking rows by hand" (events: List<Event>) {
  var marks = List<Bool>(), open_rows = 0, was_good = false
  for event in events {
    if event is :row {
      open_rows += 1
      continue
    }

    marks.grow_by(open_rows, event is :failed_check or not was_good)
    open_rows = 0
    was_good = event is :good_check
  }

  marks.grow_by(open_rows, true)
  expect suspects(events) == marks
}
