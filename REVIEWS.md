# Reviews

## 2027-01-09, at 5cc00a8: no bug found

### What I tried
- **Readings against the true panel.** 700 surveys of 50,000 or 300,000 spots, across the range of skins and
  paint, a third of them with drift. The worst trusted reading was 0.033 mm out, and no healthy gauge failed a check.
- **Single spots.** 330 million, through a scratch caller: 0.1 to 5 mm of metal, up to 0.3 mm of paint, any pitting
  that a panel can have, and a probe 50 to 100% wet. Most were thin. The worst was 0.032 mm out, and none was doubled.
- **The limit's report.** 5,000 random command lines, with faults, zones, allowances and one-spot-wide panels,
  against a separate model that reads the `--numbers` map. Areas, counts, endings, rescans, verdicts, exit codes,
  `--explain` and `--truth` all agreed. The limit changed nothing above its report. No metal under the limit was
  clear, and none over it was thin.
- **Options.** The ends of each range for `--allow` and `--limit`, odd spellings of a number, missing and repeated
  values, and every example in README.md.
- **The largest panel.** About 4 s with or without a limit, and 6 s with 1,000 `--explain`s.
- **A gap in NOTES.md,** that `--explain` may call thick metal too thin to time. It didn't come up in 100,000
  doubtful spots.

### For the owner to decide
1. **An allowance under 0.05 mm never decides a spot,** though the ticket says that it takes the place of 0.05 mm.
   This is the open question in NOTES.md. `--limit 1.555 --allow 0.025 --zone 18 1 28 16` would PASS by the ticket,
   and no metal there is under the limit, but it gives RECHECK. The report says why. It errs on the safe side, but
   a trainee whose manual allows 0.001 inch can't get the manual's verdict.
2. **A second `--zone` silently replaces the first,** though `--explain` can be repeated. `--limit 1.44 --zone 6 1 15 7`
   gives REPAIR, and adding `--zone 16 1 28 16` gives PASS and exits with 0. The report does name the one zone that
   it judged, and it's usual for the last value of an option to win. Refusing a second zone would be safer.

## 2027-01-09, at 6fa5690: one small bug

### The bug
1. **A report that can't be saved is lost without warning, unless the exit code would have been 0.**
   - **Input:** `./skingauge --limit 1.44 > /dev/full`, which stands for a full disk. For a file that's cut short, in
     bash: `(trap '' XFSZ; ulimit -f 5; ./skingauge --columns 60 --limit 1.44 > report)`.
   - **Right answer:** a message that the output couldn't be written, and an exit code that isn't a verdict's. That's
     what a PASS gets: with `--zone 16 1 28 16`, the first command says so and exits with 101. REPAIR and RECHECK are
     ordinary results, and theirs are the reports that list work to do.
   - **What it did:** both commands exit with 3 and print nothing on standard error, just as if the report had been
     saved. The second one's file stops partway through the fourth of six REPAIR areas. It's as silent after a RECHECK
     (`--limit 1.44 --zone 30 9 30 16`, exit 4) and a failed check (`--fault knock`, exit 1). The exit code is still
     true of the panel, so nothing passes wrongly.

### What I tried
I kept to what the review above didn't list.
- **The output that isn't proved.** 4,000 random surveys, with every fault and checks from every row to only at the
  end, against a separate model. It covered the calibration log and the rows that it names, recalibrating and stopping,
  both rulers, the legend's figures, the "Capture memory" count, and whether `--explain`'s intervals give the map's
  reading. All agreed, and `--explain` and `--truth` changed nothing above them.
- **Drift that a check lets through.** 2,000 surveys of 50,000 spots, most on 4 to 5 mm skins, where drift costs most.
  The worst trusted reading was 0.033 mm out.
- **Poor contact,** through a scratch caller. All of 40 million spots that were 0 to 50% wet were unmeasured. Of 40
  million at 51 to 87%, the worst reading was 0.030 mm out. A few smooth spots at 51 to 55% (1 in 7,000) got a true
  thickness, a little below the 56% in NOTES.md.
- **The paint's ring in deep pitting.** 120 million spots where the paint's round trip is near the metal's, or half of
  it. The worst was 0.036 mm out, and none was halved or doubled.
- **The other options:** range ends, odd spellings, missing values and bytes that aren't text. Nothing panicked.
- **The largest panel, with nearly all of it in one area,** and with a check after every row: at most 4 s and 74 MB.

### For the owner to decide
The two points above are still open. I'd add no other, but the gap in NOTES.md that the last review couldn't reach is
real: `--panel 67557 --nominal 5 --explain 30 13` says that 3.82 mm of metal "may be under 0.5 mm". It came up on 3 of
100,000 such panels, and the spot is rightly doubtful, so it passes nothing.
