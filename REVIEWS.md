# Reviews

## 2027-01-09, at 5cc00a8: no bug found

### What I tried
- **Readings against the true panel.** 700 surveys of 50,000 or 300,000 spots, across the range of skins and
  paint, a third of them with drift. The worst trusted reading was 0.033 mm out, and no healthy gauge failed a check.
- **Single spots.** 330 million, through a scratch caller: 0.1 to 5 mm of metal, up to 0.3 mm of paint, any pitting
  that a panel can have, and a probe 50 to 100% wet. Most were thin. The worst was 0.032 mm out, and none was doubled.
- **The limit's report.** 5,000 random command lines, with faults, zones, allowances and one-spot-wide panels,
  against a separate model that reads the `--numbers` map. Areas, counts, endings, rescans, verdicts, exit codes,
  `--explain` and `--truth` all agreed. The limit changed nothing above its report. No metal under the limit was
  clear, and none over it was thin.
- **Options.** The ends of each range for `--allow` and `--limit`, odd spellings of a number, missing and repeated
  values, and every example in README.md.
- **The largest panel.** About 4 s with or without a limit, and 6 s with 1,000 `--explain`s.
- **A gap in NOTES.md,** that `--explain` may call thick metal too thin to time. It didn't come up in 100,000
  doubtful spots.

### For the owner to decide
1. **An allowance under 0.05 mm never decides a spot,** though the ticket says that it takes the place of 0.05 mm.
   This is the open question in NOTES.md. `--limit 1.555 --allow 0.025 --zone 18 1 28 16` would PASS by the ticket,
   and no metal there is under the limit, but it gives RECHECK. The report says why. It errs on the safe side, but
   a trainee whose manual allows 0.001 inch can't get the manual's verdict.
2. **A second `--zone` silently replaces the first,** though `--explain` can be repeated. `--limit 1.44 --zone 6 1 15 7`
   gives REPAIR, and adding `--zone 16 1 28 16` gives PASS and exits with 0. The report does name the one zone that
   it judged, and it's usual for the last value of an option to win. Refusing a second zone would be safer.
