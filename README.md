# skingauge

skingauge teaches hangar trainees when an ultrasonic thickness gauge can be believed. It calibrates a
simulated probe on two steps of known thickness, scans a made-up corroded aircraft panel, and prints a
map of the metal that's left. It measures each spot by the time between repeated echoes from the back
of the skin, which leaves out the paint.

## Running a survey

Build the command with `stet build -o skingauge`. `./skingauge` then surveys the first panel, and
`./skingauge --help` lists the options. An option that takes a value can only be given once, apart from
`--explain`. The command reads and writes no files, and the largest panel, of 1,000 by 1,000 spots,
takes 3 to 4 seconds.

The gauge checks its calibration every few rows. In this survey the probe is knocked at row 11, so the
next check fails, and every row since the last good check is suspect.

    $ ./skingauge --panel 5 --rows 12 --fault knock --fault-row 11
    Panel 5: 32 x 12 spots, 1.60 mm skin under 0.12 mm of paint

          1       5         10        15        20        25        30
       1  · · · · · · · · · · · · · · · · · · · · · · · · · · · · · · · ·
       2  · · x · · · · · · · · · · · · · · · x x · · · · · · · · · x · ·
       3  · · · · · · · · · · · · · · · · · · x x · · · · · · · · · · · ·
       4  · · · · · · · · · · · · · · · · · · · · · · · · · · · · · · · ·
       5  · · x · · · · · · · · · · · · · · · · · · · · · · · · · · x · ·
       6  · · · · · · · · · · · · · · · · · · · · · · · · · · · · · · · ·
       7  ░░▒▒▒▒▒▒░░· · · · · · · · · · · · · · · · · ░░▒▒░░· · · · · · ·
       8  ▓▓██x ██▓▓▒▒· · · · · · · · · · · · · · · ▒▒▓▓██▓▓▒▒· · · x · ·
       9  █!?!?!?!█!▓!░!·!·!·!·!·!·!·!·!·!·!·!·!·!·!▓!█!█!█!▓!░!·!·!·!·!·!  suspect
      10  █!?!?!?!█!▓!░!·!·!·!·!·!·!·!·!·!·!·!·!·!·!▒!▓!█!▓!▒!·!·!·!·!·!·!  suspect
      11  █!█!x █!█!▒!·!·!·!·!·!·!·!·!·!·!·!·!·!·!·!·!·!░!·!·!·!·!·!x ·!·!  suspect
      12  ▓!█!█!▓!▒!░!·!·!·!·!·!·!·!·!·!·!·!·!·!·!·!·!·!·!·!·!·!·!·!·!·!·!  suspect

      ·   from 1.52 mm  sound
      ░░  from 1.44 mm  5-10% lost
      ▒▒  from 1.28 mm  10-20% lost
      ▓▓  from 1.12 mm  20-30% lost
      ██  thinner       over 30% lost
      ??  doubtful      the echoes fade, disagree or are too close to time
      x   unmeasured    poor contact, or no echo from the back
       !  suspect       a calibration check failed after this was read

    Calibration: the 1.00 and 5.00 mm steps must read within 0.02 mm
      calibrated      6,279 m/s, zero 2.0 ns
      opening check   1.000  4.999  good
      after row 4     1.000  5.000  good
      after row 8     1.000  4.999  good
      after row 12    1.030  5.150  FAILED: rows 9-12 are suspect

    Spots: 246 trusted, 0 doubtful, 12 unmeasured, 126 suspect
    Thinnest trusted reading: 0.97 mm, at column 2, row 8
    Any spot that isn't trusted may be thinner.
    Capture memory: 60,640 samples moved, 7.5% of reading it whole

To see the echoes behind a reading, give `--explain` the spot's column and row. The explanation comes
after the summary, so `tail` picks it out here.

    $ ./skingauge --explain 20 8 | tail -n 8
    Column 20, row 8: 1.60 mm
      gain            5.8 dB at echo 1, and 3.2 dB more at echo 2
      echo 1          ▄▄▄▄▄▄▄▄▄▄▄▄▄▄▅▅▆▅▄▃▂▁▂▄▅▆▅▅▄▄▄▄▄▄▄▄▄▄▄▄
      echo 2          ▄▄▄▄▄▄▄▄▄▄▄▄▄▄▅▅▆▅▄▃▂▂▂▄▅▆▅▅▄▄▄▄▄▄▄▄▄▄▄▄  99% like echo 1
      echo 3          ▄▄▄▄▄▄▄▄▄▄▄▄▄▄▄▅▆▅▄▃▂▂▂▄▅▆▅▅▄▄▄▄▄▄▄▄▄▄▄▄  99% like echo 2
      echo 4          ▄▄▄▄▄▄▄▄▄▄▄▄▄▄▄▅▅▅▄▃▂▂▂▄▅▅▅▅▄▄▄▄▄▄▄▄▄▄▄▄  99% like echo 3
      intervals       505.2 ns, 505.4 ns, 505.2 ns
      echo 1 alone    would read 1.92 mm, counting any paint as metal

## Judging against a repair limit

`--limit MM` gives the least thickness that's allowed. To judge only part of the panel, add
`--zone LEFT TOP RIGHT BOTTOM`. This command judges the right side of the knocked survey.

    $ ./skingauge --panel 5 --rows 12 --fault knock --fault-row 11 --limit 1.44 --zone 20 1 32 12 | tail -n 9
    Limit: 1.440 mm in columns 20-32, rows 1-12, allowing 0.05 mm for error
      1. REPAIR columns 22-26, rows 7-8: 5 thin, 3 borderline
         thinnest 1.08 mm, 33% lost, at column 24, row 8; may be larger and thinner
      2. RECHECK column 20, rows 2-3: 2 unmeasured
      3. RECHECK column 30, row 2: 1 unmeasured
      4. RECHECK column 30, row 5: 1 unmeasured
      5. RECHECK column 30, row 8: 1 unmeasured
      RESCAN rows 9-12
    Verdict: REPAIR

A trusted reading is *thin* if it's more than the allowance for error under the limit, *clear* if it's at
least that much over, and otherwise *borderline*. Spots that aren't clear are listed as areas to repair or
recheck, or as rows to rescan. The verdict is REPAIR if any spot in the zone is thin, PASS if all are
clear, and otherwise RECHECK.

The allowance is 0.05 mm, unless you give your manual's figure with `--allow MM`, up to 0.5. A trusted
reading can be 0.05 mm out, so the gauge sets a smaller allowance aside if it would decide a spot that
0.05 mm leaves borderline.

    $ ./skingauge --limit 1.44 --allow 0.025 | grep -A 1 '^Limit'
    Limit: 1.440 mm in columns 1-32, rows 1-16, allowing 0.05 mm for error
      0.025 mm would add 7 thin, 5 clear, but isn't used: a reading can be 0.05 mm out

## Things to try

| Command | What it shows |
|-|-|
| `./skingauge --numbers --columns 14` | The map gives each thickness in millimetres. |
| `./skingauge --panel 5 --explain 13 8` | A pitted spot is doubtful, since its echo intervals disagree. |
| `./skingauge --nominal 0.8 --truth` | The real panel shows that doubtful spots are often the thinnest. |
| `./skingauge --fault drift --fault-row 1` | A drift passes one check and fails the next. |
| `./skingauge --fault cable` | A broken cable stops the survey. |
| `./skingauge --limit 1.44 --zone 16 1 28 16` | A sound zone passes. |

## Exit codes

| Code | Meaning |
|-|-|
| 0 | The verdict is PASS, or there was no limit. |
| 1 | A check or a calibration failed, whatever the verdict. |
| 2 | An option was wrong, and standard error says which. |
| 3 | The verdict is REPAIR. |
| 4 | The verdict is RECHECK. |
| 101 | The report couldn't all be written, whatever the survey found. Standard error says so. |
| 141 | A reader such as `head` stopped before the whole report was in its pipe. There's no message. |

## What's proved

`stet prove` shows that these hold whatever the probe answers. It doesn't rule out a panic, since some
indexes and sums are checked as the program runs.

- A spot gets a thickness exactly when two of its echo intervals agree within 3 ns.
- A spot is unmeasured exactly when its echoes show one of the signs of poor contact in NOTES.md.
- A row is trusted exactly when the checks just before and after it read both steps within 0.02 mm.
- The map shows each reading in its place, and never shows an unmeasured or suspect spot as sound. The
  summary's counts and its thinnest reading agree with the map.
- Each time the probe is put down, at most 160 of the capture memory's 2,048 samples are moved.
- The gauge reaches its verdict by the rules above, and puts each spot in the zone that isn't clear in
  exactly one area or row to rescan.
- Provided that trusted readings are within 0.05 mm of the truth, metal in the zone that's under the limit
  never passes, and every REPAIR has metal that's really under it, whatever the allowance.
- Exit codes 0, 1, 3 and 4 follow the table. A survey only ends with one if the system says that the
  report was written, or that its reader has gone.

## What's only tested

`stet test --scripts` tries the rest on examples and generated cases. Its comparisons with the true
panel are only as good as the simulator's physics.

- The readings are true. Smooth metal from 0.52 to 6.2 mm reads within 0.01 mm under up to 0.34 mm of
  paint, thin metal never reads double, and a trusted reading is within 0.05 mm under any of the faults.
- A probe that's no more than half wet leaves its spot unmeasured, and a doubt that blames the metal
  gives a cause that's really there.
- The gain, the correlation and the simulator work, and an implausible calibration is refused.
- Each option has its effect, and a wrong one is refused. A limit changes nothing in the survey.
- The rest of the output is right. That includes all that's printed about a limit, the calibration log,
  the echoes of `--explain`, and `--truth`.
- A full disk is noticed, and a reader that stops early gets no message.

## The code

NOTES.md has the finer rules. src/probe.stet is the probe's datasheet and port, and src/sim/ is all that
lies behind it. `main` reads the `options`, runs a `survey`, prints the `output` and picks an `ending`.
Echoes go from `driver` and `correlate`, through `agreement`, `calibration` and `reading`, into the
`logbook`. `limit`, `groups` and `judgement` hold the readings against a repair limit. `map`, `report`,
`findings`, `explain` and `truth` each word a part of the output. The tests share the logbooks in
src/sketch.tests and the benches in src/rig.tests.
