# skingauge

An ultrasonic skin thickness gauge for hangar trainees, who need to learn when one can be believed.
It calibrates a simulated probe on two known steps, and scans a made-up corroded panel. At each spot
it sets the probe's listening windows, raises the gain with depth, and times up to four echoes from
the back surface by correlation. Their spacing gives the metal's thickness without the paint.

Build it with `stet build -o skingauge`. It reads and writes no files.

    $ ./skingauge --panel 5 --rows 12 --fault knock --fault-row 11
    Panel 5: 32 x 12 spots, 1.60 mm skin under 0.12 mm of paint

          1       5         10        15        20        25        30
       1  · · · · · · · · · · · · · · · · · · · · · · · · · · · · · · · ·
       2  · · x · · · · · · · · · · · · · · · x x · · · · · · · · · x · ·
       3  · · · · · · · · · · · · · · · · · · x x · · · · · · · · · · · ·
       4  · · · · · · · · · · · · · · · · · · · · · · · · · · · · · · · ·
       5  · · x · · · · · · · · · · · · · · · · · · · · · · · · · · x · ·
       6  · · · · · · · · · · · · · · · · · · · · · · · · · · · · · · · ·
       7  ░░▒▒▒▒▒▒░░· · · · · · · · · · · · · · · · · ░░▒▒░░· · · · · · ·
       8  ▓▓██x ██▓▓▒▒· · · · · · · · · · · · · · · ▒▒▓▓██▓▓▒▒· · · x · ·
       9  █!?!?!?!█!▓!░!·!·!·!·!·!·!·!·!·!·!·!·!·!·!▓!█!█!█!▓!░!·!·!·!·!·!  suspect
      10  █!?!?!?!█!▓!░!·!·!·!·!·!·!·!·!·!·!·!·!·!·!▒!▓!█!▓!▒!·!·!·!·!·!·!  suspect
      11  █!█!x █!█!▒!·!·!·!·!·!·!·!·!·!·!·!·!·!·!·!·!·!░!·!·!·!·!·!x ·!·!  suspect
      12  ▓!█!█!▓!▒!░!·!·!·!·!·!·!·!·!·!·!·!·!·!·!·!·!·!·!·!·!·!·!·!·!·!·!  suspect

      ·   from 1.52 mm  sound
      ░░  from 1.44 mm  5-10% lost
      ▒▒  from 1.28 mm  10-20% lost
      ▓▓  from 1.12 mm  20-30% lost
      ██  thinner       over 30% lost
      ??  doubtful      the echoes fade, disagree or are too close to time
      x   unmeasured    poor contact, or no echo from the back
       !  suspect       a calibration check failed after this was read

    Calibration: the 1.00 and 5.00 mm steps must read within 0.02 mm
      calibrated      6,279 m/s, zero 2.0 ns
      opening check   1.000  4.999  good
      after row 4     1.000  5.000  good
      after row 8     1.000  4.999  good
      after row 12    1.030  5.150  FAILED: rows 9-12 are suspect

    Spots: 246 trusted, 0 doubtful, 12 unmeasured, 126 suspect
    Thinnest trusted reading: 0.97 mm, at column 2, row 8
    Any spot that isn't trusted may be thinner.
    Capture memory: 60,640 samples moved, 7.5% of reading it whole

It exits with 1 if a check or a calibration failed, and 2 for a wrong option. Otherwise it exits with 0,
unless a limit gives a verdict of REPAIR (3) or RECHECK (4). But if any of the report can't be written, as
on a full disk, it says so on standard error and exits with 101, whatever the survey found. A reader that
stops early, such as `head -1`, gets no message. If the report wasn't all in its pipe by then, the code
is 141.

`--help` lists the options. One that takes a value is refused if it's given twice, even with the same
value, apart from `--explain`. The largest panel, of 1,000 by 1,000 spots, takes about 3 seconds, and a
limit adds up to about 10%.

## Judging against a repair limit

`--limit MM` gives the least thickness allowed, and `--zone LEFT TOP RIGHT BOTTOM` judges only those
columns and rows. A run judges one zone, so run it again for another.

A reading is thin if it's more than the allowance for error under the limit, clear if it's at least that
much over, and otherwise borderline. Spots that aren't clear are listed after the summary, as areas to
repair or recheck, or as rows to rescan. NOTES.md has the exact rules. The survey above,
with `--limit 1.44 --zone 20 1 32 12`, ends:

    Limit: 1.440 mm in columns 20-32, rows 1-12, allowing 0.05 mm for error
      1. REPAIR columns 22-26, rows 7-8: 5 thin, 3 borderline
         thinnest 1.08 mm, 33% lost, at column 24, row 8; may be larger and thinner
      2. RECHECK column 20, rows 2-3: 2 unmeasured
      3. RECHECK column 30, row 2: 1 unmeasured
      4. RECHECK column 30, row 5: 1 unmeasured
      5. RECHECK column 30, row 8: 1 unmeasured
      RESCAN rows 9-12
    Verdict: REPAIR

The allowance is 0.05 mm, unless `--allow MM` gives your manual's figure. That has up to three decimals,
is above 0 and at most 0.5, and needs `--limit`. A trusted reading can be 0.05 mm out, so a smaller
allowance could pass thin metal or condemn sound metal. If it would make a spot thin or clear that's
borderline at 0.05 mm, the report keeps to 0.05 mm, and says what your figure would have changed:

    Limit: 1.440 mm in columns 1-32, rows 1-16, allowing 0.05 mm for error
      0.025 mm would add 7 thin, 5 clear, but isn't used: a reading can be 0.05 mm out

## Things to try

| Run | To see |
|-|-|
| `./skingauge --numbers --columns 14` | Each thickness in millimetres |
| `./skingauge --explain 20 8` | The echoes behind one reading, and what the paint would have added |
| `./skingauge --panel 5 --explain 13 8` | A pitted spot, whose intervals disagree |
| `./skingauge --nominal 0.8 --truth` | That the doubtful spots are often the thinnest ones |
| `./skingauge --fault drift --fault-row 1` | A drift that passes one check and fails the next |
| `./skingauge --fault knock --check-every 16 --truth` | What it costs to check only at the end |
| `./skingauge --fault cable` | A survey that has to stop |
| `./skingauge --limit 1.44 --explain 9 5 --truth` | A spot's area, and what became of the metal that's really under the limit |
| `./skingauge --limit 1.44 --zone 16 1 28 16` | A zone that passes |
| `./skingauge --limit 1.3 --allow 0.2 --zone 4 1 28 16` | A wide allowance, which turns a REPAIR area into a RECHECK |

    Column 20, row 8: 1.60 mm
      gain            5.8 dB at echo 1, and 3.2 dB more at echo 2
      echo 1          ▄▄▄▄▄▄▄▄▄▄▄▄▄▄▅▅▆▅▄▃▂▁▂▄▅▆▅▅▄▄▄▄▄▄▄▄▄▄▄▄
      echo 2          ▄▄▄▄▄▄▄▄▄▄▄▄▄▄▅▅▆▅▄▃▂▂▂▄▅▆▅▅▄▄▄▄▄▄▄▄▄▄▄▄  99% like echo 1
      echo 3          ▄▄▄▄▄▄▄▄▄▄▄▄▄▄▄▅▆▅▄▃▂▂▂▄▅▆▅▅▄▄▄▄▄▄▄▄▄▄▄▄  99% like echo 2
      echo 4          ▄▄▄▄▄▄▄▄▄▄▄▄▄▄▄▅▅▅▄▃▂▂▂▄▅▅▅▅▄▄▄▄▄▄▄▄▄▄▄▄  99% like echo 3
      intervals       505.2 ns, 505.4 ns, 505.2 ns
      echo 1 alone    would read 1.92 mm, counting any paint as metal

Where the echoes are too close to time, the metal may be under 0.5 mm or deeply pitted, and the gauge
can't tell which. `--explain 10 5` gives that doubt for 0.40 mm of metal, and
`--panel 67557 --nominal 5 --explain 30 13` gives it for 3.82 mm.

## What's proved

The proofs start from what the probe answers, and don't say that its answers are true of the metal.
They reach as far as the printed text for the maps, the summary's counts and its thinnest reading. For a
repair limit they cover the judgement and the exit code, but not the printed report.

**Two intervals agree**
- A spot gets a thickness exactly when two of its echo intervals agree within 3 ns, and the interval
  that's used is within 1.5 ns of two that were measured.
- Each interval runs from the echo in one window to the echo in the next, so none is counted twice or
  timed from the surface. Each is within 42.5 ns of the time from the surface's echo to the echo that's
  taken as the first from the back. That the gauge picks the true echoes and follows all that it can is
  only tested. So it's only tested that thin metal never reads double.
- A calibration comes from the block's two steps. It reads them exactly, reads any other interval on
  the straight line through them, and never reads a shorter interval as thicker.

**Poor contact**
- A spot is unmeasured exactly when its echoes, heard with no gain, show one of the signs of poor
  contact that NOTES.md lists. That a badly coupled probe gives such echoes is only tested.
- If the contact is plainly good, and an echo comes too soon to time, the spot is doubtful.
- On both maps an unmeasured spot is always an `x`. The mark for sound metal is only given to a
  reading of at least 95% of nominal that isn't suspect.

**Calibration checks**
- A check is good only if both steps read within 0.02 mm. Every check is logged, in its true order
  among the rows. Checks come after the set number of rows, and after the last row that was read.
- Each reading comes from its own spot's echoes, by the calibration that was checked just before its
  row and just after it.
- No row is read unless the latest check was good. The survey only stops early before its first check,
  or after a failed one. Which calibrations are refused is only tested.
- A row is trusted exactly when the checks just before and after it were good, so a failed check marks
  every row since the last good one.

**What's printed**
- Both maps show each reading in its place, and flag just the suspect rows.
  The `--numbers` map gives a figure only for a thickness, to the nearest 0.01 mm.
- The summary's counts match the map, and its thinnest reading is the thinnest trusted one.
- `--explain` gives the same reading as the map, and says if its row is suspect. It's given that spot's
  own echoes to draw.
- Valid options get one survey, and its report is printed. That each option reaches the survey, the map
  and the limit is only tested, apart from `--allow` and its default. So is refusing an option that's
  given twice.
- The exit code is then 101 unless the system says that the whole report was written, or that its reader
  has gone. For a written report it's 1 if a check failed or the survey stopped, and otherwise that of the
  verdict, or 0 with no limit. That the system notices a full disk or a file cut short is only tested.
  So are the message, and what a reader that stops early gets.

**The repair limit**
- If trusted readings are within 0.05 mm of the truth, metal in the zone that's under the limit never
  passes, and each REPAIR has a trusted reading of metal that's really under it, whatever the allowance.
  That they are within 0.05 mm is only tested.
- A trusted reading is thin, borderline or clear by your allowance, or by 0.05 mm if yours is smaller.
  Widening the allowance never makes a spot clear or thin that wasn't.
- Your allowance is set aside exactly when it's under 0.05 mm and would make a spot in the zone thin or
  clear that's borderline at 0.05 mm.
- The verdict is REPAIR exactly when a spot in the zone is thin, and PASS exactly when all are clear.
- Each spot in the zone that isn't clear is in exactly one area or row to rescan, and no clear spot is.
  The rows to rescan are just the zone's suspect and unscanned ones, in unbroken runs from the top.
- An area is in one piece, inside the zone, and has every spot that should join it. Its columns and rows,
  which of its spots are thin, borderline, doubtful or unmeasured, and its thinnest reading are right. The
  areas are in the order that NOTES.md gives.
- The judgement is of the survey that was run. Printing it is only tested: that every area and row to
  rescan is listed, the words PASS, REPAIR and RECHECK, the allowance that's named and any line about
  setting yours aside, the figures, the "may be" endings and the `limit` line of `--explain`.

**The capture memory**
- Windows are moved only while the probe is on a spot or a step: at most four each time, and none unless
  its echoes are timed. Each has 40 of the memory's 2,048 samples.
- The probe is put down once for each spot, and at most twice for each check and each calibration. There
  are at most two checks for each row, and the opening one.

## What's only tested

These compare the gauge with the simulated panel, so they're only as good as its physics.

- Smooth metal from 0.52 to 6.2 mm reads within 0.01 mm, under up to 0.34 mm of paint.
- Pitted, very thin or badly coupled metal gets a nearly right thickness or none, and never a double one.
- Under a well seated probe, smooth metal of 0.10 to 0.44 mm is doubtful and not unmeasured, except under
  the very thin paint that NOTES.md names, or over 0.25 mm of it.
- Where a fully wet probe's echoes are too close to time, the metal is under 0.52 mm or deeply pitted.
- One false echo, such as noise could give, never leads to a wrong thickness.
- A probe that's no more than half wet leaves its spot unmeasured.
- With any of the faults, a trusted thickness is within 0.05 mm of the truth.
- With any of the faults and any allowance, a spot never passes a limit just above its real metal, and is
  never for repair at a limit equal to it.
- A limit, a zone and an allowance change nothing in the map, the calibration log, the summary or the
  samples moved. `--allow 0.05` prints the same as no `--allow`.

So are the gain ramp, the correlation and the simulator, and the rest of the output: the title, the
calibration log with the rows that it names, the ruler, the legend, the "Capture memory" line,
`--explain`'s workings and `--truth`.

## What's checked as it runs

The proofs don't rule out a panic. Indexes, sums and ranges, such as that a window lies inside the
capture memory, are checked as the program runs wherever the compiler couldn't prove them.

## The code

src/probe.stet is the probe's datasheet and port, and src/sim/ is all that lies behind it. The gauge
goes from `driver` and `correlate`, through `agreement`, `calibration` and `reading`, to `logbook` and
`survey`. `limit`, `groups` and `judgement` hold its readings against a repair limit. `map`, `report`,
`findings`, `explain` and `truth` print what it found.
