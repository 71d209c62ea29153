# skingauge

An ultrasonic skin thickness gauge for hangar trainees, who need to learn when one can be believed.
It calibrates a simulated probe on two known steps, and scans a made-up corroded panel. At each spot
it sets the probe's listening windows, raises the gain with depth, and times up to four echoes from
the back surface by correlation. Their spacing gives the metal's thickness without the paint.

Build it with `stet build -o skingauge`. It reads and writes no files.

    $ ./skingauge --panel 5 --rows 12 --fault knock --fault-row 11
    Panel 5: 32 x 12 spots, 1.60 mm skin under 0.12 mm of paint

          1       5         10        15        20        25        30
       1  · · · · · · · · · · · · · · · · · · · · · · · · · · · · · · · ·
       2  · · x · · · · · · · · · · · · · · · x x · · · · · · · · · x · ·
       3  · · · · · · · · · · · · · · · · · · x x · · · · · · · · · · · ·
       4  · · · · · · · · · · · · · · · · · · · · · · · · · · · · · · · ·
       5  · · x · · · · · · · · · · · · · · · · · · · · · · · · · · x · ·
       6  · · · · · · · · · · · · · · · · · · · · · · · · · · · · · · · ·
       7  ░░▒▒▒▒▒▒░░· · · · · · · · · · · · · · · · · ░░▒▒░░· · · · · · ·
       8  ▓▓██x ██▓▓▒▒· · · · · · · · · · · · · · · ▒▒▓▓██▓▓▒▒· · · x · ·
       9  █!?!?!?!█!▓!░!·!·!·!·!·!·!·!·!·!·!·!·!·!·!▓!█!█!█!▓!░!·!·!·!·!·!  suspect
      10  █!?!?!?!█!▓!░!·!·!·!·!·!·!·!·!·!·!·!·!·!·!▒!▓!█!▓!▒!·!·!·!·!·!·!  suspect
      11  █!█!x █!█!▒!·!·!·!·!·!·!·!·!·!·!·!·!·!·!·!·!·!░!·!·!·!·!·!x ·!·!  suspect
      12  ▓!█!█!▓!▒!░!·!·!·!·!·!·!·!·!·!·!·!·!·!·!·!·!·!·!·!·!·!·!·!·!·!·!  suspect

      ·   from 1.52 mm  sound
      ░░  from 1.44 mm  5-10% lost
      ▒▒  from 1.28 mm  10-20% lost
      ▓▓  from 1.12 mm  20-30% lost
      ██  thinner       over 30% lost
      ??  doubtful      the echoes fade, disagree or are too close to time
      x   unmeasured    poor contact, or no echo from the back
       !  suspect       a calibration check failed after this was read

    Calibration: the 1.00 and 5.00 mm steps must read within 0.02 mm
      calibrated      6,279 m/s, zero 2.0 ns
      opening check   1.000  4.999  good
      after row 4     1.000  5.000  good
      after row 8     1.000  4.999  good
      after row 12    1.030  5.150  FAILED: rows 9-12 are suspect

    Spots: 246 trusted, 0 doubtful, 12 unmeasured, 126 suspect
    Thinnest trusted reading: 0.97 mm, at column 2, row 8
    Any spot that isn't trusted may be thinner.
    Capture memory: 60,640 samples moved, 7.5% of reading it whole

It exits with 0 if every check was good, 1 if a check or a calibration failed, and 2 for a wrong
option. `--help` lists the options. The largest panel, of 1,000 by 1,000 spots, takes about 2 seconds.

## Things to try

| Run | To see |
|-|-|
| `./skingauge --numbers --columns 14` | Each thickness in millimetres |
| `./skingauge --explain 20 8` | The echoes behind one reading, and what the paint would have added |
| `./skingauge --panel 5 --explain 13 8` | A pitted spot, whose intervals disagree |
| `./skingauge --nominal 0.8 --truth` | That the doubtful spots are often the thinnest ones |
| `./skingauge --fault drift --fault-row 1` | A drift that passes one check and fails the next |
| `./skingauge --fault knock --check-every 16 --truth` | What it costs to check only at the end |
| `./skingauge --fault cable` | A survey that has to stop |

    Column 20, row 8: 1.60 mm
      gain            5.8 dB at echo 1, and 3.2 dB more at echo 2
      echo 1          ▄▄▄▄▄▄▄▄▄▄▄▄▄▄▅▅▆▅▄▃▂▁▂▄▅▆▅▅▄▄▄▄▄▄▄▄▄▄▄▄
      echo 2          ▄▄▄▄▄▄▄▄▄▄▄▄▄▄▅▅▆▅▄▃▂▂▂▄▅▆▅▅▄▄▄▄▄▄▄▄▄▄▄▄  99% like echo 1
      echo 3          ▄▄▄▄▄▄▄▄▄▄▄▄▄▄▄▅▆▅▄▃▂▂▂▄▅▆▅▅▄▄▄▄▄▄▄▄▄▄▄▄  99% like echo 2
      echo 4          ▄▄▄▄▄▄▄▄▄▄▄▄▄▄▄▅▅▅▄▃▂▂▂▄▅▅▅▅▄▄▄▄▄▄▄▄▄▄▄▄  99% like echo 3
      intervals       505.2 ns, 505.4 ns, 505.2 ns
      echo 1 alone    would read 1.92 mm, counting any paint as metal

## What's proved

- A spot gets a thickness exactly when two of its echo intervals agree within 3 ns, and the interval
  that's used is within 1.5 ns of two that were measured. Measuring them is only tested.
- A spot where the driver found poor contact is unmeasured. On the shaded map it's always an `x`, and
  the mark for sound metal is only given to a thickness of at least 95% of nominal that isn't suspect.
  Finding poor contact is only tested.
- A check is good only if both steps read within 0.02 mm. In the logbook, a row is trusted exactly when
  the checks just before and after it were good, so a failed check marks every row since the last good
  one. That the survey logs its checks, and that the map uses the logbook's answer, is only tested.
- A calibration reads its own two steps exactly, and never reads a shorter interval as thicker.
- At most four windows are moved from the capture memory for a spot. Each has 40 of its 2,048 samples.

## What's only tested

These compare the gauge with the simulated panel, so they're only as good as its physics.

- Smooth metal from 0.52 to 6.2 mm reads within 0.01 mm, under up to 0.34 mm of paint.
- Pitted, very thin or badly coupled metal gets a nearly right thickness or none, and never a double one.
- A probe that's no more than half wet leaves its spot unmeasured.
- With any of the faults, a trusted thickness is within 0.05 mm of the truth.
- The gain ramp, the correlation, the `--numbers` map and the wording of the report.

## The code

src/probe.stet is the probe's datasheet and port, and src/sim/ is all that lies behind it. The gauge
goes from `driver` and `correlate`, through `agreement`, `calibration` and `reading`, to `logbook` and
`survey`. `map`, `report`, `explain` and `truth` print what it found.
