Panel 9: 32 x 16 spots, 1.60 mm skin under 0.12 mm of paint

      1       5         10        15        20        25        30
   1  · · · · · · · · · · · · · · · · · · · · · · · · · · · · · · · ·
   2  · · x · · · · · · · · · · · · · · · · · · · · · · · · · · x · ·
   3  · · · · · · · · · · · · · · · · · · · · · · · · · · · · · · · ·
   4  · · · · · · · · · · · · · · · · · · · · · · · · · · · · · · · ·
   5  · · x · · · · · · · · · · · · · · · · · · · · · · · · · · x · ·
   6  · · · · · · · · · · · · · · · · · · · · · · · · · · · · · · · ·
   7  · · · · · · · · · · · · · · · · · · ░░▒▒x x x x x · · · · · · ·
   8  · · x · · · · · · · · · · · · · ░░▒▒▒▒▓▓▓▓x x x x ░░· · · x · ·
   9  · · · · · · · · · · · · · · · · ░░▒▒▓▓▓▓▓▓▓▓▓▓▓▓▒▒░░· · · · · ·
  10  · · · · · · · · · · · · · · · · · ░░▒▒▒▒▓▓▓▓▒▒▒▒░░· · · · · · ·
  11  · · x · · · · · ░░░░░░░░· · · · · · · · ░░░░· · · · · · · x · ·
  12  · · · · · · ▒▒▒▒▓▓██████▓▓▒▒· · · · · · · · · · · · · · · · · ·
  13  · · · · · ░░▒▒████████████▓▓░░· · · · · · · · · · · · · · · · ·
  14  · · x · · ░░▒▒████████████▓▓░░· · · · · · · · · · · · · · x · ·
  15  · · · · · · · ▒▒▓▓██████▓▓▒▒· · · · · · · · · · · · · · · · · ·
  16  · · · · · · · · · ░░░░░░· · · · · · · · · · · · · · · · · · · ·

  ·   from 1.52 mm  sound
  ░░  from 1.44 mm  5-10% lost
  ▒▒  from 1.28 mm  10-20% lost
  ▓▓  from 1.12 mm  20-30% lost
  ██  thinner       over 30% lost
  ??  doubtful      the echoes fade, disagree or are too close to time
  x   unmeasured    poor contact, or no echo from the back
   !  suspect       a calibration check failed after this was read

Calibration: the 1.00 and 5.00 mm steps must read within 0.02 mm
  calibrated      6,225 m/s, zero 2.0 ns
  opening check   0.999  5.000  good
  after row 4     1.000  5.000  good
  after row 8     1.000  5.000  good
  after row 12    0.999  5.000  good
  after row 16    0.999  4.999  good

Spots: 493 trusted, 0 doubtful, 19 unmeasured, 0 suspect
Thinnest trusted reading: 0.53 mm, at column 11, row 14
Any spot that isn't trusted may be thinner.
Capture memory: 80,800 samples moved, 7.5% of reading it whole

Limit: 1.280 mm in columns 4-29, rows 2-16, allowing 0.05 mm for error
  1. REPAIR columns 8-14, rows 12-15: 23 thin, 1 borderline
     thinnest 0.53 mm, 68% lost, at column 11, row 14
  2. REPAIR columns 19-25, rows 7-10: 6 thin, 7 borderline, 9 unmeasured
     thinnest 1.12 mm, 30% lost, at column 22, row 9; may be thinner
Verdict: REPAIR
