Panel 1: 32 x 16 spots, 1.60 mm skin under 0.12 mm of paint

      1       5         10        15        20        25        30
   1  · · · · · · ▒▒▓▓▓▓▓▓▓▓▒▒· · · · · · · · · · · · · · · · · · · ·
   2  · · x · · ░░▓▓████████▒▒░░· · · · · · · · · · · · · · · · x · ·
   3  · · · · · ▒▒▓▓████████▓▓▒▒· · · · · · · · · · · · · · · · · · ·
   4  · · · · · ▒▒████████████▓▓░░· · · · · · · · · · · · · · · · · ·
   5  · · x · · ▒▒████????██████▒▒░░· · · · · · · · · · · · · · x x ·
   6  · · · · · ▒▒████████████▓▓▒▒░░· · · · · · · · · · · · · x x x x
   7  · · · · · · ▒▒▓▓▓▓██▓▓▓▓▒▒░░· · · · · · · · · · · · · · x x x x
   8  · · x · · · · · · · · · · · · · · · · · · · · · · · · · x x x x
   9  · · · · · · · · · · · · · · · · · · · · · · · · · · · · · · · ·
  10  · · · · · · · · · · · · · · · · · · · · · · · · · · · · · · · ·
  11  · · x ░░░░· · · · · · · · · · · · · · · · · · · · · · · · x · ·
  12  ░░▒▒▒▒▒▒▒▒▒▒▒▒░░· · · · · · · · · · · · · · · · · · · · · · · ·
  13  ▒▒▓▓▓▓▓▓▓▓▓▓▒▒▒▒░░· · · · · · · · · · · · · · · · · · · · · · ·
  14  ▒▒▓▓x ▓▓▓▓▓▓▒▒▒▒░░· · · · · · · · · · · · · · · · · · · · x · ·
  15  ▒▒▒▒▓▓▓▓▓▓▓▓▒▒▒▒░░· · · · · · · · · · · · · · · · · · · · · · ·
  16  ░░▒▒▒▒▒▒▒▒▒▒░░· · · · · · · · · · · · · · · · · · · · · · · · ·

  ·   from 1.52 mm  sound
  ░░  from 1.44 mm  5-10% lost
  ▒▒  from 1.28 mm  10-20% lost
  ▓▓  from 1.12 mm  20-30% lost
  ██  thinner       over 30% lost
  ??  doubtful      the echoes fade, disagree or are too close to time
  x   unmeasured    poor contact, or no echo from the back
   !  suspect       a calibration check failed after this was read

Calibration: the 1.00 and 5.00 mm steps must read within 0.02 mm
  calibrated      6,358 m/s, zero 1.9 ns
  opening check   0.999  4.999  good
  after row 4     1.000  5.000  good
  after row 8     1.000  5.000  good
  after row 12    1.000  4.999  good
  after row 16    0.999  4.999  good

Spots: 488 trusted, 2 doubtful, 22 unmeasured, 0 suspect
Thinnest trusted reading: 0.52 mm, at column 10, row 4
Any spot that isn't trusted may be thinner.
Capture memory: 80,000 samples moved, 7.5% of reading it whole

Limit: 1.440 mm in columns 6-15, rows 1-7, allowing 0.05 mm for error
  1. REPAIR columns 6-15, rows 1-7: 47 thin, 10 borderline, 2 doubtful
     thinnest 0.52 mm, 68% lost, at column 10, row 4; may be larger and thinner
Verdict: REPAIR

Column 10, row 5: doubtful, as the echoes are too close to time, so the metal may be under 0.5 mm or deeply pitted
  limit           doubtful, in area 1
