Panel 1: 32 x 16 spots, 1.60 mm skin under 0.12 mm of paint

      1       5         10        15        20        25        30
   1  · · · · · · ▒▒▓▓▓▓▓▓▓▓▒▒· · · · · · · · · · · · · · · · · · · ·
   2  · · x · · ░░▓▓████████▒▒░░· · · · · · · · · · · · · · · · x · ·
   3  · · · · · ▒▒▓▓████████▓▓▒▒· · · · · · · · · · · · · · · · · · ·
   4  · · · · · ▒▒████████████▓▓░░· · · · · · · · · · · · · · · · · ·
   5  · · x · · ▒▒████????██████▒▒░░· · · · · · · · · · · · · · x x ·
   6  · · · · · ▒▒████████████▓▓▒▒░░· · · · · · · · · · · · · x x x x
   7  · · · · · · ▒▒▓▓▓▓██▓▓▓▓▒▒░░· · · · · · · · · · · · · · x x x x
   8  · · x · · · · · · · · · · · · · · · · · · · · · · · · · x x x x
   9  · · · · · · · · · · · · · · · · · · · · · · · · · · · · · · · ·
  10  · · · · · · · · · · · · · · · · · · · · · · · · · · · · · · · ·
  11  · · x ░░░░· · · · · · · · · · · · · · · · · · · · · · · · x · ·
  12  ░░▒▒▒▒▒▒▒▒▒▒▒▒░░· · · · · · · · · · · · · · · · · · · · · · · ·
  13  ▒▒▓▓▓▓▓▓▓▓▓▓▒▒▒▒░░· · · · · · · · · · · · · · · · · · · · · · ·
  14  ▒▒▓▓x ▓▓▓▓▓▓▒▒▒▒░░· · · · · · · · · · · · · · · · · · · · x · ·
  15  ▒▒▒▒▓▓▓▓▓▓▓▓▒▒▒▒░░· · · · · · · · · · · · · · · · · · · · · · ·
  16  ░░▒▒▒▒▒▒▒▒▒▒░░· · · · · · · · · · · · · · · · · · · · · · · · ·

  ·   from 1.52 mm  sound
  ░░  from 1.44 mm  5-10% lost
  ▒▒  from 1.28 mm  10-20% lost
  ▓▓  from 1.12 mm  20-30% lost
  ██  thinner       over 30% lost
  ??  doubtful      the echoes fade, disagree or are too close to time
  x   unmeasured    poor contact, or no echo from the back
   !  suspect       a calibration check failed after this was read

Calibration: the 1.00 and 5.00 mm steps must read within 0.02 mm
  calibrated      6,358 m/s, zero 1.9 ns
  opening check   0.999  4.999  good
  after row 4     1.000  5.000  good
  after row 8     1.000  5.000  good
  after row 12    1.000  4.999  good
  after row 16    0.999  4.999  good

Spots: 488 trusted, 2 doubtful, 22 unmeasured, 0 suspect
Thinnest trusted reading: 0.52 mm, at column 10, row 4
Any spot that isn't trusted may be thinner.
Capture memory: 80,000 samples moved, 7.5% of reading it whole

Limit: 1.440 mm in columns 1-32, rows 1-16, allowing 0.05 mm for error
  1. REPAIR columns 6-15, rows 1-7: 47 thin, 10 borderline, 2 doubtful
     thinnest 0.52 mm, 68% lost, at column 10, row 4; may be larger and thinner
  2. REPAIR columns 1-9, rows 11-16: 28 thin, 10 borderline, 2 unmeasured
     thinnest 1.13 mm, 30% lost, at column 4, row 14; may be larger and thinner
  3. RECHECK column 3, row 2: 1 unmeasured
  4. RECHECK column 30, row 2: 1 unmeasured
  5. RECHECK column 3, row 5: 1 unmeasured
  6. RECHECK columns 29-32, rows 5-8: 14 unmeasured
  7. RECHECK column 3, row 8: 1 unmeasured
  8. RECHECK column 30, row 11: 1 unmeasured
  9. RECHECK column 30, row 14: 1 unmeasured
Verdict: REPAIR

Column 9, row 5: doubtful, as the echoes are too close to time, so the metal may be under 0.5 mm or deeply pitted
  limit           doubtful, in area 1

The true panel, which the gauge never sees

      1       5         10        15        20        25        30
   1  · · · · · · ▒▒▓▓▓▓▓▓▓▓▒▒· · · · · · · · · · · · · · · · · · · ·
   2  · · · · · ░░▓▓████████▒▒░░· · · · · · · · · · · · · · · · · · ·
   3  · · · · · ▒▒▓▓████████▓▓▒▒· · · · · · · · · · · · · · · · · · ·
   4  · · · · · ▒▒████████████▓▓░░· · · · · · · · · · · · · · · · · ·
   5  · · · · · ▒▒██████████████▒▒░░· · · · · · · · · · · · · · · · ·
   6  · · · · · ▒▒████████████▓▓▒▒░░· · · · · · · · · · · · · · · · ·
   7  · · · · · · ▒▒▓▓▓▓██▓▓▓▓▒▒░░· · · · · · · · · · · · · · · · · ·
   8  · · · · · · · · · · · · · · · · · · · · · · · · · · · · · · · ·
   9  · · · · · · · · · · · · · · · · · · · · · · · · · · · · · · · ·
  10  · · · · · · · · · · · · · · · · · · · · · · · · · · · · · · · ·
  11  · · · ░░░░· · · · · · · · · · · · · · · · · · · · · · · · · · ·
  12  ░░▒▒▒▒▒▒▒▒▒▒▒▒░░· · · · · · · · · · · · · · · · · · · · · · · ·
  13  ▒▒▓▓▓▓▓▓▓▓▓▓▒▒▒▒░░· · · · · · · · · · · · · · · · · · · · · · ·
  14  ▒▒▓▓▓▓▓▓▓▓▓▓▓▓▒▒░░· · · · · · · · · · · · · · · · · · · · · · ·
  15  ▒▒▒▒▓▓▓▓▓▓▓▓▒▒▒▒░░· · · · · · · · · · · · · · · · · · · · · · ·
  16  ░░▒▒▒▒▒▒▒▒▒▒░░· · · · · · · · · · · · · · · · · · · · · · · · ·

The gauge's worst error
  trusted         0.005 mm
  suspect         no readings

Truly under the limit: 75 thin, 10 borderline, 2 doubtful, 1 unmeasured
