Panel 5: 32 x 12 spots, 1.60 mm skin under 0.12 mm of paint

      1       5         10        15        20        25        30
   1  · · · · · · · · · · · · · · · · · · · · · · · · · · · · · · · ·
   2  · · x · · · · · · · · · · · · · · · x x · · · · · · · · · x · ·
   3  · · · · · · · · · · · · · · · · · · x x · · · · · · · · · · · ·
   4  · · · · · · · · · · · · · · · · · · · · · · · · · · · · · · · ·
   5  · · x · · · · · · · · · · · · · · · · · · · · · · · · · · x · ·
   6  · · · · · · · · · · · · · · · · · · · · · · · · · · · · · · · ·
   7  ░░▒▒▒▒▒▒░░· · · · · · · · · · · · · · · · · ░░▒▒░░· · · · · · ·
   8  ▓▓██x ██▓▓▒▒· · · · · · · · · · · · · · · ▒▒▓▓██▓▓▒▒· · · x · ·
   9  █!?!?!?!█!▓!░!·!·!·!·!·!·!·!·!·!·!·!·!·!·!▓!█!█!█!▓!░!·!·!·!·!·!  suspect
  10  █!?!?!?!█!▓!░!·!·!·!·!·!·!·!·!·!·!·!·!·!·!▒!▓!█!▓!▒!·!·!·!·!·!·!  suspect
  11  █!█!x █!█!▒!·!·!·!·!·!·!·!·!·!·!·!·!·!·!·!·!·!░!·!·!·!·!·!x ·!·!  suspect
  12  ▓!█!█!▓!▒!░!·!·!·!·!·!·!·!·!·!·!·!·!·!·!·!·!·!·!·!·!·!·!·!·!·!·!  suspect

  ·   from 1.52 mm  sound
  ░░  from 1.44 mm  5-10% lost
  ▒▒  from 1.28 mm  10-20% lost
  ▓▓  from 1.12 mm  20-30% lost
  ██  thinner       over 30% lost
  ??  doubtful      the echoes fade, disagree or are too close to time
  x   unmeasured    poor contact, or no echo from the back
   !  suspect       a calibration check failed after this was read

Calibration: the 1.00 and 5.00 mm steps must read within 0.02 mm
  calibrated      6,279 m/s, zero 2.0 ns
  opening check   1.000  4.999  good
  after row 4     1.000  5.000  good
  after row 8     1.000  4.999  good
  after row 12    1.030  5.150  FAILED: rows 9-12 are suspect

Spots: 246 trusted, 0 doubtful, 12 unmeasured, 126 suspect
Thinnest trusted reading: 0.97 mm, at column 2, row 8
Any spot that isn't trusted may be thinner.
Capture memory: 60,640 samples moved, 7.5% of reading it whole

Limit: 1.440 mm in columns 20-32, rows 1-12, allowing 0.05 mm for error
  1. REPAIR columns 22-26, rows 7-8: 5 thin, 3 borderline
     thinnest 1.08 mm, 33% lost, at column 24, row 8; may be larger and thinner
  2. RECHECK column 20, rows 2-3: 2 unmeasured
  3. RECHECK column 30, row 2: 1 unmeasured
  4. RECHECK column 30, row 5: 1 unmeasured
  5. RECHECK column 30, row 8: 1 unmeasured
  RESCAN rows 9-12
Verdict: REPAIR
