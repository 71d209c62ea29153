Panel 1: 32 x 6 spots, 1.60 mm skin under 0.12 mm of paint

      1       5         10        15        20        25        30
   1  · · · · ░░▒▒▒▒░░· · · · · · · · · · · · · · · · · · ░░▒▒▒▒▒▒▒▒▒▒
   2  · · x ▒▒▒▒▓▓▓▓▒▒▒▒· · · · · · · · · · · · · · · · ░░▒▒▒▒▓▓x ▓▓▒▒
   3  x x x x x x x x x x x x x x x x x x x x x x x x x x x x x x x x   suspect
   4  x x x x x x x x x x x x x x x x x x x x x x x x x x x x x x x x   suspect
   5  not scanned
   6  not scanned

  ·   from 1.52 mm  sound
  ░░  from 1.44 mm  5-10% lost
  ▒▒  from 1.28 mm  10-20% lost
  ▓▓  from 1.12 mm  20-30% lost
  ██  thinner       over 30% lost
  ??  doubtful      the echoes fade, disagree or are too close to time
  x   unmeasured    poor contact, or no echo from the back
   !  suspect       a calibration check failed after this was read

Calibration: the 1.00 and 5.00 mm steps must read within 0.02 mm
  calibrated      6,358 m/s, zero 1.9 ns
  opening check   0.999  4.999  good
  after row 2     0.999  4.999  good
  after row 4     none   none   FAILED: rows 3-4 are suspect
  STOPPED         a step of the block gave no agreeing echoes

Spots: 62 trusted, 0 doubtful, 66 unmeasured, 0 suspect, 64 not scanned
Thinnest trusted reading: 1.20 mm, at column 6, row 2
Any spot that isn't trusted may be thinner.
Capture memory: 10,880 samples moved, 3.9% of reading it whole

Limit: 1.100 mm in columns 4-32, rows 1-6, allowing 0.05 mm for error
  1. RECHECK column 30, row 2: 1 unmeasured
  RESCAN rows 3-6
Verdict: RECHECK

Column 5, row 6: not scanned
  limit           unchecked

The true panel, which the gauge never sees

      1       5         10        15        20        25        30
   1  · · · · ░░▒▒▒▒░░· · · · · · · · · · · · · · · · · · ░░▒▒▒▒▒▒▒▒▒▒
   2  · · · ▒▒▒▒▓▓▓▓▒▒▒▒· · · · · · · · · · · · · · · · ░░▒▒▒▒▓▓▓▓▓▓▒▒
   3  · · · ▒▒▓▓████▓▓▒▒· · · · · · · · · · · · · · · · ░░▒▒▒▒▓▓▓▓▓▓▒▒
   4  · · ░░▒▒▓▓████▓▓▒▒░░· · · · · · · · · · · · · · · · ░░▒▒▒▒▒▒▒▒▒▒
   5  · · · ▒▒▓▓████▓▓▒▒· · · · · · · · · · · · · · · · · · · · ░░· ·
   6  · · · ░░▒▒▓▓▓▓▒▒░░· · · · · · · · · · · · · · · · · · · · · · ·

The gauge's worst error
  trusted         0.009 mm
  suspect         no readings

Truly under the limit: 4 unchecked
