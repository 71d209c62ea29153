Panel 67557: 32 x 16 spots, 5.00 mm skin under 0.12 mm of paint

      1       5         10        15        20        25        30
   1  · · · · · · · · · · · · · · · · · · · · · · · · · · · · · · · ·
   2  · · x · · · · · · · · · · · · · · · · · · · · · · · · · · x · ·
   3  · · · · · · · · · · · · · · · · · · · · · · · · · · · · · · · ·
   4  · · · · · · · · · · · · · · · · · · · · · · · · · · · · · · · ·
   5  · · x · · · · · · · · · · · · · ░░░░░░░░· · · · · · · · · x · ·
   6  · · · · · · · · · · · · · · ░░▒▒▒▒??????▒▒░░· · · · · · · · · ·
   7  · · · · · · · · · · · · · · ░░▒▒????????▒▒░░· · · · · · · x x x
   8  · · x · · · · · · · · · · · · ░░░░▒▒▒▒░░░░· · · · · · · · x x x
   9  · · · · · · · · · · · · · · · · · · · · · · · · · · · · · · · ·
  10  · · · · · · · · · · · · · · · · · · · · · · · · · · · · · · · ·
  11  · · x · · · · · · · · · · · · · · · · · · · · · · · · · · x ░░·
  12  · · · · · · · · · · · · · · · · · · · · · · · · · · · ▒▒▒▒▒▒??▒▒
  13  ▒▒▒▒▒▒▒▒░░· · · · · · · · · · · · · · · · · · · · · ░░▒▒??????▒▒
  14  ▓▓▓▓x ▓▓▒▒▒▒· · · · · · · · · · · · · · · · · · · · · ░░▒▒x ??▒▒
  15  ████████▓▓▒▒░░· · · · · · · · · · · · · · · · · · · · · · ░░░░·
  16  ████████▓▓▒▒░░· · · · · · · · · · · · · · · · · · · · · · · · ·

  ·   from 4.75 mm  sound
  ░░  from 4.50 mm  5-10% lost
  ▒▒  from 4.00 mm  10-20% lost
  ▓▓  from 3.50 mm  20-30% lost
  ██  thinner       over 30% lost
  ??  doubtful      the echoes fade, disagree or are too close to time
  x   unmeasured    poor contact, or no echo from the back
   !  suspect       a calibration check failed after this was read

Calibration: the 1.00 and 5.00 mm steps must read within 0.02 mm
  calibrated      6,363 m/s, zero 1.9 ns
  opening check   1.000  5.000  good
  after row 4     1.000  4.999  good
  after row 8     1.000  5.000  good
  after row 12    1.000  4.999  good
  after row 16    1.000  4.999  good

Spots: 485 trusted, 12 doubtful, 15 unmeasured, 0 suspect
Thinnest trusted reading: 3.11 mm, at column 2, row 16
Any spot that isn't trusted may be thinner.
Capture memory: 81,080 samples moved, 7.6% of reading it whole

Column 30, row 13: doubtful, as the echoes are too close to time, so the metal may be under 0.5 mm or deeply pitted
