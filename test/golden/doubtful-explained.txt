Panel 5: 32 x 16 spots, 1.60 mm skin under 0.12 mm of paint

      1       5         10        15        20        25        30
   1  · · · · · · · · · · · · · · · · · · · · · · · · · · · · · · · ·
   2  · · x · · · · · · · · · · · · · · · · · · · · · · · · · · x · ·
   3  · · · · · · · · · · · · · · · · · · · · · · · · · · · · · · · ·
   4  · · · · · · · · · · · · · · · · · · · · · · · · · · · · · · · ·
   5  · · x · · · · · · · · · · ░░░░· · · · · · · · · · · · · · x x x
   6  · · · · · · · · · · · ░░▒▒▒▒▒▒▒▒· · · · · · · · · · · · · x x x
   7  · · · · · · · · · · · ▒▒▓▓??▓▓▒▒░░· · · · · · · · · ░░▒▒▒▒▒▒░░·
   8  · · x · · · · · · · ▒▒▓▓??????▓▓░░· · · · · · · · ░░▒▒▓▓▓▓x ▒▒░░
   9  · · · · · · · · · ░░▓▓████████▓▓▒▒· · · · · · · · ▒▒▓▓▓▓██▓▓▓▓▒▒
  10  · · · · · · · · · ▒▒▓▓████████▓▓▒▒· · · · · · · ░░▒▒▓▓██████▓▓▒▒
  11  · · x · · · · · ░░▒▒▓▓████████▓▓░░· · · · · · · ░░▒▒▓▓▓▓██x ▓▓▒▒
  12  · · · · · · · · · ▒▒▓▓▓▓████▓▓▒▒░░· · · · · · · · ▒▒▒▒▓▓▓▓▓▓▒▒░░
  13  · · · · · · · · · ░░▒▒▒▒▓▓▓▓▒▒░░· · · · · · · · · ░░▒▒▒▒▒▒▒▒▒▒·
  14  · · x · · · · · · · · ░░░░░░░░· · · · · · · · · · · · ░░░░x · ·
  15  · · · · · · · · · · · · · · · · · · · · · · · · · · · · · · · ·
  16  · · · · · · · · · · · · · · · · · · · · · · · · · · · · · · · ·

  ·   from 1.52 mm  sound
  ░░  from 1.44 mm  5-10% lost
  ▒▒  from 1.28 mm  10-20% lost
  ▓▓  from 1.12 mm  20-30% lost
  ██  thinner       over 30% lost
  ??  doubtful      the echoes fade, disagree or are too close to time
  x   unmeasured    poor contact, or no echo from the back
   !  suspect       a calibration check failed after this was read

Calibration: the 1.00 and 5.00 mm steps must read within 0.02 mm
  calibrated      6,279 m/s, zero 2.0 ns
  opening check   1.000  4.999  good
  after row 4     1.000  5.000  good
  after row 8     1.000  5.000  good
  after row 12    0.999  5.000  good
  after row 16    1.000  5.000  good

Spots: 493 trusted, 4 doubtful, 15 unmeasured, 0 suspect
Thinnest trusted reading: 0.81 mm, at column 14, row 9
Any spot that isn't trusted may be thinner.
Capture memory: 81,360 samples moved, 7.6% of reading it whole

Column 13, row 8: doubtful, as no two echo intervals agree
  gain            13.5 dB at echo 1, and 11.0 dB more at echo 2
  echo 1          ▄▄▄▄▄▄▄▄▄▄▄▄▄▄▅▅▅▄▃▂▂▂▄▅▆▆▅▄▄▄▄▄▄▄▄▄▄▄▄▄
  echo 2          ▄▄▄▄▄▄▄▄▄▄▄▄▅▅▅▅▄▃▂▂▃▄▅▆▅▅▄▄▃▄▄▄▄▄▄▄▄▄▄▄  99% like echo 1
  echo 3          ▄▄▄▄▄▄▄▄▃▃▄▅▆▅▅▄▃▁▂▃▄▅▆▆▄▃▃▄▄▄▄▄▅▃▄▅▄▄▄▄  92% like echo 2
  intervals       324.3 ns, 318.6 ns

Column 14, row 8: doubtful, as the echoes faded before there were two intervals
  gain            17.5 dB at echo 1, and 15.4 dB more at echo 2
  echo 1          ▄▄▄▄▄▄▄▄▄▄▄▄▄▄▅▅▅▅▃▂▂▂▃▅▆▆▅▄▄▃▄▄▄▄▄▄▄▄▄▅
  echo 2          ▄▄▄▄▄▄▄▄▄▄▄▄▄▄▄▅▆▅▄▃▂▁▂▃▅▅▆▅▄▃▄▄▄▄▄▃▄▃▄▄  97% like echo 1
  intervals       304.5 ns
