Panel 1: 32 x 16 spots, 1.60 mm skin under 0.12 mm of paint

      1       5         10        15        20        25        30
   1  · · · · · · ▒▒▓▓▓▓▓▓▓▓▒▒· · · · · · · · · · · · · · · · · · · ·
   2  · · x · · ░░▓▓████████▒▒░░· · · · · · · · · · · · · · · · x · ·
   3  · · · · · ▒▒▓▓████████▓▓▒▒· · · · · · · · · · · · · · · · · · ·
   4  · · · · · ▒▒████████████▓▓░░· · · · · · · · · · · · · · · · · ·
   5  · · x · · ▒▒████????██████▒▒░░· · · · · · · · · · · · · · x x ·
   6  · · · · · ▒▒████████████▓▓▒▒░░· · · · · · · · · · · · · x x x x
   7  · · · · · · ▒▒▓▓▓▓██▓▓▓▓▒▒░░· · · · · · · · · · · · · · x x x x
   8  · · x · · · · · · · · · · · · · · · · · · · · · · · · · x x x x
   9  · · · · · · · · · · · · · · · · · · · · · · · · · · · · · · · ·
  10  · · · · · · · · · · · · · · · · · · · · · · · · · · · · · · · ·
  11  · · x ░░░░· · · · · · · · · · · · · · · · · · · · · · · · x · ·
  12  ░░▒▒▒▒▒▒▒▒▒▒▒▒░░· · · · · · · · · · · · · · · · · · · · · · · ·
  13  ▒▒▓▓▓▓▓▓▓▓▓▓▒▒▒▒░░· · · · · · · · · · · · · · · · · · · · · · ·
  14  ▒▒▓▓x ▓▓▓▓▓▓▒▒▒▒░░· · · · · · · · · · · · · · · · · · · · x · ·
  15  ▒▒▒▒▓▓▓▓▓▓▓▓▒▒▒▒░░· · · · · · · · · · · · · · · · · · · · · · ·
  16  ░░▒▒▒▒▒▒▒▒▒▒░░· · · · · · · · · · · · · · · · · · · · · · · · ·

  ·   from 1.52 mm  sound
  ░░  from 1.44 mm  5-10% lost
  ▒▒  from 1.28 mm  10-20% lost
  ▓▓  from 1.12 mm  20-30% lost
  ██  thinner       over 30% lost
  ??  doubtful      the echoes fade, disagree or are too close to time
  x   unmeasured    poor contact, or no echo from the back
   !  suspect       a calibration check failed after this was read

Calibration: the 1.00 and 5.00 mm steps must read within 0.02 mm
  calibrated      6,358 m/s, zero 1.9 ns
  opening check   0.999  4.999  good
  after row 4     1.000  5.000  good
  after row 8     1.000  5.000  good
  after row 12    1.000  4.999  good
  after row 16    0.999  4.999  good

Spots: 488 trusted, 2 doubtful, 22 unmeasured, 0 suspect
Thinnest trusted reading: 0.52 mm, at column 10, row 4
Any spot that isn't trusted may be thinner.
Capture memory: 80,000 samples moved, 7.5% of reading it whole

Limit: 1.442 mm in columns 1-12, rows 10-16, allowing 0.073 mm for error
  1. REPAIR columns 1-9, rows 11-16: 24 thin, 18 borderline, 2 unmeasured
     thinnest 1.13 mm, 30% lost, at column 4, row 14; may be larger and thinner
Verdict: REPAIR

Column 5, row 11: 1.52 mm
  gain            5.4 dB at echo 1, and 3.7 dB more at echo 2
  echo 1          ▄▄▄▄▄▄▄▄▄▄▄▄▄▅▅▆▅▄▃▂▂▂▄▅▆▅▅▄▄▄▄▄▄▄▄▄▄▄▄▄
  echo 2          ▄▄▄▄▄▄▄▄▄▄▄▄▄▅▅▆▅▄▂▂▂▃▄▅▆▅▄▄▄▄▄▄▄▄▄▄▄▄▄▄  97% like echo 1
  echo 3          ▄▄▄▄▄▄▄▄▄▄▄▄▄▅▆▆▅▃▂▁▂▃▅▆▆▅▄▄▄▄▄▄▄▄▄▄▄▄▄▄  98% like echo 2
  echo 4          ▄▄▄▄▄▄▄▄▄▄▄▄▄▅▆▅▄▃▂▁▂▄▅▆▆▅▄▄▄▄▄▄▄▄▄▄▄▄▄▄  98% like echo 3
  intervals       478.3 ns, 478.8 ns, 478.8 ns
  echo 1 alone    would read 1.82 mm, counting any paint as metal
  limit           clear

Column 4, row 11: 1.51 mm
  gain            5.1 dB at echo 1, and 4.0 dB more at echo 2
  echo 1          ▄▄▄▄▄▄▄▄▄▄▄▄▄▄▅▅▅▅▃▂▂▂▃▅▅▅▅▄▄▄▄▄▄▄▄▄▄▄▄▄
  echo 2          ▄▄▄▄▄▄▄▄▄▄▄▄▄▄▅▅▆▅▄▂▁▂▃▄▅▆▅▅▄▄▄▄▄▄▄▄▄▄▄▄  96% like echo 1
  echo 3          ▄▄▄▄▄▄▄▄▄▄▄▄▄▄▄▅▆▆▄▃▂▁▂▄▅▆▆▅▄▄▄▄▄▄▄▄▄▄▄▄  95% like echo 2
  echo 4          ▄▄▄▄▄▄▄▄▄▄▄▄▄▄▄▅▆▆▅▄▂▁▂▃▄▆▆▅▅▄▃▄▄▄▄▄▄▄▄▄  95% like echo 3
  intervals       477.1 ns, 477.2 ns, 477.2 ns
  echo 1 alone    would read 1.84 mm, counting any paint as metal
  limit           borderline, in area 1

Column 5, row 16: 1.37 mm
  gain            6.2 dB at echo 1, and 3.8 dB more at echo 2
  echo 1          ▄▄▄▄▄▄▄▄▄▄▄▄▄▄▅▆▅▄▃▂▂▂▄▅▆▅▅▄▄▄▄▄▄▄▄▄▄▄▄▄
  echo 2          ▄▄▄▄▄▄▄▄▄▄▄▄▄▅▅▆▅▄▃▂▂▃▄▅▆▅▅▄▄▄▄▄▄▄▄▄▄▄▄▄  98% like echo 1
  echo 3          ▄▄▄▄▄▄▄▄▄▄▄▄▄▅▅▅▅▃▂▂▂▃▅▆▅▅▄▄▄▄▄▄▄▄▄▄▄▄▄▄  97% like echo 2
  echo 4          ▄▄▄▄▄▄▄▄▄▄▄▄▄▅▅▆▅▄▃▂▂▂▄▅▆▅▅▄▄▄▄▄▄▄▄▄▄▄▄▄  97% like echo 3
  intervals       433.6 ns, 431.8 ns, 433.5 ns
  echo 1 alone    would read 1.68 mm, counting any paint as metal
  limit           borderline, in area 1

Column 4, row 16: 1.36 mm
  gain            5.2 dB at echo 1, and 4.0 dB more at echo 2
  echo 1          ▄▄▄▄▄▄▄▄▄▄▄▄▄▄▅▅▅▄▃▂▂▂▄▅▅▅▅▄▄▄▄▄▄▄▄▄▄▄▄▄
  echo 2          ▄▄▄▄▄▄▄▄▄▄▄▄▄▄▅▅▅▅▃▂▂▂▃▅▅▆▅▄▄▄▄▄▄▄▄▄▄▄▄▄  99% like echo 1
  echo 3          ▄▄▄▄▄▄▄▄▄▄▄▄▄▄▅▅▅▅▃▂▂▂▃▅▅▅▅▄▄▄▄▄▄▄▄▄▄▄▄▄  99% like echo 2
  echo 4          ▄▄▄▄▄▄▄▄▄▄▄▄▄▄▅▅▅▅▃▂▂▂▃▅▅▆▅▄▄▄▄▄▄▄▄▄▄▄▄▄  99% like echo 3
  intervals       430.7 ns, 429.9 ns, 430.3 ns
  echo 1 alone    would read 1.66 mm, counting any paint as metal
  limit           thin, in area 1
