Panel 1: 16 x 14 spots, 1.60 mm skin under 0.12 mm of paint

      1       5         10        15
   1  · · · · · · · · · · · · · · · ·
   2  · · x · · · · · · · · · · · · ·
   3  · · · · · · · · · · · · · · · ·
   4  · · · · · · · · · · · · · · · ·
   5  · · x · · · · · · · · · · · · ·
   6  ·!·!·!·!·!·!·!·!·!·!·!·!·!·!·!·!  suspect
   7  · · · · · ░░▒▒▒▒▓▓▓▓x ▒▒░░· · ·
   8  · · x · ░░▒▒▓▓████x x x ▒▒░░· ·
   9  · · · · · ▒▒▒▒▓▓▓▓▓▓▓▓▓▓▒▒░░· ·
  10  · · · · · · · ░░░░▒▒░░░░░░· · ·
  11  · · x · · · · · · · ░░▒▒▒▒▒▒· ·
  12  ·!·!·!·!·!·!·!·!·!░!▒!▓!▓!▓!▒!·!  suspect
  13  · · · · · · · · · ▒▒▓▓██████▒▒·
  14  · · x · · · · · · ▒▒▓▓██████▓▓░░

  ·   from 1.52 mm  sound
  ░░  from 1.44 mm  5-10% lost
  ▒▒  from 1.28 mm  10-20% lost
  ▓▓  from 1.12 mm  20-30% lost
  ██  thinner       over 30% lost
  ??  doubtful      the echoes fade, disagree or are too close to time
  x   unmeasured    poor contact, or no echo from the back
   !  suspect       a calibration check failed after this was read

Calibration: the 1.00 and 5.00 mm steps must read within 0.02 mm
  calibrated      6,358 m/s, zero 1.9 ns
  opening check   0.999  4.999  good
  after row 1     1.000  5.003  good
  after row 2     1.001  5.008  good
  after row 3     1.002  5.012  good
  after row 4     1.003  5.016  good
  after row 5     1.004  5.019  good
  after row 6     1.004  5.024  FAILED: row 6 is suspect
  calibrated      6,328 m/s, zero 2.1 ns
  opening check   0.999  5.000  good
  after row 7     1.000  5.004  good
  after row 8     1.001  5.007  good
  after row 9     1.002  5.011  good
  after row 10    1.003  5.015  good
  after row 11    1.003  5.019  good
  after row 12    1.004  5.024  FAILED: row 12 is suspect
  calibrated      6,298 m/s, zero 2.1 ns
  opening check   0.999  4.999  good
  after row 13    1.000  5.003  good
  after row 14    1.001  5.007  good

Spots: 183 trusted, 0 doubtful, 9 unmeasured, 32 suspect
Thinnest trusted reading: 0.93 mm, at column 13, row 14
Any spot that isn't trusted may be thinner.
Capture memory: 40,800 samples moved, 7.5% of reading it whole

Limit: 1.440 mm in columns 1-16, rows 1-14, allowing 0.05 mm for error
  0.025 mm would add 2 thin, 2 clear, but isn't used: a reading can be 0.05 mm out
  1. REPAIR columns 10-15, rows 13-14: 10 thin, 2 borderline
     thinnest 0.93 mm, 43% lost, at column 13, row 14; may be larger and thinner
  2. REPAIR columns 6-14, rows 7-11: 19 thin, 10 borderline, 4 unmeasured
     thinnest 1.04 mm, 36% lost, at column 9, row 8; may be larger and thinner
  3. RECHECK column 3, row 2: 1 unmeasured
  4. RECHECK column 3, row 5: 1 unmeasured
  5. RECHECK column 3, row 8: 1 unmeasured
  6. RECHECK column 3, row 11: 1 unmeasured
  7. RECHECK column 3, row 14: 1 unmeasured
  RESCAN row 6
  RESCAN row 12
Verdict: REPAIR

Column 8, row 6: 1.57 mm (suspect row)
  gain            5.8 dB at echo 1, and 3.2 dB more at echo 2
  echo 1          ▄▄▄▄▄▄▄▄▄▄▄▄▄▄▅▆▅▄▃▂▂▂▄▅▆▅▅▄▄▄▄▄▄▄▄▄▄▄▄▄
  echo 2          ▄▄▄▄▄▄▄▄▄▄▄▄▄▅▅▅▅▃▂▂▂▃▅▅▅▅▄▄▄▄▄▄▄▄▄▄▄▄▄▄  98% like echo 1
  echo 3          ▄▄▄▄▄▄▄▄▄▄▄▄▄▅▅▅▅▄▃▂▂▃▄▅▅▅▄▄▄▄▄▄▄▄▄▄▄▄▄▄  98% like echo 2
  echo 4          ▄▄▄▄▄▄▄▄▄▄▄▄▄▄▅▅▅▄▃▂▂▃▄▅▅▅▅▄▄▄▄▄▄▄▄▄▄▄▄▄  98% like echo 3
  intervals       496.3 ns, 496.4 ns, 496.4 ns
  echo 1 alone    would read 1.90 mm, counting any paint as metal
  limit           unchecked
