Panel 75: 14 x 10 spots, 1.60 mm skin under 0.12 mm of paint

      1                   5                        10
   1  1.60 1.60 1.60 1.60 1.60 1.60 1.60 1.60 1.60 1.60 1.60 1.60 1.60 1.60
   2  1.60 1.60   x  1.60 1.60 1.60 1.60 1.60 1.60 1.60 1.60 1.60 1.60 1.60
   3  1.60 1.60 1.60   x    x    x  1.60 1.60 1.60 1.60 1.60 1.60 1.60 1.60
   4  1.60 1.60   x    x    x    x    x  1.54 1.55 1.58 1.60 1.60 1.60 1.60
   5  1.60 1.60   x    x    x    x    x  1.23 1.26 1.35 1.47 1.57 1.60 1.60
   6  1.60 1.60 1.60 1.52 1.36 1.18   ?    ?    ?  1.15 1.31 1.49 1.59 1.60
   7  1.60 1.60 1.60 1.53 1.38 1.19   ?    ?    ?  1.17 1.33 1.50 1.60 1.60
   8  1.60 1.60   x  1.60 1.53 1.42 1.34 1.29 1.32 1.40 1.50 1.59 1.60 1.60
   9  1.60 1.60 1.60 1.60 1.60 1.60 1.59 1.58 1.58 1.60 1.60 1.60 1.60 1.60
  10  1.60 1.60 1.60 1.60 1.60 1.60 1.60 1.60 1.60 1.60 1.60 1.60 1.60 1.60

  ?   doubtful      the echoes fade, disagree or are too close to time
  x   unmeasured    poor contact, or no echo from the back
   !  suspect       a calibration check failed after this was read

Calibration: the 1.00 and 5.00 mm steps must read within 0.02 mm
  calibrated      6,402 m/s, zero 2.0 ns
  opening check   1.000  5.000  good
  after row 4     1.000  4.999  good
  after row 8     0.999  5.000  good
  after row 10    0.999  5.000  good

Spots: 119 trusted, 6 doubtful, 15 unmeasured, 0 suspect
Thinnest trusted reading: 1.15 mm, at column 10, row 6
Any spot that isn't trusted may be thinner.
Capture memory: 21,360 samples moved, 7.0% of reading it whole

Limit: 1.370 mm in columns 1-14, rows 1-10, allowing 0.05 mm for error
  1. REPAIR columns 3-11, rows 2-8: 8 thin, 7 borderline, 6 doubtful, 14 unmeasured
     thinnest 1.15 mm, 28% lost, at column 10, row 6; may be thinner
  2. RECHECK column 3, row 8: 1 unmeasured
Verdict: REPAIR
