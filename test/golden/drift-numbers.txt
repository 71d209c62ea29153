Panel 1: 10 x 12 spots, 2.50 mm skin under 0.20 mm of paint

      1                   5                        10
   1  2.50 2.50 2.50 2.50 2.50 2.50 2.50 2.50 2.50 2.50
   2  2.50 2.50   x  2.50 2.50 2.50 2.50 2.50 2.50   x
   3  2.51 2.51 2.51 2.51 2.51 2.51 2.51   x    x    x
   4  2.51 2.51 2.51 2.51 2.51 2.51 2.51 2.51   x    x
   5  2.51!2.51!  x  2.51!2.51!2.51!2.51!2.51!2.49!2.50!  suspect
   6  2.51!2.51!2.51!2.51!2.51!2.51!2.47!2.36!2.30!2.32!  suspect
   7  2.51!2.51!2.51!2.51!2.51!2.48!2.32!2.14!2.04!2.07!  suspect
   8  2.52!2.52!  x  2.52!2.52!2.43!2.20!1.98!1.87!1.90!  suspect
   9  2.50 2.50 2.50 2.50 2.50 2.41 2.18 1.95 1.83 1.86
  10  2.50 2.50 2.50 2.50 2.50 2.46 2.28 2.09 1.99 2.02
  11  2.51 2.51   x  2.51 2.51 2.51 2.44 2.32 2.24 2.26
  12  2.51 2.51 2.51 2.51 2.51 2.51 2.51 2.49 2.47 2.48

  ?   doubtful      the echoes fade, disagree or are too close to time
  x   unmeasured    poor contact, or no echo from the back
   !  suspect       a calibration check failed after this was read

Calibration: the 1.00 and 5.00 mm steps must read within 0.02 mm
  calibrated      6,358 m/s, zero 1.9 ns
  opening check   0.999  4.999  good
  after row 4     1.003  5.015  good
  after row 8     1.006  5.031  FAILED: rows 5-8 are suspect
  calibrated      6,318 m/s, zero 2.1 ns
  opening check   1.000  4.999  good
  after row 12    1.003  5.015  good

Spots: 72 trusted, 0 doubtful, 10 unmeasured, 38 suspect
Thinnest trusted reading: 1.83 mm, at column 9, row 9
Any spot that isn't trusted may be thinner.
Capture memory: 19,840 samples moved, 7.2% of reading it whole

The true panel, which the gauge never sees

      1                   5                        10
   1  2.50 2.50 2.50 2.50 2.50 2.50 2.50 2.50 2.50 2.50
   2  2.50 2.50 2.50 2.50 2.50 2.50 2.50 2.50 2.50 2.50
   3  2.50 2.50 2.50 2.50 2.50 2.50 2.50 2.50 2.50 2.50
   4  2.50 2.50 2.50 2.50 2.50 2.50 2.50 2.50 2.50 2.50
   5  2.50 2.50 2.50 2.50 2.50 2.50 2.50 2.50 2.48 2.49
   6  2.50 2.50 2.50 2.50 2.50 2.50 2.45 2.35 2.29 2.31
   7  2.50 2.50 2.50 2.50 2.50 2.47 2.31 2.13 2.03 2.06
   8  2.50 2.50 2.50 2.50 2.50 2.42 2.19 1.97 1.85 1.89
   9  2.50 2.50 2.50 2.50 2.50 2.41 2.18 1.96 1.84 1.87
  10  2.50 2.50 2.50 2.50 2.50 2.46 2.28 2.09 1.99 2.02
  11  2.50 2.50 2.50 2.50 2.50 2.50 2.43 2.31 2.24 2.26
  12  2.50 2.50 2.50 2.50 2.50 2.50 2.50 2.49 2.46 2.47

The gauge's worst error
  trusted         0.008 mm
  suspect         0.016 mm
