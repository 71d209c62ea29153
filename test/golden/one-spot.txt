Panel 1: 1 x 1 spots, 5.00 mm skin under 0.00 mm of paint

      1
   1  x   suspect

  ·   from 4.75 mm  sound
  ░░  from 4.50 mm  5-10% lost
  ▒▒  from 4.00 mm  10-20% lost
  ▓▓  from 3.50 mm  20-30% lost
  ██  thinner       over 30% lost
  ??  doubtful      the echoes fade, disagree or are too close to time
  x   unmeasured    poor contact, or no echo from the back
   !  suspect       a calibration check failed after this was read

Calibration: the 1.00 and 5.00 mm steps must read within 0.02 mm
  calibrated      6,358 m/s, zero 1.9 ns
  opening check   0.999  4.999  good
  after row 1     1.030  5.150  FAILED: row 1 is suspect

Spots: 0 trusted, 0 doubtful, 1 unmeasured, 0 suspect
Capture memory: 960 samples moved, 6.7% of reading it whole

Column 1, row 1: unmeasured, as the contact was poor or no echo came from the back (suspect row)

The true panel, which the gauge never sees

      1
   1  ██

The gauge's worst error
  trusted         no readings
  suspect         no readings
