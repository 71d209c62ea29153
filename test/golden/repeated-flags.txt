Panel 1: 6 x 4 spots, 1.60 mm skin under 0.12 mm of paint

      1                   5
   1  1.47 1.40 1.34 1.32 1.33 1.38
   2  1.35 1.26   x    x    x    x
   3  1.28 1.17   x    x    x    x
   4  1.26 1.16 1.09   x    x  1.12

  ?   doubtful      the echoes fade, disagree or are too close to time
  x   unmeasured    poor contact, or no echo from the back
   !  suspect       a calibration check failed after this was read

Calibration: the 1.00 and 5.00 mm steps must read within 0.02 mm
  calibrated      6,358 m/s, zero 1.9 ns
  opening check   0.999  4.999  good
  after row 4     0.999  4.999  good

Spots: 14 trusted, 0 doubtful, 10 unmeasured, 0 suspect
Thinnest trusted reading: 1.09 mm, at column 3, row 4
Any spot that isn't trusted may be thinner.
Capture memory: 3,200 samples moved, 5.2% of reading it whole

Column 2, row 2: 1.26 mm
  gain            7.7 dB at echo 1, and 4.0 dB more at echo 2
  echo 1          ▄▄▄▄▄▄▄▄▄▄▄▄▄▄▅▅▅▅▃▂▂▂▃▅▆▆▅▄▄▄▄▄▄▄▄▄▄▄▄▄
  echo 2          ▄▄▄▄▄▄▄▄▄▄▄▄▄▄▅▅▅▅▃▂▂▂▃▅▅▅▅▄▄▄▄▄▄▄▄▄▄▄▄▄  99% like echo 1
  echo 3          ▄▄▄▄▄▄▄▄▄▄▄▄▄▅▅▆▅▄▃▂▂▃▄▅▆▅▅▄▄▄▄▄▄▄▄▄▄▄▄▄  95% like echo 2
  echo 4          ▄▄▄▄▄▄▄▄▄▄▄▄▄▅▅▅▅▄▂▂▂▃▄▅▅▅▄▄▄▄▄▄▄▄▄▄▄▄▄▄  96% like echo 3
  intervals       399.8 ns, 397.7 ns, 398.2 ns
  echo 1 alone    would read 1.87 mm, counting any paint as metal

Column 5, row 4: unmeasured, as the contact was poor or no echo came from the back

Column 2, row 2: 1.26 mm
  gain            7.7 dB at echo 1, and 4.0 dB more at echo 2
  echo 1          ▄▄▄▄▄▄▄▄▄▄▄▄▄▄▅▅▅▅▃▂▂▂▃▅▆▆▅▄▄▄▄▄▄▄▄▄▄▄▄▄
  echo 2          ▄▄▄▄▄▄▄▄▄▄▄▄▄▄▅▅▅▅▃▂▂▂▃▅▅▅▅▄▄▄▄▄▄▄▄▄▄▄▄▄  99% like echo 1
  echo 3          ▄▄▄▄▄▄▄▄▄▄▄▄▄▅▅▆▅▄▃▂▂▃▄▅▆▅▅▄▄▄▄▄▄▄▄▄▄▄▄▄  95% like echo 2
  echo 4          ▄▄▄▄▄▄▄▄▄▄▄▄▄▅▅▅▅▄▂▂▂▃▄▅▅▅▄▄▄▄▄▄▄▄▄▄▄▄▄▄  96% like echo 3
  intervals       399.8 ns, 397.7 ns, 398.2 ns
  echo 1 alone    would read 1.87 mm, counting any paint as metal

The true panel, which the gauge never sees

      1                   5
   1  1.47 1.40 1.35 1.32 1.34 1.38
   2  1.35 1.26 1.20 1.17 1.18 1.23
   3  1.28 1.17 1.10 1.07 1.08 1.14
   4  1.26 1.16 1.08 1.05 1.07 1.13

The gauge's worst error
  trusted         0.005 mm
  suspect         no readings
