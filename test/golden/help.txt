usage: skingauge [options]
Calibrates a simulated ultrasonic probe, and maps the thinning in a made-up aircraft panel.
  --panel N                     which panel to make up (1 by default)
  --columns N                   spots across the panel (1 to 1000) (32 by default)
  --rows N                      spots down the panel (1 to 1000) (16 by default)
  --nominal MM                  the skin's thickness when it was new (1.600 by default)
  --paint MM                    the paint's thickness (0.120 by default)
  --check-every N               rows between calibration checks (1 to 1000) (4 by default)
  --fault NAME                  make the probe go wrong (one of drift, knock, cable)
  --fault-row N                 the row where it does (the middle one by default) (1 to 1000)
  --numbers                     print each thickness in mm, in place of a shade
  --explain COLUMN ROW          show the echoes behind one spot's reading (can be repeated)
  --truth                       show the real panel too, and the gauge's worst error
  --limit MM                    judge the panel against this least thickness
  --allow MM                    error to allow, above 0 and at most 0.5 (0.05 by default)
  --zone LEFT TOP RIGHT BOTTOM  judge only these columns and rows
  -h, --help
