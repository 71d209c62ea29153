# Notes

## Open questions
- **Is the closing check the only check?** SPEC.md speaks of "the last good check", so the gauge also
  checks after every few rows, and each check closes the rows before it.
- **What follows a failed check?** SPEC.md doesn't say. The gauge calibrates again and goes on, and
  the suspect rows stay suspect. If it can't calibrate, it stops, and the other rows aren't scanned.
- **How close is "agree"?** Two echo intervals agree within 3 ns, which is about 0.01 mm of aluminium.
  A check is good if both steps read within 0.02 mm.

## Rules that must always hold
1. I'm only given a thickness when at least two echo intervals agree on it.
2. Where the probe had poor contact I see "unmeasured", and never sound metal.
3. When a calibration check fails, every reading since the last good check is marked suspect.
4. Paint doesn't change the thickness that I'm given.
5. A thickness that isn't marked suspect is close to the truth. Above all, thin metal never reads as
   double its thickness.
6. The gauge only moves a few short windows out of the slow capture memory.
