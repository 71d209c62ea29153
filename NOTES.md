# Notes

## Open questions
- **Is the closing check the only check?** SPEC.md speaks of "the last good check", so the gauge also
  checks after every few rows, and each check closes the rows before it.
- **What follows a failed check?** SPEC.md doesn't say. The gauge calibrates again and goes on, and
  the suspect rows stay suspect. If it can't calibrate, it stops, and the other rows aren't scanned.
- **How close is "agree"?** Two echo intervals agree within 3 ns, which is about 0.01 mm of aluminium.
  A check is good if both steps read within 0.02 mm.
- **What counts as poor contact?** The gauge can only go by its echoes: a weak surface echo, a strong
  one from the probe's own face, or none from the back. So very deep pitting is unmeasured too, and
  a probe that's only 56 to 78% wet, depending on the paint, can still give a true thickness.
- **May very thin metal look like poor contact?** Under about 0.02 to 0.04 mm of paint, the gauge can't
  tell it from a half-dry probe, and says unmeasured. `--nominal 0.6 --paint 0.025` shows the worst
  corrosion as `x`. Calling it doubtful would let some poor contact be doubtful too.
- **May paint shift a pitted spot's reading a little?** Where sound takes as long in the paint as in
  deeply pitted metal, the paint's ring falls on the next echo. The worst error seen there is 0.038 mm,
  against 0.026 mm with no paint. Such spots get a thickness, but could be marked doubtful.

## Rules that must always hold
1. I'm only given a thickness when at least two echo intervals agree on it.
2. Where the probe had poor contact I see "unmeasured", and never sound metal.
3. When a calibration check fails, every reading since the last good check is marked suspect.
4. Paint doesn't change the thickness that I'm given.
5. A thickness that isn't marked suspect is close to the truth. Above all, thin metal never reads as
   double its thickness.
6. The gauge only moves a few short windows out of the slow capture memory.

## Other rules
- Metal under about 0.5 mm is too thin to time, and is marked doubtful. It's unmeasured if its echoes
  are too faint to hear, or look like poor contact, as they do under about 0.02 to 0.04 mm of paint.
- With no gain, on the digitizer's scale of 127, contact is poor if the surface's echo is under 45, if
  the face's is inverted and at least 80% of that, or if the first back echo is fainter than 8. Where
  the echoes are too close to time, it's also poor if the face's is inverted and over 15. Where they
  aren't, it's also poor if the first back echo is upright.
- In the deepest pitting, the paint's ring can rarely pass for the first back echo. The spot is then
  doubtful, and `--explain` may say that it's too thin to time when it isn't.
- A shade goes by the reading before it's rounded. So 1.516 mm of a 1.60 mm skin prints as 1.52, but is
  shaded as 5-10% lost.
- Of three intervals, the first two that agree are averaged, and the other is ignored.
- An unmeasured spot in a suspect row stays unmeasured. Every other spot there counts as suspect.
- The thinnest reading in the summary is taken only from trusted spots.
- A calibration is refused unless it gives about 5,900 to 6,800 m/s, and a zero within 20 ns.
- A check also fails if a step gives no thickness. Each new calibration is checked at once, and the
  survey stops if that check fails.
- The same options always give the same output. A panel of another size is a different panel.
- A fault strikes at the start of its row and lasts. A knock speeds the clock by 3%, and drift by
  0.08% a row for 50 rows. Both make metal read too thick.
