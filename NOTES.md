# Notes

## Open questions
None.

## Rules that must always hold
1. I'm only given a thickness when at least two echo intervals agree on it.
2. Where the probe had poor contact I see "unmeasured", and never sound metal. Contact is judged only by
   the echoes, heard with no gain, on the digitizer's scale of 127. It's poor if any of these is so:
   - The surface's echo is under 45, or the face's is inverted and at least 80% as loud as the surface's.
   - The first back echo is fainter than 8.
   - The echoes are too close to time, and the face's is inverted and over 15.
   - The echoes aren't too close to time, and the first back echo is upright.

   So very deep pitting is unmeasured too, and a probe that's only 51 to 78% wet can still give a true
   thickness, depending on the paint.
3. When a calibration check fails, every reading since the last good check is marked suspect.
4. Paint doesn't change the thickness that I'm given.
5. A thickness that isn't marked suspect is close to the truth. Above all, thin metal never reads as
   double its thickness.
6. The gauge only moves a few short windows out of the slow capture memory.
7. Metal in the zone that's under the limit never passes. Each spot there that isn't clear is in exactly
   one listed area or row to rescan.
8. I'm only told REPAIR on a trusted reading, of metal that's really under the limit.
9. A limit, a zone or an allowance changes no reading, check or transfer.
10. Widening the allowance never makes a spot clear or thin that wasn't, and no allowance makes an
    exception to rule 7 or 8. So one under 0.05 mm is set aside for the whole zone if it would decide any
    spot there that 0.05 mm leaves borderline. The report gives the allowance that was used, and counts
    the spots that mine would have decided.
11. No value that I give is silently replaced by another. A second one is refused, even if it's the same.
12. An exit code of 0, 1, 3 or 4 means that the whole report was written, unless my reader stopped early by
    closing its pipe. A terminal that hangs up or a connection that's reset counts as a failing disk. A
    failed check or calibration gives 1 even if it's outside the zone.

## Other rules

### The survey
- A check always follows the last row that was read, however few rows there were since the one before.
- After a failed check the gauge calibrates again and goes on, and the suspect rows stay suspect. If it
  can't calibrate, it stops, and the other rows aren't scanned.
- Where sound takes as long in the paint as in deeply pitted metal, the paint's ring falls on the next
  echo. Such a spot still gets a thickness. The worst error seen there is 0.038 mm, against 0.026 mm
  with no paint.
- Metal under about 0.5 mm is too thin to time, and is marked doubtful. It's unmeasured if its echoes
  are too faint to hear, or look like poor contact, as they do under about 0.02 to 0.04 mm of paint.
- In the deepest pitting, the paint's ring can rarely pass for the first back echo. The spot is then
  doubtful, as too close to time, however thick it is.
- A shade goes by the reading before it's rounded. So 1.516 mm of a 1.60 mm skin prints as 1.52, but is
  shaded as 5-10% lost.
- Of three intervals, the first two that agree are averaged, and the other is ignored.
- An unmeasured spot in a suspect row stays unmeasured. Every other spot there counts as suspect.
- A calibration is refused unless it gives about 5,900 to 6,800 m/s, and a zero within 20 ns.
- A check also fails if a step gives no thickness. Each new calibration is checked at once, and the
  survey stops if that check fails.
- The same options always give the same output. A panel of another size is a different panel.
- A fault strikes at the start of its row and lasts. A knock speeds the clock by 3%, and drift by
  0.08% a row for 50 rows. Both make metal read too thick.

### The repair limit
- `--limit` and `--allow` are above 0 and have up to three decimals, and the limit is below the nominal.
  The report gives the limit with three decimals, and an allowance with two, or three if the third isn't 0.
- `--allow` and `--zone` need `--limit`. A zone includes its ends, and can't be reversed or off the panel.
- Every spot in a suspect or unscanned row is unchecked, even an unmeasured one. In the other rows, a
  thickness is judged before it's rounded, and doubtful and unmeasured spots are as on the map.
- Thin, borderline, doubtful and unmeasured spots that touch by a side or a corner, within the zone, form
  an area. It's REPAIR if it has a thin spot, and otherwise RECHECK.
- REPAIR areas come first, by their thinnest reading before rounding. A tie, within an area or between
  areas, goes to the spot that was scanned first. RECHECK areas follow, by their first spot scanned.
- Counts go in the order thin, borderline, doubtful, unmeasured, unchecked, clear. Zeros are left out.
  Counts have commas in their thousands, and the numbers of areas, columns and rows don't.
- A REPAIR area's loss is of the nominal, from the unrounded reading, rounded up to a whole percent. The
  area "may be larger and thinner" if it reaches the zone's edge or touches an unchecked row. Otherwise
  it "may be thinner" if it has a doubtful or unmeasured spot.
- Each unbroken run of the zone's unchecked rows gets one RESCAN line, top first.
- With a limit, each `--explain` ends with the spot's kind and any area, or "outside the zone". `--truth`
  ends with the counts by kind of the zone's spots whose real metal is under the limit, or "none".
