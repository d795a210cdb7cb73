# Notes

## Open questions
- **What makes two passes separate?** The spec doesn't say. Here the van has to drive more than 80 m
  clear of the whole area and come back. A U-turn nearer than that is still the same pass. After a peak,
  it also has to stay clear for 20 s or get 130 m off, in case the GPS has slid.
- **Can clean passes undo a confirmation?** The spec only speaks of weakening a suspect area. Here an
  area that peaked on two passes is never put down to a vehicle. It's a suspect again if its clean
  passes equal its peaks, and intermittent if they outnumber them, and it stays in the results.
- **Is the logged wind already corrected for the van's own motion?** It's taken to be.
- **Can the logger record the van's speed?** The GPS is all there is to go by. A throw that hits a
  moving van too gently to be a jump looks like a U-turn, so a peak met during it is misplaced, and
  could confirm an area behind the van. The first seconds of a stop are as uncertain. A wheel speed
  would settle both.
- **What should happen when the logger's clock jumps ahead for several rows and comes back?** The later
  rows are skipped, with a warning, until the clock catches up. That's so that a repeated stretch of log
  can never count as a second pass.
- The spec gives no numbers. The thresholds and distances are this program's guesses, and haven't been
  tried against a real survey.

## Rules that must always hold
1. An area is confirmed only by peaks on at least two separate passes.
2. Standing still in a plume counts as one observation, however long it lasts.
3. A clean pass weakens an area only when the van was downwind of it.
4. An area that peaked on two passes is never written off as a passing vehicle.
5. A peak is placed where the air entered the tube, and its wedge points upwind from there.
6. The background follows the air of the district, and doesn't swallow a plume that the van stands in.
7. A damaged or repeated row of the log never counts as evidence, and the crew is told of it.

## Other rules
- A driving van moves on every 10 m. One that has stopped is standing still until it's 40 m from its
  spot, and has either driven steadily for 8 s and 80 m or stayed away for 20 s. The map catches up
  then, and also runs that late after a U-turn or a gap, and up to a minute late at a crawl.
- The background is the median of about the last 600 m, and is taken from the lower samples until the
  van has gone that far. A parked van follows only a slow drift of clean air, and a break of over 30
  minutes starts it afresh, unless the van is still at its spot in raised air.
- Once a parked van has met a peak, the background stays as it is until the van moves on.
- A peak is 10% over the background. It ends when the van has moved on twice in air that's under 5%
  over, and is placed at its strongest sample. A rise that the background catches up with isn't a peak.
- A plume in a survey's first 80 m is missed if it's over 60 m long, or if the log has no cleaner air to
  judge it by.
- A plume that the van is still in is outlined on the map, and counts once the van leaves it, the log
  resumes over 40 m away, or the survey ends.
- A wedge reaches 60 m into the last 20 seconds' wind, is wider when that wind swings, and takes in 8 m
  all round the van. Under 0.5 m/s, or swinging by over 40°, the wind is calm, and the wedge is a 30 m
  circle.
- A peak goes to one area whose likely ground its wedge overlaps, favoring those that have peaked
  before. If there's none, it starts a new area.
- "Within" is how far an area's likely ground goes from its stated position. It isn't an error bound.
- A pass isn't clean if air from the area was 5% over the background, if the background was in doubt (in
  the first 80 m, or with air 10% under it), or if the log had a gap, or a damaged row with over 10 m
  between the rows around it. Passes from before an area's first peak don't count.
- After a gap of over 5 s, or a GPS jump faster than 40 m/s, readings aren't placed until the tube holds
  air from the new track, and the screen says so. A track that starts with a jump of over 40 m is
  dropped unless it lasts 20 s.
- No pass ends within 20 s of a break or a sudden swerve in the track. Otherwise, a moving van's fixes
  are taken as they come unless they jump.
- If a parked van's fixes leave its spot and are back within 20 s, their air is placed at the spot, and
  that pass isn't clean. A longer throw is taken for a move, and can split a stop's plume unless it was
  a jump.
- If a survey ends before a move has been believed, the plumes met since the van's last spot are one
  peak.
- A row is skipped and counted if a value is missing or out of range, if its position is 0, 0, if its
  methane is under 1 ppm, or if its time isn't after the rows before it. So is one with a gap or a jump
  on both sides.
- A live log's row counts once its line has ended. A log that gets shorter is read again from its top,
  and one that can't be read is tried again, with a warning.
- The advice is for the nearest suspect area that a mapped street can settle, or failing that, the
  nearest that one is partly downwind of, and then the nearest of all.
- Times are shown in UTC.
