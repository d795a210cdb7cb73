# Notes

## Rules that must always hold
1. An area is confirmed only by peaks on at least two separate passes. One that has peaked on two is
   never written off as a passing vehicle.
2. Standing still in a plume counts as one observation, however long it lasts.
3. A clean pass weakens an area only when the van was downwind of it, with its readings there within
   15 m of each other.
4. A peak is placed where the air entered the tube, and counts toward an area with likely ground in its
   wedge, which points upwind from there. It never drops off the list or loses its pass, however its
   area narrows, and an area's ppm comes only from the peaks that it keeps.
5. The background follows the air of the district, and doesn't swallow a plume that the van stands in.
6. Ground that the van really covers counts, however slowly or haltingly: for ending a plume, ending a
   pass and following the background. So two plumes with 80 m of clean air between them are two peaks,
   and a plume is listed once the van has been 100 m past it for 30 s.
7. A survey that used a reading of 3.3 ppm or more never reads as an all-clear: it reports an area, a
   high stretch, or gas that couldn't be placed.
8. A damaged or repeated row never counts as evidence, and the crew is told of it. Any gas in it never
   passes for clean air.
9. No row is read by another header's columns.
10. A side of a street is clear only if the van was downwind of it in clean air, and has met no gas
    downwind of it since. None is clear where a leak is suspected, intermittent or confirmed.
11. The sides change no area, and a mark changes no area's passes, position or ppm. Taking a mark off
    leaves no trace.
12. A mark never covers stronger gas than its area had when it was marked, and the report and the file
    always tell the crew's word from what the van measured.

## Other rules

### The log
- Lines end in LF or CR LF, and a live log's row counts once its line has ended. A log that's cut short
  or replaced is read again from its top, and one that can't be read is tried again, with a warning.
  While a live log is still being caught up on, the screen and the report say so.
- A row is skipped if a value is missing or out of range, if its position is 0, 0, if its methane is
  under 1 ppm, if its time isn't after the rows before it, or if it has a gap or a jump on both sides.
- Any skipped line with two or more of the columns' names as cells is a header, and counts as a skipped
  row. The header in use costs only that line, even after a torn row. Any other can't be read if it lacks
  a column or begins with a row's time or numbers, and then none is in use. Only the first such line is
  named. If a line could be the one in use or a header with more columns in front, the next row's number
  of cells decides.
- The clock has jumped if a row is skipped for a time that's strictly inside a gap of over a minute
  between two rows that were used. The later one's line is named, for the earliest such jump only.
- After a gap of over 5 s, or a GPS jump faster than 40 m/s, readings aren't placed until the tube holds
  air from the new track, and the screen says so. A track that starts with a jump of over 40 m is
  dropped unless it lasts 20 s.
- "Couldn't place" counts the readings that have no place and are 10% over the background, and gives the
  highest and its time. Until there's a background, 3.3 ppm always counts. So does such gas in a row with
  no valid wind or position, if its time is after the last row that was used. Each counts once, however
  often it comes, and makes no peak.
- Until the van has driven or met a plume, a reading that's over 50 km from the map's zero starts the
  survey afresh there, with every side open. High stretches and unplaced gas are kept, and readings that
  were still in doubt count as unplaced.

### Moving and standing
- A driving van moves on every 10 m. One that has stopped, or crawls at under about 0.7 m/s, is standing
  until it's 40 m from its spot, and has either driven steadily for 8 s and 80 m or stayed away for 20 s.
  The map catches up then, and also runs that late after a U-turn or a gap, and up to a minute late at a
  crawl. A moving van's fixes are taken as they come unless they jump.
- A spot is the average of the van's fixes, kept within 20 m of where it last moved on. The way out of
  it is one move, which counts toward the background for every 10 m since then, in the cleaner air of
  its two ends.
- If a stopped van's fixes leave its spot and are back within 20 s, their air is placed where it last
  stood.
- If a survey ends before a move has been believed, the move counts only if it's 65 m long and never
  faster than 28 m/s.

### The background and peaks
- The background is the median of about the last 600 m, and is taken from the lower samples until the
  van has gone that far. A parked van follows only a slow drift of clean air, and not even that once it
  has met a peak. A break of over 30 minutes starts it afresh, unless the van is still at its spot in
  raised air.
- Air is clean from 10% under to 5% over the background, once the van has gone its first 80 m.
- A high stretch begins when the background, settled or not, is 3 ppm or more, and ends only when it's
  under 2.8 ppm. The report gives each, oldest first, with its highest background, and when and where the
  air that first brought it there was taken in. The screen shows the latest, even after it has ended.
- A peak is placed at its plume's strongest sample. The plume ends when the van has moved on twice in air
  that's under 5% over the background, or has done so once and is 65 m from both that sample and its last
  whiff. It also ends with the survey, or if the log resumes over 40 m away. Until then it's only outlined
  on the map.
- A plume in a survey's first 80 m may be missed if it's over 60 m long, and is if the log has no cleaner
  air to judge it by.
- A wedge reaches 60 m into the last 20 seconds' wind, is wider when that wind swings, and takes in 8 m
  all round the van. Under 0.5 m/s, or swinging by over 40°, the wind is calm, and the wedge is a 30 m
  circle.

### Areas and passes
- An area's likely ground is where most of its wedges cross. "Within" is how far that goes from the stated
  position, and isn't an error bound.
- A peak goes to the area with the largest share of its likely ground in the wedge, times its passes with
  a peak. The older wins a tie. If no area has any there, the peak starts a new one.
- A pass ends as the van moves on, once it has been 80 m clear of the area for 20 s with no break. It's
  enough to get 80 m off, or 130 m after a peak, if the track has had no break or swerve for 20 s, or the
  van is leaving a spot within 15 m of where it just was.
- A plume keeps open only the pass of the area that its strongest air so far would go to. If stronger air
  then points elsewhere, that pass ends as of when the van got clear. If the van is back within 80 m by
  then, the next pass isn't clean.
- The van is downwind of a strip that runs 60 m into the wind, and is 4 m to each side at the van and a
  quarter of a meter more for each meter out. In a calm, it's downwind of nothing.
- Passes from before an area's first peak don't count. A later one isn't clean if any air from the area
  wasn't, if the log had a gap, or if a stopped van's fixes left its spot and came back by over 15 m.
- Nor is it if it had a skipped row whose gas was counted. Other gas in a skipped row spoils it if the next
  reading is late, and any other skipped row does if that's also over 10 m on.
- Nor is it if two successive readings were taken in over 15 m apart, and either was downwind of any of
  the likely ground. If it would otherwise have been clean, it's shown as `?`, and counted in the warning
  once for each area.
- When an area narrows away from some peaks, each goes to an area afresh, oldest first, with its pass and
  its ppm but no clean passes or mark. A pass that's left with no peak is shown as `?`. The peak counts for
  its new area's pass that was under way when it was met. Failing that, its own pass is another only if the
  van was 80 m clear of the new area between that and each of the others.
- When a peak moves, its new area's pass that's under way isn't clean. One that begins afterwards can be,
  unless the old area's pass had already missed air, or had a leap or a whiff from the peak's wedge. If
  the new area still has just one pass with a peak, it keeps only the clean passes that were downwind of
  three quarters of its likely ground as that now is.
- The advice is for the nearest suspect area that a mapped street can settle, or failing that, the
  nearest that one is partly downwind of, and then the nearest of all. With no such street, it says which
  side of the area to pass.

### Marks
- A marked area gets no advice, and its passes are still counted. One that its passes have already made a
  vehicle can be marked too. Its details say "Marked by the crew", and the report names the marked areas
  straight after its table.
- Any rise in an area's ppm ends its mark, even by a peak that has moved there, and its details say "Mark
  lapsed: stronger gas" until `v` marks it again. An area with peaks on two passes can't be marked. Its
  details then say only "Can't mark: it peaked again", until `v` clears that.

### Sides
- Each straight part of a street's line is cut into the fewest equal pieces of at most 10 m. A piece's two
  sides are the points 15 m left and right of its middle, and each counts for its length. A line with no
  length isn't counted as a street. With no street map, there are no sides, and only the trail is drawn.
- A placed reading makes the sides that it's downwind of gas, if the air is 5% over the background or in
  a high stretch. Otherwise it makes them clear, if the air is clean and was taken in within 15 m of the
  last reading that had a place. The latest change stands, but a side is gas while it's on the likely
  ground of an area that isn't a vehicle.
- "Next" is the side nearest the van in a run of 50 m or more that's open and faces the wind, which is
  to say that the last 20 seconds' wind is from within 60° of that side. A run keeps to one hand of one
  line, goes round its corners, and stops at its ends even if they meet. The earlier line wins a tie.
- The sides are hidden on the map until `c` is pressed. A character with sides in several states shows
  gas if any is gas, and otherwise that they're partly clear. On a wide map, they're drawn further from
  their street than they are, so that both can be seen.

### The report and the file
- Times are in UTC. The share that's clear is rounded down, and lengths to the nearest meter. Before the
  first reading, the screen gives the share and no next side.
- The report has a row for each street with any clear or gas, by its whole meters of open, most first,
  and then by name. With no such street, the table has no heading either. The other streets are summed as
  "Not reached". Lines with one name are one street, and those without are "(unnamed)" everywhere.
- The file is a FeatureCollection, whose numbers are rounded as the report's are. A feature's `kind` is:
  - `area`, a Point with the report's columns, and with `marked: true` only if it's marked
  - `high`, a Point with a high stretch's `ppm`, and its `time` with the date
  - `side`, a LineString 15 m off the street, with the `street`, `state` and `meters` of a run in one state
- Nothing is saved without `--out`, and that makes no file until the report is printed. If the file exists
  or can't be created, the program says so and exits with 1 at the start. If writing fails in the end, it
  prints the report, leaves no part of a file, and exits with 1 however the survey was ended.
