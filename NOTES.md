# Notes

## Rules that must always hold
1. An area is confirmed only by peaks on at least two separate passes.
2. Standing still in a plume counts as one observation, however long it lasts.
3. A clean pass weakens an area only when the van was downwind of it.
4. An area that peaked on two passes is never written off as a passing vehicle.
5. A peak is placed where the air entered the tube, and its wedge points upwind from there.
6. The background follows the air of the district, and doesn't swallow a plume that the van stands in.
7. A damaged or repeated row of the log never counts as evidence, and the crew is told of it.
8. Two plumes with 80 m of clean air between them are two peaks, however the van stops and starts.
9. Ground that the van really covers counts, however slowly or haltingly: for ending a plume, ending a
   pass and following the background. A plume is listed once the van has been 100 m past it for 30 s.
10. A survey that used a reading of 3.3 ppm or more never reads as an all-clear: it reports an area, a
    high stretch, or gas that couldn't be placed.
11. A pass never weakens an area if its readings downwind of it were over 15 m apart.
12. A side of a street is clear only if the van was downwind of it in clean air, and has met no gas
    downwind of it since.
13. No side is clear where a leak is suspected, intermittent or confirmed.
14. The sides change no area.
15. For the same readings, the crew's mark changes no area's passes, position or ppm, and taking it off
    leaves no trace.
16. The report and the file always tell the crew's word from what the van measured.
17. Each peak counts toward an area with likely ground in its wedge. It never drops off the list or loses
    its pass, however its area narrows, and an area's ppm comes only from the peaks that it keeps.
18. A mark never covers stronger gas than its area had when it was marked.
19. Gas in a skipped row never passes for clean air.
20. No row is read by another header's columns.

## Other rules
- A driving van moves on every 10 m. One that has stopped is standing still until it's 40 m from its
  spot, and has either driven steadily for 8 s and 80 m or stayed away for 20 s. The map catches up
  then, and also runs that late after a U-turn or a gap, and up to a minute late at a crawl.
- A spot is the average of the van's fixes, kept within 20 m of where it last moved on. The way out of
  it is one move, which counts toward the background for every 10 m since then, in the cleaner air of
  its two ends.
- The background is the median of about the last 600 m, and is taken from the lower samples until the
  van has gone that far. A parked van follows only a slow drift of clean air, and a break of over 30
  minutes starts it afresh, unless the van is still at its spot in raised air.
- Once a parked van has met a peak, the background stays as it is until the van moves on.
- A high stretch begins when the background, settled or not, is 3 ppm or more, and ends when it's under
  2.8 ppm. The report gives each, oldest first, with its highest background, and when and where the air
  that first brought it there was taken in. The screen shows the latest, even after it has ended.
- A peak is 10% over the background, and is placed at its strongest sample. It ends when the van has
  moved on twice in air that's under 5% over, or has done so once and is 65 m from both that sample and
  its last whiff. A rise that the background catches up with isn't a peak.
- A plume in a survey's first 80 m may be missed if it's over 60 m long, and is if the log has no cleaner
  air to judge it by.
- A plume that the van is still in is outlined on the map, and counts once the van leaves it, the log
  resumes over 40 m away, or the survey ends.
- A wedge reaches 60 m into the last 20 seconds' wind, is wider when that wind swings, and takes in 8 m
  all round the van. Under 0.5 m/s, or swinging by over 40°, the wind is calm, and the wedge is a 30 m
  circle.
- A peak goes to the area with the largest share of its likely ground in the wedge, times its passes with
  a peak. The older wins a tie. If no area has any there, the peak starts a new one.
- When an area narrows away from some peaks, they each go to an area by that rule again, oldest first, with
  no clean passes or mark. A pass that's left with no peak is marked `?`.
- A peak that moves counts for its new area's pass that was under way when it was met. Failing that, its
  own pass is another only if the van was 80 m clear of the new area between that and each of the others.
- When a peak moves, its new area's pass that's under way isn't clean. One that begins afterwards can be,
  unless the old area's pass had already missed air, or had a leap or a whiff from the peak's wedge. If
  the new area still has just one pass with a peak, it keeps only the clean passes that were downwind of
  three quarters of its likely ground as that now is.
- A marked area stays marked through clean passes. Any rise in its ppm ends the mark, however small, even
  by a peak that has moved from another area. One that its passes have already made a vehicle can be
  marked too.
- An area's details tell of a mark that was refused or has lapsed until `v` is pressed on it again. If it
  has peaked on two passes, they say only that, and `v` just clears the message.
- "Within" is how far an area's likely ground goes from its stated position. It isn't an error bound.
- A pass isn't clean if air from the area was 5% over the background, if the background was in doubt (in
  the first 80 m, or with air 10% under it), or if the log had a gap, or a damaged row with over 10 m
  between the rows around it. Passes from before an area's first peak don't count.
- Nor is a pass clean if two successive readings were taken in over 15 m apart, and either was downwind
  of any of the area's likely ground. Its peaks count all the same. If it would otherwise have been
  clean, it's marked `?`, and counted on the screen and in the report, once for each area.
- After a gap of over 5 s, or a GPS jump faster than 40 m/s, readings aren't placed until the tube holds
  air from the new track, and the screen says so. A track that starts with a jump of over 40 m is
  dropped unless it lasts 20 s.
- Readings that can't be placed, and are 10% over the background, make no peak. They're counted on the
  screen and in the report, with the highest and its time. Until there's a background, one of 3.3 ppm
  or more always counts.
- So it is with a row that has no valid wind or position, if its methane is valid and its time is after
  that of the last row that was used. It's counted once, however often it comes. No pass is clean that
  was under way when its air was taken in.
- Gas in any other skipped row spoils those passes too, if its methane can be read and the next reading
  is late. It isn't counted.
- A plume keeps open only the pass of the area that its strongest air so far would go to. If stronger air
  then points elsewhere, that pass ends as of when the van got clear. If the van is back within 80 m by
  then, the next pass isn't clean.
- A pass ends within 20 s of a break or a sudden swerve in the track only if the van has been clear of
  the area for 20 s with no break, or is leaving a spot within 15 m of where it just was. Otherwise, a
  moving van's fixes are taken as they come unless they jump.
- If a stopped van's fixes leave its spot and are back within 20 s, their air is placed where it last
  stood. If they came back by over 15 m, that pass isn't clean.
- If a survey ends before a move has been believed, the move counts only if it's 65 m long and never
  faster than 28 m/s.
- A row is skipped and counted if a value is missing or out of range, if its position is 0, 0, if its
  methane is under 1 ppm, or if its time isn't after the rows before it. So is one with a gap or a jump
  on both sides.
- If a row is skipped because its time isn't after the rows before it, and that time is strictly inside a
  gap of over a minute between two rows that were used, the screen and the report name the later one's
  line. Of several such jumps, only the earliest in the log is named.
- While a live log is still being caught up on, the screen and the report say so.
- A second header counts as a skipped row, and the rows after it are read by its columns.
- A header that begins with a row's time or numbers can't be read, even if it has every column, unless it's
  the one in use. If a line could be either that or a header with more columns in front, the number of
  cells in the next row decides. After a header that can't be read, none is in use.
- A live log's row counts once its line has ended. A log that's cut short or replaced is read again from
  its top, and one that can't be read is tried again, with a warning.
- The advice is for the nearest suspect area that a mapped street can settle, or failing that, the
  nearest that one is partly downwind of, and then the nearest of all.
- Until the van has driven or met a plume, a reading that's over 50 km from the map's zero starts the
  survey afresh there, with every side open. High stretches and unplaced gas are kept, and readings that
  were still in doubt count as unplaced. Neither this nor a break in the log ends a high stretch.
- Each straight part of the street map, from one point of a line to the next, is cut into the fewest
  equal pieces of at most 10 m. A piece's two sides are the points 15 m left and right of its middle,
  and each counts for its length. A line with no length has no sides, and isn't counted as a street.
- A side starts open. A placed reading that's downwind of it, by a clean pass's strip, makes it gas if
  the air is 5% over the background or in a high stretch. Otherwise it makes it clear, if the air is
  clean and was taken in within 15 m of the last reading that had a place. The latest change stands, but
  a side is gas while it's on the likely ground of an area that isn't a vehicle.
- "Next" is the side nearest the van in a run of 50 m or more that's open and faces the wind, which is
  to say that the last 20 seconds' wind is from within 60° of that side. A run keeps to one hand of one
  line, goes round its corners, and stops at its ends even if they meet. The earlier line wins a tie.
- The share that's clear is rounded down, and lengths to the nearest meter. Before the first reading,
  the screen gives just the share.
- The report has a row for each street with any clear or gas, by its whole meters of open, most first,
  and then by name. With no such street, the table has no heading either. Lines with one name are one
  street, and those without are "(unnamed)", on the screen and in the file too.
- The sides are hidden on the map until `c` is pressed. A character with sides in several states shows
  gas if any is gas, and otherwise that they're partly clear.
- `--out` never replaces a file, and makes none until the report is printed. If it can't be written then,
  the exit code is 1 however the survey was ended. The file's numbers are rounded as the report's are,
  and a high stretch's `time` has its date too.
- Times are shown in UTC.
