# Reviews

These describe the program as it was. Since then, the first review's four bugs and the second's bugs 1 and 2
have been fixed, and so have the first's question 1 and the second's question 2.

## 2027-01-09, of d580ab1

The logs here are like the ticket's cases. A *pass* goes along High Street from 300 m west to 1,300 m
east, and further ones go back and forth, at 10 m/s with two rows a second. The wind is from the north at
3 m/s, the air is 2 ppm and the delay is 0 s. A *puff* is one reading of 3.5 ppm.

I ran the built program on a terminal, and found nothing wrong in:
- the ticket's seven cases, a mark that lapses, and the screen at 80 by 24 with every warning, or resized
- logs with a BOM, CR LF or times from the year 1 to 9999, and logs that were repeated, emptied, deleted,
  half written, linked or piped (a pipe stalls, and says so)
- maps with odd names, no length, a far-off first street or a cut-off end
- `--out` after four signals, Ctrl-C and a closed terminal, and eight-hour logs of a stop and of 288 passes
- 600 random logs with wild fixes, times and keys (no panic), and 300 one-way drives past leaks with stops
  and breaks (none was confirmed, written off or reported as having no peaks)

### Bugs

**1. A 50 ppm peak drops off the list without being checked, and its ppm is given to another place.**
- Input: the wind is from the east throughout. One pass has puffs at 300, 360, 420, 480 and 540 m, as
  behind a bus, and a reading of 50 ppm at 600 m. The van then goes 300 m north, back west, and south
  across High Street at 300 m, where it meets a puff. It never goes near 600 m again.
- Right: the ground upwind of 600 m is still listed, to be searched or driven again. It had a peak and no
  clean pass, and only a clean pass downwind may weaken it (SPEC.md, rule 3). Without the four puffs from
  360 to 540 m, it's listed as a suspect of +48.00 ppm.
- Got: one area, `1 confirmed 2 0 +48.00`, at 330 m and "within 38 m", with no suspect and no warning.
  The file is the same. The crew is sent to a spot that never had over 3.5 ppm, 270 m from the gas.
  Three peaks, at 500, 560 and 620 m with the crossing at 500 m, lose the last in the same way.

**2. A spot that peaked on two passes is written off as a vehicle.**
- Input: the first pass has puffs at 500, 540, 580 and 620 m, and the second at 620 and 500 m. Then
  there are two clean passes.
- Right: the gas at 500 m was met on two passes, in the same place and wind, so it's never a vehicle
  (rule 4). Without the puffs at 540 and 580 m, both spots are `suspect 2 2`.
- Got: `2 vehicle 1 2` at 500 m. After just the first two passes, ↑ and `v` mark it too: the report has
  `2 vehicle 1 0` and "Marked by the crew: area 2.", though gas on two passes overrules the crew.

**3. If a second header is on the same line as the row before it, a leak can become a vehicle.**
- Input: three passes in a wind of 2 m/s, each with a puff at 500 m. The first is in one log, which has no
  line ending after its last row. The others are in a second, whose header and rows have `methane` before
  `wind_speed`. The two are joined by `cat`, and given to `live` or `replay`.
- Right: `1 confirmed 3 0`, as it is with the line ending, since the rows after a second header are read
  by its columns (NOTES.md). At the least, they shouldn't count as clean air.
- Got: `1 vehicle 1 2`, with all of High Street's north side clear. The wind's speed was read as methane,
  and the only warning was "Skipped 1 row."

**4. One torn row before a second header loses all the rest of the log.**
- Input: three passes, each with a puff at 500 m. Row 101 is cut off after its second comma, as by a power
  failure, and the logger starts again with its usual header, so that the line is
  `2027-01-08T09:30:50.000Z,0.0000000,time,latitude,longitude,wind_from,wind_speed,methane`. The 859 rows
  after it are sound.
- Right: `1 confirmed 3 0` and one skipped row, as it is if the row is cut in the middle of a number.
- Got: "No peaks were found. Skipped 860 rows. Line 961: it isn't a row of CSV with a cell for each
  column.", in `live` and `replay`. Line 961 is sound, and the torn line isn't named. The same happens if
  two logs that both begin with an `id` column are joined, and the first has no last line ending.

### For the owner to decide

I saw each of these. They're documented or could be meant, but could hurt a user.
1. **A mark covers gas that the crew never saw.** Mark a peak of 2.4 ppm at 500 m, and then meet 50 ppm
   at 540 m on that pass. The result is `vehicle +48.00`, "Marked by the crew", with no warning. Behind a
   bus in an east wind, with a peak every 50 m, a mark made at 100 m covered 50 ppm at 650 m. Should a
   later or stronger peak end a mark?
2. **Passes through high gas count as clean.** A puff, and then two passes with 6 ppm all the way, give
   `vehicle 1 2`, though the sides there are gas. The report does warn of a high background.
3. **The file has none of the warnings** but the high stretches. After a clean pass, and one on which
   50 ppm couldn't be placed, it has no area, and shows that side of High Street as all clear.
4. **A replay that's quit early doesn't say so.** The report can be "No peaks were found." for a log with
   a leak further on. A live log that's behind gets a warning.
5. **A break can join two days into one pass.** A log stops 100 m past a marked peak, and resumes the next
   day 150 m before it. A second peak there leaves it `vehicle 1 0`, and marked.
6. **Two buses can't be marked** (the question in NOTES.md). Puffs 40 m apart on two passes make a
   confirmed area "within 3 m", and `v` doesn't make it a vehicle. So does one puff met twice by a GPS
   that slides back on a single drive.
7. **Long or joined plumes go unlisted.** A survey that starts in 900 m of 2.9 ppm has no peak, gas or
   warning, and clears 607 m of sides. In a district that's 6% higher, two leaks 200 m apart are one area.
8. **Two rows an hour ahead at the top of a log** make all the rest be skipped. That's reported, but the
   line that's named is the last, and not the one to mend.
9. **A street that's in the map twice**, once in each direction, has all its meters counted twice.

## 2027-01-09, a second review, of da0c92a

The code is as it was at d580ab1, so the bugs above are still open. The logs are as described there, unless
a case says otherwise. I looked at what that review didn't, and found nothing wrong in:
- the tube's delay: 600 random drives round a grid past up to three leaks, with delays of 1 to 20 s, 1 to
  10 rows a second, 1.4 to 14 m/s, stops, turning winds and up to 2 m of wander. Each gave the same report
  as its air did with no delay, and 60 that were replayed gave the same as `live`. No leak was lost or
  written off, and no area was made up. One steady leak was `intermittent 2 3`, beside a confirmed area.
- odd values of `--delay` and `--seed`, `-` for a file, and a second header with a BOM or quotes
- terminals from 0 by 0 to 1,500 by 500, Ctrl-Z, and leaving the help open while the demo runs
- an hour at 50 rows a second, and 532 suspects on a map of 80,000 lines after the wind has turned. The
  slowest was one area 5 km long on that map, where a key took 0.75 s.

### Bugs

**1. Two passes count as one if the van turns round in another plume, and the leak can be written off.**
- Input: the van goes from 300 m west to 750 m east, turns round and comes back, with a puff at 500 m each
  way. From 590 m on, the air is 2.4 ppm, and it's 3 ppm at the turn, as from a leak at a dead end.
- Right: `confirmed 2 0` at 500 m, as it is without the second plume. The van went 250 m past, and was
  80 m clear of the area for about 30 s, so the pass had ended (README.md, "Passes"). The area can then
  never be a vehicle (rule 4).
- Got: `suspect 1 0`. ↓ and `v` make it `vehicle 1 0`, "Marked by the crew". Two clean passes make it
  `vehicle 1 2` with its sides clear, where it should be `suspect 2 2`. There's no warning.

**2. If a second header lacks a column, its rows are read by the first header, and a leak becomes a vehicle.**
- Input: three passes in a wind of 2 m/s, each with a puff at 500 m. After the first, on a line of its own,
  comes the header `time,latitude,longitude,wind_from,ch4,wind_speed`, and the rows follow that order.
  Unlike in the first review's bug 3, every line has its ending.
- Right: the rows after a second header are read by its columns (NOTES.md). These have no `methane`, so
  they can't be evidence, and the crew should be told. By itself, the second log is refused with "the log
  has no methane column".
- Got: `1 vehicle 1 2`, with all of High Street's north side clear, in `live` and `replay`. The wind's speed
  was taken for clean air. The only warning was "Skipped 1 row. Line 322: the time isn't like …".

**3. The plume that a survey starts in is lost if the log has a short gap as the van pulls away.**
- Input: the van stands at 500 m for a minute, and then drives east to 1,300 m. The air is 2.9 ppm up to
  510 m, and 2 ppm after that. The rows between 510 and 570 m are absent, which is a gap of 6 s.
- Right: `1 suspect 1 0 +0.90` at 500 m, as it is with no gap, or at least a warning of gas. Standing in a
  plume is one observation (rule 2). NOTES.md lets a first plume be missed only if it's over 60 m long, or
  the log has no cleaner air. This one is 10 m long, and 730 m of clean air follow.
- Got: "No peaks were found.", with no side gas and no warning. It's the same with the gap from 530 to 590 m.

**4. A plume of 310 to 450 m is taken for the background, though README.md says that takes some 500 m.**
- Input: one pass at 11 m/s, with 2.9 ppm from 300 to 650 m.
- Right: `1 suspect 1 0 +0.90`, as it is if the log stops at 550 m. The air is 45% over the background, for
  well under the length that README.md gives in "Long plumes".
- Got: "No peaks were found.", and no warning, though with a map 328 m of sides are gas. At 8.5 m/s with ten
  rows a second, 310 m is lost too. Of five speeds and rates that I tried, none kept a plume of 450 m.

### For the owner to decide

I saw each of these. They're documented or could be meant, but could hurt a user.
1. **A main can be written off from the next street.** After a puff on High Street, the wind turns to the
   south, and the van makes two clean passes 70 m further north. That gives `vehicle 1 2`, though neither
   pass could smell High Street. The quarter of the ground that may be left out is the part by the main.
2. **Gas in a skipped row isn't mentioned.** 50 ppm in a row with a wind speed of 999 gives "No peaks were
   found. Skipped 1 row.", with that side all clear. At 8 m/s, such a row doesn't spoil a pass: 50 ppm on
   three passes, with no wind in the last two of those rows, is `vehicle 1 2`.
3. **A GPS that holds its last fix misplaces gas.** With the fix stuck at 100 m until the van is at 700 m,
   50 ppm met at 650 m is listed at 100 m, "within 38 m", with no warning.
4. **A leak is missed for some 300 m after the background falls.** If the air drops from 2.5 to 2 ppm at
   300 m, then 2.6 ppm at 500 m makes no peak and no gas. It's the same if the van gets to 300 m from 20 km
   away, in a break of 25 minutes.
5. **Parking can lose a peak, or make one.** The van stops in a plume of 2.5 ppm, the log is off overnight,
   and the district has 2.3 ppm in the morning: "No peaks were found." And a survey that starts with two
   hours parked, while the air sinks from 2.3 to 2 ppm, has a suspect at the depot.
6. **Waiting doesn't end a pass.** The van stops 130 m past a puff for a minute, and comes back through
   another. That's `suspect 1 0`. README.md's "Passes" says that 80 m for 20 s is enough, though its "Short
   moves" asks for 250 m in a queue.
7. **A log that's replaced during a replay loses its rest, with no warning.** I renamed a log with a leak
   on its last two passes, and put a bare header in its place, as a logger might. The replay said "ended",
   and the report "No peaks were found."
8. **A peak in a calm isn't cleared from its own street.** After eight clean passes, in winds from all eight
   points, it was still `suspect 1 0`.
9. **The demo confirms more areas than it has leaks.** It has four. After about an hour, five of the seeds 1
   to 8 had five or six confirmed areas.
10. **The report can't be sent to a file.** With `> report.txt`, the program says that it has no terminal,
    and exits with 1.
