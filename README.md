# upwind

A survey van's live street map, in the terminal. It tracks the methane background, picks out peaks,
shifts them back to where the air entered the sampling tube, and casts a wedge upwind from each.
Wedges from repeated passes build up source areas. The navigator sees which are confirmed, which were
probably passing vehicles, and which street to drive again in the wind that's blowing now. With a street
map, it also shows which sides of the streets are clear, and which to clear next.

## Running it

Build it with `stet build`, which writes tmp/main. Then:

    tmp/main demo
    tmp/main replay examples/van.csv --delay 3s --streets examples/streets.geojson
    tmp/main live examples/van.csv --delay 3s --out results.geojson

`demo` surveys a made-up town with hidden leaks and gas-powered buses, and its driver follows the
advice. `replay` plays a finished log. `live` catches up on a log and follows it as the logger adds
rows. The report is printed when you quit. Nothing is saved without `--out`, since the log has it all
but the crew's marks.

| Key | |
|-|-|
| ↑ ↓ | Choose an area, and show it on the map |
| v | Mark the chosen area as a vehicle, or take the mark off |
| w a s d, + - | Pan and zoom |
| f, o | Follow the van, or show the whole survey |
| c | Show or hide the streets' sides |
| Space, ← → | Pause a replay or the demo, and change its speed |
| x, t | In the demo, stop or start the van, and show the true leaks |
| ?, q | Show the legend, and quit |

The log is CSV with these columns, in any order and among any others, and lines that end in LF or CR LF:

    time,latitude,longitude,wind_from,wind_speed,methane
    2027-01-08T09:30:00Z,51.450000,-2.580000,340,3.4,2.025

The wind is the true wind, in degrees from north and m/s, and methane is in ppm. `--delay` is how long
air takes to get through the tube. `--streets` takes GeoJSON lines with a `name` property. Without it,
the map has only the van's trail, there are no sides, and the advice says which side of an area to pass.

Logs can be joined, and the rows after each header are read by its columns. Any skipped line with two or
more of the columns' names as cells is a header, even if it begins with a row. If it lacks a column, the
rows after it are skipped until a sound header. A torn row that's followed by the header already in use
costs only that line.

## Reading the results

| Area | Passes with a peak (●) | Clean passes downwind (○) |
|-|-|-|
| `!` confirmed | two or more | fewer than that |
| `~` intermittent | two or more | more than that |
| `?` suspect | one | none or one |
| `?` suspect | two or more | as many |
| `v` vehicle | one | two or more, or any number if the crew has marked it |

An area is a place to search on foot. Each peak counts toward an area with likely ground in its wedge. When
an area narrows away from a peak, the peak takes its pass and its ppm to another area, which is new if need
be, and takes no clean passes or mark.

These warnings, on the screen and in the report, say what the
areas leave out:

| Warning | What it means |
|-|-|
| High background | The background got to 3 ppm, so a leak may have made no peak. The report has each such stretch, and the screen the latest |
| Couldn't place | There was gas while the van's track was unknown, or in a row with no valid wind or position. No pass that was under way then is clean |
| Readings over 15 m apart | A plume could have been missed between two rows, so those passes didn't count as clean |
| Skipped | Those rows were damaged, repeated or out of order |
| Can't read the header | The rows from that line to the next sound header were skipped. Only the first such line is named |
| The clock jumped ahead | The times from that line on are later than those of a row further down, which was skipped |

### Marking a bus

If you saw the vehicle that made a peak, choose its area and press `v`. It's a vehicle at once, so it gets
no advice, and its likely ground no longer makes sides gas. Its passes are still counted. Its details say
"Marked by the crew", and the report names the marked areas straight after its table:

    Marked by the crew: areas 1, 4, 7.

**Gas on two passes overrules the crew.** An area that has peaked on two passes can't be marked, and a
mark lapses if its area peaks on a second pass. Its status is then what its passes make it, its details
say "Can't mark: it peaked again", and the report and the file don't call it marked.

**Stronger gas ends a mark.** If a later peak raises the area's ppm, its details say "Mark lapsed: stronger
gas", and it's unmarked until you press `v` again. An equal or weaker peak on the same pass leaves the mark.

**Marks aren't kept for the next run.** They're not in the log, so after a restart, or in a later replay,
they have to be made again.

### The sides of the streets

The van smells only what's upwind of it, so a street that's been driven may be only half surveyed. Every
10 m or less, each street has two *sides*, which are points 15 m to its left and right.

| On the map | The side is |
|-|-|
| `o` open | Still to do |
| `+` clear | The van was downwind of it in clean air, with rows within 15 m, and has placed no gas from it since |
| `#` gas | Its latest air was 5% over the background or in a high stretch, or it's on the likely ground of an area that isn't a vehicle |
| `%` partly clear | This character has both clear and open sides. Zoom in to see which |
| `(@)` next | The nearest in a run of 50 m or more that's open, and that the wind is blowing from |

**A small leak can hide by a clear side.** Clear means only that the air from there was under 5% over the
background when the van last went by.

The screen gives the share that's clear and the way to the next side, and the report ends with each
street's meters of sides, counting both:

    Clear 33%. Next: Back Lane, N side, 840 m W.

    street       clear  gas  open
    High Street  995    0    995
    Not reached: 1 street, 990 m.
    Clear: 33% of 2980 m.

### The file

With `--out FILE`, any command also saves a GeoJSON FeatureCollection when it prints the report.

| `kind` | Geometry | Other properties |
|-|-|-|
| `area` | Point | The report's columns, from `area` to `near`. `ppm` is over the background, and `within` is in meters. Only a marked area has `marked`, which is `true` |
| `high` | Point | `ppm` and `time`, for each high stretch |
| `side` | LineString, 15 m off the street | `street`, `state` and `meters`, for each run in one state along one line |

It never replaces a file. If FILE exists or can't be created, it says so and exits with 1 at the start.
If writing fails in the end, it still prints the report, leaves no part of a file, and exits with 1.

## Limits

**Short moves.** A move of under 40 m can't be told from the GPS's wander. So once the van has stopped,
or is crawling at under about 0.7 m/s, its moves are added up, and count together every 40 to 60 m. In
a queue, then:
- Plumes with 80 m of clean air between them, in a straight line, are two peaks. Nearer ones may be one.
- A plume is listed once the van has been 100 m past it for 30 s, if not before.
- Go 250 m past a leak before you turn round, to be sure of a second pass.

**Passes.** A pass ends once the van has been 80 m clear of the whole area for 20 s. If it hasn't turned
sharply in the last 20 s, it's enough to get 80 m off, or 130 m after a peak. Coming back sooner is still
the same pass, and so is turning round in a plume whose peak goes to that same area. Any other plume makes
no difference. An area that has peaked on two passes is never put down to a vehicle, however many clean
passes follow.

**Areas.** Any overlap of two wedges will do, so two vehicles 40 m apart on different passes can confirm
one area. A wedge reaches 60 m however strong its peak is, so a large leak whose plume is also met on a
street 120 m downwind is listed as two confirmed areas. A row of peaks on one pass is one long area, and
if it peaks all along again, it breaks up into several confirmed ones.

**The GPS** is all there is to go by, since the log has no wheel speed. The distances above hold for one
that wanders by up to 2 m.
- With 5 to 8 m of wander, or with throws, plumes 80 m apart are merged or listed late in up to about 3
  simulated queues in 100, and a turn at 260 m makes no second pass in up to about 9. Fewer than 1 in
  1,000 half-hour stops after a queue is split into two peaks.
- A throw of over 20 s is taken for a move, and can split a stop's plume unless it began with a jump.
  So a parked van's GPS that slides 100 m off for 25 s makes two peaks of one stop. A gentle throw that
  the survey ends in can do the same.
- If a moving van's GPS is thrown too gently to count as a jump, a peak that it meets just then is
  misplaced, and can confirm an area behind it. The first seconds of a stop are as uncertain.
- A peak counts even just after the track has swerved, as real ones do after a corner or a U-turn. So a
  GPS that slides 240 m back over 5 s can confirm an area on one drive.

**The log.** Its wind must already be corrected for the van's motion, or the wedges point the wrong way.
If its clock jumps ahead for several rows and comes back, the later rows are skipped until the clock
catches up. That's so that a repeated stretch can never count as a second pass. A warning names the line
of the first such jump of over a minute, unless the log begins with the wrong time.
A clean pass needs rows within 15 m, so with a row each second, keep under 15 m/s (54 km/h). A plume
that's narrower than the ground between two such rows can still be missed, and the pass count as clean.
Each row needs a fresh position: if a logger repeats each fix for a second, nothing is placed at 20 m/s.
A log with rows over 5 s apart has every row skipped. A later header with fewer than two of the columns'
names is taken for a damaged row, and its rows are read by the header before. Gas in a row that's skipped
for a wild fix or a bad time spoils a pass, but isn't counted in "Couldn't place". A row whose methane can't
be read spoils one only if the rows around it are over 10 m apart.

**The analyzer.** One that's stuck at one value reads as clean air, and can write off a leak.

**Long plumes.** Air that stays at one level for some 300 to 500 m is taken for the background, however
high it is. So is air that a survey starts in and doesn't leave within some 150 m. Neither makes a peak
or an area. From 3 ppm it's reported as a high background, and under that it isn't reported.

**Plumes that run together.** A dip parts two peaks only if the air falls to under 5% over the
background. So in the first 300 m of a district that's 6% higher, two leaks 200 m apart are one peak, and
only the stronger is listed on that pass.

**Sides** go by placed readings alone, so they run as late as the map does, and gas that couldn't be
placed leaves a clear side clear. Air that's taken for a background of under 3 ppm isn't gas, and can
clear a side. Clean air clears a side that was gas, even in a plume's lull, unless it's on an area's
likely ground. On a wide map, the sides are drawn further from their street than they are, so that both
can be seen.

**The map** is flat, and is true near where the van starts. In Britain, distances are out by about 2% for
each 100 km north or south of there, so give each region a log of its own.

**The thresholds** and distances have only been tried in simulation, and not on a real van's data.

## What's proved

A *sample* is a reading that has been placed where its air was taken in. An area's *likely ground* is
where most of its wedges cross. Air is *clean* from 10% under to 5% over the background, once that has
settled, even if the background is high.

**These rules are about an area's own count of passes, and not about a place.** Which area a peak goes
to, and where an area lies, are only tested. So is that a peak keeps its ground, its pass and its ppm when
its area narrows, and that the pass which it takes to another area isn't counted twice there.

Passes and standing still:
- An area is confirmed only with peaks on two passes, and only a new peak makes or strengthens one.
- A pass counts once however many new peaks it has, and ends only when the van is moving and has been 80 m
  clear of the likely ground. That leaves out the sample at which older peaks move.
- Older peaks move only at a new peak, and only once some area has finished a pass with a peak. Their
  moving gives no area a clean pass or a mark.
- Once the van is judged to have stopped, it counts as standing while its fixes are within 40 m. Fixes
  that are further off for under 20 s don't change that, unless they make a steady drive.
- While the van stands, there's no new peak, area or pass, except for a plume that it had already driven
  out of.
- Standing in gas doesn't lift the background. After a peak there, only a half-hour break in the log
  moves the background before the van does.

Clean passes:
- A pass weakens an area only if it gave the area no peak, and the van was downwind of three quarters of
  the likely ground in clean air.
- The van is downwind only of a strip that runs 60 m into the wind. That's 4 m to each side at the van,
  and within 25° of the wind from 20 m out. In a calm, it's downwind of nothing.
- A pass can't weaken an area if any air from the likely ground wasn't clean, or if some of the pass's air
  is known to have been missed.
- Nor can it if two samples in a row were over 15 m apart, and either was downwind of the likely ground.
- An area is put down to a vehicle only after two clean passes or on the crew's word, and never while it
  has peaks on two passes. That narrowing leaves it two is only tested.

The crew's marks (putting them on the screen, and in the report and the file, is only tested):
- Marking, or taking a mark off, changes the chosen area's mark and nothing else about any area. With no
  area chosen, it changes nothing at all.
- A marked area is a vehicle, until a peak on a second pass overrules the mark, or the mark lapses. Any
  other area has the status that its passes give it.
- An area's ppm never rises without its mark lapsing.
- No sample marks an area. Nor does one end a mark in any other way, though that's only tested for the
  sample at which older peaks move.

Peaks:
- Air that's 10% over the background is always part of a plume. When that ends, it's a peak at the place
  and in the wind of its strongest sample, unless the background has caught up with it.
- The plume that a survey ends in counts once. So does one that the log breaks off in, if the van is
  judged to be elsewhere when it resumes.

High methane:
- After a sample of 3.3 ppm or more, the survey has at least one area once that plume ends, unless the
  background gets to 3 ppm. It may be an area that was there already, and it may be a vehicle.
- After a reading of 3.3 ppm or more is found to have no place, the survey has gas that it couldn't place,
  unless the background is 3 ppm or more. How many such readings there were is only tested.
- A high stretch begins when the background gets to 3 ppm, and ends when it's under 2.8 ppm, and at no
  other time. It never understates the background, and no later stretch removes or lowers it.

The sides (finding those near a sample or an area is only tested):
- A side starts open, and a sample changes it only if the van was downwind of it.
- A sample makes those sides gas if it's 5% over the background or in a high stretch. Otherwise it makes
  them clear if it's clean and within 15 m of the sample before. Any other sample changes none.
- A side is gas while it's on the likely ground of an area that isn't a vehicle. Areas change the sides in
  no other way.
- Updating the sides changes no area.

The log and the file:
- A row that's found to be damaged, or whose time isn't after the last row that was used, adds no
  evidence, changes no side and is counted as skipped. No reading gets past that check twice. Reading a
  row by the right columns is only tested.
- After 3.3 ppm or more is found in a row with a new time and no valid wind or position, the survey has gas
  that it couldn't place, unless the background is 3 ppm or more. That it spoils passes is only tested.
- The program saves files only by a call that refuses a name that's taken, and removes only a name that
  it has just created that way.

## What's only tested

The proofs about passes and peaks start from samples that have already been placed, and are about one
sample at a time. These are only tested:
- Handing rows and samples from each stage to the next.
- Judging that the van has stopped, where its spot is, whether its strides are straight, and that a move
  is believed in the end. The tests draw half-hour stops with a GPS that wanders by 5 to 8 m, and is
  thrown up to 500 m for up to 17 s.
- That each plume comes out as its own peak, on drawn drives with halts and breaks in the log.
- That ground counts in a queue. The tests draw moves of 4 to 130 m at 0.2 to 15 m/s, with waits of up
  to two minutes, and check the three limits on short moves and that the background follows.
- That each peak is kept by one area with likely ground in its wedge, which has just its own peaks' ppm
  and passes, on drawn rows of peaks in any winds, and with drawn turns.
- That a plume whose peak goes elsewhere doesn't change when an area's passes end, on drawn turns.
- That gas in a skipped row spoils its pass and changes no peak or side, with drawn damage and delays.
- That each row is read by its own header or not at all, on drawn joins, tears and misnamed columns.
- That each lap of a block is a pass, on drawn blocks at 5 to 14 m/s.
- That gas which can't be placed is reported, with drawn gaps and throws.
- That the report of a survey that used 3.3 ppm is never an all-clear, on drawn logs with gaps, throws
  and far-off fixes. Where and when a high stretch is placed is tested on examples.
- Counting the passes that their spacing spoiled, and that a leak whose plume is over 15 m wide is never
  weakened, with drawn spacings, absent rows and delays.
- Naming the line at which the clock jumped, against a plain model on drawn shifts of the clock.
- Finding that a row is damaged or wild, and marking the air that was missed. The tests draw damaged and
  repeated rows into a log, and compare its areas with the sound log's.
- Where the sides are, finding those near a point, the share that's clear and how far the next side is,
  against a plain model on drawn maps and drives, which also have the same areas without their maps.
  The table of streets, the file and failures to write it are tested on examples.
- That later readings give a marked area the same passes, position and ppm, that the report and the file
  name just the marked areas, and that a mark leaves no trace once it's off. The tests draw puffs and
  presses of `v` into a survey, and compare it with the same readings' without the presses.
- Reading the log and the map, choosing the map's zero, the tube's shift, the wind's direction, the
  background's level on the move, measuring the distance to an area, the wedges, choosing a peak's area,
  the advice and the screen.

The tests also include hour-long simulated surveys with known leaks, and an eight-hour log of 288,000
rows through the built program, on a map of 8,000 km of streets.
