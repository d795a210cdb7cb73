# upwind

upwind helps a survey crew to find leaking gas mains. The crew drives a van that logs its position, the
wind and the methane in the air, and upwind turns that log into a live street map in the terminal.

When the methane rises 10% over the background, that's a *peak*, and the gas came from somewhere in a
wedge upwind of the van. Where the wedges cross, upwind lists an *area* to search. One peak may only be a
gas-powered bus, so upwind tells the crew which street to drive again. A peak on a second *pass* confirms
the area, and two clean passes downwind of it put it down to a vehicle.

## An example

Build the program, and replay the short survey that comes with it:

    stet build
    tmp/main replay examples/van.csv --delay 3s --streets examples/streets.geojson

After about half a minute, the top right corner says "ended". Press `q`, and it prints this report:

    area  status     peaks  clean  ppm    latitude  longitude  within  near
    2     confirmed  2      0      +2.02  51.45027  -2.57610   38 m    High Street
    3     suspect    1      0      +0.81  51.45121  -2.57567   42 m    Back Lane
    1     vehicle    1      2      +0.90  51.45027  -2.57812   41 m    High Street
    street       clear  gas  open
    Back Lane    294    39   706
    High Street  383    39   618
    Kiln Road    60     0    480
    Well Road    280    0    260
    Clear: 32% of 3160 m.

Here's what a crew would do next:

- **Search area 2 on foot,** within 38 m of its position. It peaked on two passes, at up to 2.02 ppm over
  the background.
- **Drive Back Lane again,** as the screen advises. Area 3 has peaked once, so it may be a leak or a bus.
- **Leave area 1.** It peaked once, and then had two clean passes.
- **Come back in another wind.** The van smells only what's upwind of it, so each street has two *sides*
  to clear. The second table gives their meters, and only 32% of them are clear so far.

## Running a survey

    tmp/main live van.csv --delay 3s --streets streets.geojson --out results.geojson

`live` catches up on a log, and then follows it as the logger adds rows. `replay` plays a finished log,
and `tmp/main demo` surveys a made-up town. The log is CSV with these columns, in any order and among any
others:

    time,latitude,longitude,wind_from,wind_speed,methane
    2027-01-08T09:30:00Z,51.450000,-2.580000,340,3.4,2.025

The wind is in degrees from north and m/s, and must already be corrected for the van's motion. Methane is
in ppm. Logs can be joined, and each is read by its own header.

- `--delay` is how long air takes to get through the sampling tube.
- `--streets` is an optional map, as GeoJSON lines with a `name` property.
- `--out` saves the areas, high backgrounds and sides as GeoJSON when you quit. It never replaces a file.

| Key | What it does |
|-|-|
| ↑ ↓ | Choose an area, and show it on the map |
| v | Mark the chosen area as a vehicle, or take the mark off |
| w a s d, + - | Pan and zoom |
| f, o | Follow the van, or show the whole survey |
| c | Show or hide the streets' sides |
| Space, ← → | Pause a replay or the demo, and change its speed |
| x, t | In the demo, stop or start the van, and show the true leaks |
| ?, q | Show the legend, and quit |

**Drive at under 54 km/h** if you log a row each second, since a clean pass needs rows within 15 m of each
other. **Go 250 m past a peak before you turn round,** to be sure that the way back is a second pass.

**If you saw the bus** that made a peak, choose its area and press `v`. The report then says "Marked by
the crew". The mark lapses if the area gets stronger gas or peaks on a second pass, and it isn't kept for
the next run.

## Reading the results

| An area is | If its passes with a peak (●) are | And its clean passes (○) are |
|-|-|-|
| `!` confirmed | two or more | fewer than that |
| `~` intermittent | two or more | more than that |
| `?` suspect | two or more | as many |
| `?` suspect | one | none or one |
| `v` vehicle | one | two or more, or any number if the crew has marked it |

A side is *open* until the van has been downwind of it. It's then *clear* or *gas*, and it's always gas
where a leak is likely. The screen points to the next side that can be cleared in the present wind.

These warnings, on the screen and in the report, say what the areas leave out:

| Warning | What it means |
|-|-|
| High background | The background got to 3 ppm, so a leak may have made no peak |
| Couldn't place | There was gas while the van's track or the wind was unknown |
| Readings over 15 m apart | A plume could have been missed, so those passes didn't count as clean |
| Skipped | Those rows were damaged, repeated or out of order |
| Can't read the header | The rows from that line to the next sound header were skipped |
| The clock jumped ahead | The times from that line on are later than those of a row further down, which was skipped |

## Limits

The thresholds and distances have only been tried in simulation, and not on a real van's data.

**A leak can be missed.**
- Air that stays at one level for 300 to 500 m is taken for the background, and so is air that a survey
  starts in and doesn't leave within some 150 m. Under 3 ppm, that isn't reported, and can clear a side.
- The plume that a survey starts in is lost if the log has a short gap as the van pulls away.
- A weak leak is missed for some 300 m after the background falls.
- Parking overnight in a plume can lose its peak. Parking for hours while the air gets cleaner can make one.
- Two plumes are one peak unless the air between them falls to under 5% over the background. In a queue,
  they may be one unless there's 80 m of clean air between them.
- Gas in a row with a wild fix or a bad time spoils a pass, but isn't counted in "Couldn't place".
- A clear side can hide a small leak, or gas that couldn't be placed. It may have been cleared in a lull.

**A leak can be written off.**
- Passes through a high background count as clean, and so does the air of an analyzer that's stuck.
- A clean pass may leave out a quarter of an area, so a main can be written off from the next street.
- A plume that's narrower than the ground between two rows can be missed on a pass that counts as clean.

**Passes and areas can be miscounted.**
- A pass ends only while the van is moving, at least 80 m from the whole area, so waiting doesn't end it. A
  van that stops 130 m past a peak for a minute, and then comes back, is still on the same pass.
- A break in the log can join two days into one pass.
- A peak that's met in a calm can't be cleared from its own street, so it stays a suspect.
- Two buses 40 m apart on different passes can confirm one area. A large leak that's also met 120 m
  downwind is two areas, and a long row of peaks breaks into several if it peaks all along again.
- A street that's in the map twice has its meters counted twice.

**The GPS is all that there is to go by.**
- A move of under 40 m can't be told from its wander, so the map runs late in a queue.
- If it wanders by 5 to 8 m or is thrown, plumes 80 m apart are merged or listed late in up to 3 simulated
  queues in 100, and a turn at 260 m makes no second pass in up to 9. Fewer than 1 in 1,000 long stops is
  split into two peaks.
- If it slides away gently, or is thrown for over 20 s, it can misplace a peak, split a stop in two or
  confirm an area on one drive.
- If it holds its last fix, gas is placed at that fix, with no warning. If each fix is repeated for a
  second, nothing is placed at 20 m/s.

**The log and the results have limits too.**
- If the rows are over 5 s apart, they're all skipped. If the clock jumps ahead and comes back, rows are
  skipped until it catches up.
- A later header with fewer than two of the columns' names is taken for a damaged row, and its rows are
  read by the header before.
- The report doesn't say that a replay was quit early, or lost its rest because its log was replaced.
- The report can't be sent to a file with `>`, since the program needs its terminal. The file from `--out`
  has none of the warnings but the high backgrounds.
- The map is flat. In Britain, distances are out by about 2% for each 100 km north or south of where the
  van starts, so give each region a log of its own.

## What's proved

`stet prove` proves these rules, for all inputs. Those about peaks and passes start from readings that
have already been placed on the map, and go by each area's own count of its passes.

- **One pass can't confirm a leak.** A pass counts once, however many peaks it has, and it ends only after
  the van has driven 80 m clear. That leaves out the moment when an area narrows and its older peaks move
  to other areas, which can't happen until some area has finished a pass with a peak.
- **Standing in a plume is one observation.** While the van is judged to be standing, it adds no peak, area
  or pass, except for a plume that it had already left. The gas doesn't lift the background either.
- **Only a clean pass downwind weakens an area.** The van must have been downwind of three quarters of it
  in clean air, with no whiff from it, no air known to be missed, and no rows over 15 m apart there.
- **An area is a vehicle only after two clean passes, or on the crew's word,** and never while it has peaks
  on two passes.
- **Pressing `v` changes nothing that the van measured,** and a mark never covers stronger gas than its area
  had then.
- **Gas isn't dropped.** Air that's 10% over the background becomes part of a peak, unless the background
  catches up with it. Once a plume of 3.3 ppm has ended, the survey has an area, a high background or gas
  that it couldn't place. That area may be an old one, or a vehicle. Gas in a row with a wild fix or a bad
  time isn't covered.
- **A side is cleared only by clean air that came from it.** Gas from it undoes that, and it's never clear
  on the likely ground of an area that isn't a vehicle. The sides change no area.
- **A row that's found to be damaged or repeated changes no area or side,** and is counted as skipped.
- **No file is replaced,** and the program removes only one that it has just created.

## What's only tested

`stet test --scripts` checks the rest, on examples, on randomly drawn drives and on simulated surveys with
known leaks. It also runs an eight-hour log through the built program. These jobs are only tested:

- It reads the log and the map, uses the right header for each row, and finds the rows that are damaged.
- It shifts each reading back through the tube, works out the wind, and judges when the van has stopped.
- It follows the background on the move, and keeps plumes apart in a queue.
- It chooses each peak's area, and says where that lies and how far the van is from it. When an area
  narrows, each peak keeps its ground, its ppm and its pass, and no pass is counted twice.
- It notices that air was missed, and lets gas in a skipped row spoil a pass.
- It goes on measuring a marked area just as if it had no mark.
- It finds the sides that are near the van or an area, and adds up their meters.
- It hands readings from each of these stages to the next.
- It gives the advice, and puts the results and the warnings on the screen, in the report and in the file.
