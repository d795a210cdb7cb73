# upwind

A survey van's live street map, in the terminal. It tracks the methane background, picks out peaks,
shifts them back to where the air entered the sampling tube, and casts a wedge upwind from each.
Wedges from repeated passes build up source areas. The navigator sees which are confirmed, which were
probably passing vehicles, and which street to drive again in the wind that's blowing now.

## Running it

Build it with `stet build`, which writes tmp/main. Then:

    tmp/main demo
    tmp/main replay examples/van.csv --delay 3s --streets examples/streets.geojson
    tmp/main live examples/van.csv --delay 3s

`demo` surveys a made-up town with hidden leaks and gas-powered buses, and its driver follows the
advice. `replay` plays a finished log. `live` catches up on a log and follows it as the logger adds
rows. Nothing is saved, since the log has it all, and the areas are printed when you quit.

| Key | |
|-|-|
| ↑ ↓ | Choose an area, and show it on the map |
| w a s d, + - | Pan and zoom |
| f, o | Follow the van, or show the whole survey |
| Space, ← → | Pause a replay or the demo, and change its speed |
| x, t | In the demo, stop or start the van, and show the true leaks |
| ?, q | Show the legend, and quit |

The log is CSV with these columns, in any order and among any others:

    time,latitude,longitude,wind_from,wind_speed,methane
    2027-01-08T09:30:00Z,51.450000,-2.580000,340,3.4,2.025

The wind is the true wind, in degrees from north and m/s, and methane is in ppm. `--delay` is how long
air takes to get through the tube. `--streets` takes GeoJSON lines with a `name` property. Without it,
the map has only the van's trail, and the advice says which side of an area to pass.

## Reading the results

| Area | Passes with a peak (●) | Clean passes downwind (○) |
|-|-|-|
| `!` confirmed | two or more | fewer than that |
| `~` intermittent | two or more | more than that |
| `?` suspect | one | none or one |
| `?` suspect | two or more | as many |
| `v` vehicle | one | two or more |

A pass ends when the van is 80 m clear of the area. An area is a place to search on foot: two vehicles
at one spot can confirm one, and a large leak's plume can raise a second area further downwind.

## What's proved

- An area is confirmed only with peaks on two passes. A pass counts once however many peaks it has, and
  ends only on a sample at which the van has moved on and is clear of the area.
- Until the van moves on, no sample adds a peak, an area or a pass, and raised air at the same spot
  doesn't lift the background.
- A pass weakens an area only if it had no peak there, and clean air was carried to the van from three
  quarters of the area's likely ground. Nothing counts as carried in a calm, or to a van that's on the
  upwind side.
- An area is put down to a vehicle only after two such passes, and never once it has peaked on two.

## What's only tested

The proofs start from samples that have already been placed. Reading the log and the map, the tube's
shift, deciding that the van has moved on or is clear, the wind's direction, telling a peak from the
background, the wedges, choosing a peak's area, the advice and the screen are only tested. So is
crediting the plume that a survey ends in. The tests include hour-long simulated surveys with known
leaks, and an eight-hour log of 288,000 rows through the built program. It hasn't met a real van's data.
