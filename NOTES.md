# Notes

## Open questions
- **What makes two passes separate?** The spec doesn't say. Here the van has to drive more than 80 m
  clear of the whole area and come back. A U-turn nearer than that is still the same pass.
- **Can clean passes undo a confirmation?** The spec only speaks of weakening a suspect area. Here an
  area that peaked on two passes is never put down to a vehicle. If its clean passes outnumber its
  peaks, it's shown as intermittent, and stays in the results.
- **Is the logged wind already corrected for the van's own motion?** It's taken to be.
- The spec gives no numbers. The thresholds and distances are this program's guesses, and haven't been
  tried against a real survey.

## Rules that must always hold
1. An area is confirmed only by peaks on at least two separate passes.
2. Standing still in a plume counts as one observation, however long it lasts.
3. A clean pass weakens an area only when the van was downwind of it.
4. An area that peaked on two passes is never written off as a passing vehicle.
5. A peak is placed where the air entered the tube, and its wedge points upwind from there.
6. The background follows the air of the district, and doesn't swallow a plume that the van stands in.
7. A damaged or repeated row of the log never counts as evidence, and the crew is told of it.
