// Narrows areas that were made of a row of peaks, and looks for the peaks that they leave out.
import ./app { App }
import ./high_street { areas_over, drive, passes, surveyed }
import ./reading { Reading }
import ./report { summary }

test "the far end of a row stays on the list when the near end peaks again" {
  log = drive([(-300, 0), (1300, 0), (1300, 300), (300, 300), (300, -300)], (leg, east) => {
    match (leg, east) {
      (1, 300 | 360 | 420 | 480 | 540) => 3500
      (1, 600) => 50_000
      else => 2000
    }
  })

  // Row 640 is where the van crosses High Street.
  var rows = log.map(row => Reading { ..row, wind_from: 90.0 })
  rows[640].methane = 3500
  app = surveyed(rows)
  expect areas_over(app, 330, 0) == ["confirmed 2 0 +1.50"]
  for east in 600..=655 by 5 { expect areas_over(app, east, 0) == ["suspect 1 0 +48.00"] }
  expect app.survey.evidence.areas.size == 2
}

// The first pass has a row of puffs from 500 to 620 m, and the others have them at these places.
fn after_a_row(later: [List<Int>]) -> App {
  surveyed(passes(1 + later.size, (pass, east) => {
    has_puff = if pass == 1 { east is 500 | 540 | 580 | 620 } else { later[pass - 2].has(east) }
    if has_puff { 3500 } else { 2000 }
  }))
}

test "both ends of a row are confirmed if both peak again, and neither can be written off" {
  expect after_a_row([]).survey.evidence.areas is [row] and row.status() == :suspect

  var app = after_a_row([[620, 500]])
  for number in app.ranking() {
    app.selected = number
    app.toggle_mark()
  }

  east = each(500, 620)
  expect areas_over(app, east, 30) == ["confirmed 2 0 +1.50"]
  expect not summary(app).contains("Marked")
  expect areas_over(after_a_row([[620, 500], [], []]), east, 30) == ["suspect 2 2 +1.50"]
}
