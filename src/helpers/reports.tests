// Takes the report apart. Only a test of its spacing needs to read `summary` itself.
import ../app { App }
import ../reading { Reading }
import ../report { summary }
import ../streets { StreetMap }
import ../tube { Delay }
import ./replays { surveyed }

const area_heading = "area status peaks clean ppm latitude longitude within near"
const street_heading = "street clear gas open"

// The lines have single spaces between their words.
pub data Report { lines: List<Text> }

pub fn Report.read(text: Str) -> Report {
  Report { lines: text.lines().map(line => line.words().list().join(" ")) }
}

pub fn Report.of(app: App) -> Report { Report.read(summary(app)) }

// Returns each area's row as far as its ppm, and then the other lines before the table of streets.
pub fn Report.findings(self) -> List<Text> {
  end = @lines.find_where(line => line == street_heading) else @lines.size
  @lines[..end].filter(line => line != area_heading).map(line => {
    if line[0].is_digit() { line.words().list().first_items(5).join(" ") } else { "{line}" }
  })
}

// Returns the words of an area's row.
pub fn Report.area_row(self, number: Int) -> List<Text> {
  row = @lines.first_where(line => line.starts_with("{number} ")) else panic("no such area")
  row.words().map(word => "{word}")
}

// Returns the rows of the table of streets, and the totals after it.
pub fn Report.streets(self) -> List<Text> {
  heading = @lines.find_where(line => line == street_heading) else panic("no table of streets")
  copy @lines[heading + 1..]
}

// Returns the findings of a replay of this log, with no street map.
pub fn findings_of(log: [Reading], delay: Delay = 0s) -> List<Text> {
  Report.of(surveyed(log, delay, StreetMap {})).findings()
}
