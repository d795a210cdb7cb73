// The report's table of streets.
import ./report { summary }
import ./streets { StreetMap }
import ./helpers/high_street {
  clean_passes, pass_in_a_calm, pass_with_a_gap, passes_after_a_puff, passes_in_both_winds,
}
import ./helpers/logs { passes }
import ./helpers/replays { surveyed }
import ./helpers/reports { Report }
import ./helpers/samples { at, origin }

test "one pass clears one side of one street" {
  expect summary(surveyed(clean_passes(1))).lines() == [
    "No peaks were found.",
    "street       clear  gas  open",
    "High Street  995    0    995",
    "Not reached: 1 street, 990 m.",
    "Clear: 33% of 2980 m.",
  ]
}

test "a second pass in the opposite wind clears the other, and the share is rounded down" {
  expect Report.of(surveyed(passes_in_both_winds())).streets()
    == ["High Street 1990 0 0", "Not reached: 1 street, 990 m.", "Clear: 66% of 2980 m."]
}

test "a pass in a calm, or with rows 22 m apart, reaches no street" {
  log = each(pass_in_a_calm(), passes(1, (_, _) => 2000, 22, 2s))
  expect summary(surveyed(log)).lines()
    == ["No peaks were found.", "Not reached: 2 streets, 2980 m.", "Clear: 0% of 2980 m."]
}

test "a puff leaves gas until it's put down to a vehicle" {
  (count, lengths) = each((1, "965 30 995"), (2, "965 30 995"), (3, "995 0 995"))
  expect Report.of(surveyed(passes_after_a_puff(count))).streets()[0] == "High Street {lengths}"
}

test "a pass in a high stretch is all gas" {
  expect Report.of(surveyed(passes(1, (_, _) => 4500))).streets()[0] == "High Street 0 995 995"
}

test "air that's raised but makes no peak is gas, until a later pass finds it clean" {
  (raised, lengths) = each((2, "886 109 995"), (1, "995 0 995"))
  app = surveyed(passes(2, (pass, east) => if pass == raised and 400 <= east <= 500 {
    2140
  } else {
    2000
  }))

  expect app.survey.evidence.areas.is_empty()
    and Report.of(app).streets()[0] == "High Street {lengths}"
}

test "a gap in the log leaves its sides open, and those whose air was in the tube" {
  (delay, lengths) = each((0s, "806 0 1184"), (4s, "766 0 1224"))
  expect Report.of(surveyed(pass_with_a_gap(), delay)).streets()[0] == "High Street {lengths}"
}

fn map_of(lines: [(Str, Int, Int, Int)]) -> StreetMap {
  streets =
    lines.map(((name, from, to, north)) => Street.new(name, [at(from, north), at(to, north)]))
  StreetMap { origin, streets }
}

test "lines with one name are one street, and the most open come first, and then by name" {
  map = map_of([
    ("Well Road", 0, 100, 0),
    ("", 100, 130, 0),
    ("Kiln Road", 200, 300, 0),
    ("Mill Lane", 300, 310, 0),
    ("", 400, 440, 0),
    ("Mill Lane", 0, 50, 500),
    ("Nowhere", 7, 7, 0),
  ])
  expect Report.of(surveyed(clean_passes(1), map: map)).streets() == [
    "Mill Lane 10 0 110",
    "Kiln Road 100 0 100",
    "Well Road 100 0 100",
    "(unnamed) 70 0 70",
    "Clear: 42% of 660 m.",
  ]
}

type Meters = Int where 1 <= it <= 999

test "one side of any street is 50%, and both are 100%" (length: Meters) {
  map = map_of([("A", 0, length, 0)])
  for (log, share) in [(clean_passes(1), 50), (passes_in_both_winds(), 100)] {
    expect Report.of(surveyed(log, map: map)).streets()[1..]
      == ["Clear: {share}% of {2 * length} m."]
  }
}

test "with no streets, or none with any length, the report has no table" {
  map = each(StreetMap {}, map_of([("Nowhere", 7, 7, 0)]))
  expect summary(surveyed(clean_passes(1), map: map)) == "No peaks were found.\n"
}
