import ./streets { Street, StreetMap }
import ./helpers/high_street { clean_passes, passes_after_a_puff }
import ./helpers/logs { passes }
import ./helpers/replays { surveyed }
import ./helpers/reports { Report }
import ./helpers/samples { at, origin }

// Returns the geometry and the properties of each feature of this kind, as JSON.
fn features_of(app: App, kind: Str) -> List<(Text, Text)> {
  document = json.parse(feature_collection(app))
  expect document.at("type").text() == "FeatureCollection"

  var found = List<(Text, Text)>()
  for each in document.at("features").items() {
    expect each.at("type").text() == "Feature"
    if each.at("properties").at("kind").text() == kind {
      found.push((each.at("geometry").json(), each.at("properties").json()))
    }
  }

  found
}

// Returns each side feature's properties, and its line in meters east and north.
fn sides_of(app: App) -> List<Text> {
  features_of(app, "side").map(((geometry, properties)) => {
    (shape, values) = (json.parse(geometry), json.parse(properties))
    expect shape.at("type").text() == "LineString"
    points = shape.at("coordinates").decode<List<(F64, F64)>>().map(((longitude, latitude)) => {
      point = Place { latitude, longitude }.on_map(origin)
      [point.east, point.north].map(meters => "{(meters + 0.5).floor()}").join(",")
    })

    "{values.at("street").text()} {values.at("state").text()} {values.at("meters").int()}: "
      + points.join(" ")
  })
}

test "one pass gives four sides, 15 m off their streets" {
  app = surveyed(clean_passes(1))
  expect features_of(app, "area").is_empty() and features_of(app, "high").is_empty()
  expect sides_of(app) == [
    "High Street clear 995: 0,15 995,15",
    "High Street open 995: 0,-15 995,-15",
    "Back Lane open 495: 0,215 495,215",
    "Back Lane open 495: 0,185 495,185",
  ]
}

test "a run goes on round a corner, and ends with its state or its line" {
  streets = [
    Street.new("", [at(0, 0), at(50, 0), at(100, 0), at(100, 100)]),
    Street.new("\"A\"", [at(100, 100), at(100, 200)]),
  ]
  expect sides_of(surveyed(clean_passes(1), map: StreetMap { origin, streets })) == [
    "(unnamed) clear 160: 0,15 50,15 100,15 85,0 85,60",
    "(unnamed) open 40: 85,60 85,100",
    "(unnamed) open 100: 0,-15 50,-15 100,-15",
    "(unnamed) clear 60: 115,0 115,60",
    "(unnamed) open 40: 115,60 115,100",
    "\"A\" open 100: 85,100 85,200",
    "\"A\" open 100: 115,100 115,200",
  ]
}

test "an area has the table's columns, with numbers as numbers" {
  (count, status) = each((1, "suspect"), (2, "suspect"), (3, "vehicle"))
  app = surveyed(passes_after_a_puff(count))
  expect Report.of(app).lines[1]
    == "1 {status} 1 {count - 1} +1.50 51.50027 -0.09278 38 m High Street"

  [(geometry, properties)] = features_of(app, "area") else panic("there's one area")
  expect geometry == `{"type":"Point","coordinates":[-0.09278,51.50027]}`
  expect properties
    == `{"kind":"area","area":1,"status":"`
      + "{status}\",\"peaks\":1,\"clean\":{count - 1},"
      + `"ppm":1.50,"latitude":51.50027,"longitude":-0.09278,"within":38,"near":"High Street"}`
  expect sides_of(app).has("High Street gas 30: 488,15 517,15") == (status == "suspect")
}

test "only a marked area has the property, even if its passes would make it a vehicle" {
  var app = surveyed(passes_after_a_puff(each(1, 3)))
  app.select_next(1)
  before = feature_collection(app)
  app.toggle_mark()
  expect features_of(app, "area") is [(_, properties)]
    and properties.contains(`"status":"vehicle"`)
    and properties.ends_with(`"near":"High Street","marked":true}`)

  app.toggle_mark()
  expect feature_collection(app) == before and not before.contains("marked")
}

test "a high stretch has its level and its time" {
  expect features_of(surveyed(passes(1, (_, _) => 4500)), "high") == [
    (
      `{"type":"Point","coordinates":[-0.10433,51.50000]}`,
      `{"kind":"high","ppm":4.50,"time":"1970-01-01T00:00:00.000Z"}`,
    ),
  ]
}

test "without a street map there are no sides" {
  app = surveyed(passes_after_a_puff(1), map: StreetMap {})
  expect features_of(app, "area").size == 1 and sides_of(app).is_empty()
  expect feature_collection(surveyed([], map: StreetMap {})).trim()
    == `{"type":"FeatureCollection","features":[]}`
}
