import ./helpers/samples { at }

fn collection(features: [Str]) -> Text {
  `{"type":"FeatureCollection","features":[` + features.join(",") + "]\}"
}

fn feature(properties: Str, kind: Str, coordinates: Str) -> Text {
  `{"properties":`
    + properties
    + `,"geometry":{"type":"`
    + kind
    + `","coordinates":`
    + coordinates
    + `}}`
}

test "lines become streets, measured from the first point, and the rest is left out" {
  map = StreetMap.from_geojson(collection([
    feature(`{"name":"Pump"}`, "Point", "[5,5]"),
    `{"properties":null,"geometry":null}`,
    feature(`{"name":"Mill Lane"}`, "LineString", "[[10,60],[10,60.001,35.5]]"),
    feature("null", "MultiLineString", "[[[10,60],[10.001,60]],[],[[10.002,60],[10.003,60]]]"),
  ]))
  expect map.origin == Place { latitude: 60.0, longitude: 10.0 }
  expect map.streets.map(street => street.name) == ["Mill Lane", "", ""]
  expect map.streets[0].points[1].north.is_near(111.2, 0.1)
}

test "a map that can't be used is refused" {
  expect StreetMap.from_geojson(collection([])) fails MapError.no_streets
  expect StreetMap.from_geojson(collection([
    feature("null", "LineString", each("[[1]]", "[[10,91]]")),
  ])) fails MapError.bad_position(1)
  expect StreetMap.from_geojson(each("", "[]", "time,latitude")) fails json.Error { .. }
}

test "a place is named after the nearest street that has a name" {
  streets = [
    Street.new("Far Road", [at(-500, 60), at(500, 60)]),
    Street.new("Near Road", [at(-500, -30), at(500, -30)]),
    Street.new("", [at(0, -500), at(0, 500)]),
  ]
  expect nearest_name(streets, at(0, 0)) == "Near Road"
    and nearest_name(streets, at(0, 200)) is none
}
