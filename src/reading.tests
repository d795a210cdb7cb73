import ./headers { columns_of }

fn parse_row(row: [u8]) -> Reading { columns_of(header).parse(row) }

test "a row is read, with its methane in ppb" {
  expect parse_row("1970-01-01T00:00:01.5Z,51.5,-0.125,270,3.5,2.0456") == Reading {
    time: Moment.from_ms(1500),
    place: Place { latitude: 51.5, longitude: -0.125 },
    wind_from: 270.0,
    wind_speed: 3.5,
    methane: 2046,
  }
}

test "columns may come in any order, among others" {
  columns = columns_of("\u{feff}Methane, note,wind_speed,wind_from,longitude,latitude,TIME")
  expect columns.parse(`2.5,"left, then right", 1,2,3,4,2027-01-08T09:30:00+01:00`)
    == parse_row("2027-01-08T08:30:00Z,4,3,2,1,2.5")
}

test "a header says which column it lacks" {
  expect columns_of("time,latitude,longitude,methane") fails MissingColumn { name: "wind_from" }

  expect columns_of(`"time`) fails MissingColumn { name: "time" }
}

test "a damaged row is refused, with the reason" {
  at = "2027-01-08T09:30:00Z"
  expect parse_row(
    each("{at},51,1,0,3", "{at},51,1,0,3,2,9", "{at},\"51,1,0,3,2")
  ) fails Fault.not_csv
  expect parse_row("09:30,51,1,0,3,2") fails Fault.bad_time
  expect parse_row("{at},{each(",", "0,0", "91,1", "nan,1")},0,3,2") fails Fault.no_fix
  expect parse_row("{at},51,1,{each(",3", "361,3", "0,-1", "0,999")},2") fails Fault.bad_wind
  expect parse_row(
    "{at},51,1,0,3,{each("", "0", "-2", "1e300", "1000001")}"
  ) fails Fault.bad_methane
}

test "no bytes make the reader panic" (first: List<u8>, row: List<u8>) {
  _ = columns_of(first) catch _ {}
  _ = parse_row(row) catch _ {}
}
