// Puts the results into GeoJSON, for the office's GIS. Numbers are rounded as in the report.
import json
import time
import ./app { App }
import ./area { Area }
import ./coverage { whole_meters }
import ./geometry { Place, Point }
import ./report { place_of, ppm, spread }
import ./sides { State, each_span }
import ./stretches { BackgroundLevel }
import ./verges { Micrometers, Verge }

pub fn feature_collection(app: App) -> Text {
  var features = app.ranking().map(number => area_feature(app, app.area(number)))
  for top in app.survey.stretches.tops { features.push(high_feature(top)) }
  for run in runs_of(app.sides.verges.all, app.side_states()) {
    features.push(side_feature(app, run))
  }

  json.object().text("type", "FeatureCollection").raw_list("features", features).finish() + "\n"
}

fn area_feature(app: App, area: Area) -> Text {
  place = place_of(app, area)
  var properties = json.object()
    .text("kind", "area")
    .int("area", area.number)
    .text("status", area.status().name)
    .int("peaks", area.peak_passes())
    .int("clean", area.clean_passes())
    .raw("ppm", ppm(area.strongest))
    .raw("latitude", place.latitude.to_fixed(5))
    .raw("longitude", place.longitude.to_fixed(5))
    .raw("within", spread(area))
    .text("near", app.street_near(area.footprint.center))
  if area.is_marked() { properties = properties.bool("marked", true) }
  feature("Point", position(place, 5), properties)
}

fn high_feature(top: BackgroundLevel) -> Text {
  properties = json.object()
    .text("kind", "high")
    .raw("ppm", ppm(top.level))
    .text("time", time.format(top.time))
  feature("Point", position(top.place, 5), properties)
}

// Sides in a row that are in one state, on one hand of one line.
data Run { line: Int, state: State, length: Micrometers, points: List<Point> }

// Where a street goes straight on through a point, the ends of its verges are closer than this.
const min_step = 0.01

fn runs_of(verges: [Verge], states: [State]) -> List<Run> {
  var runs = List<Run>()
  for verge in verges {
    each_span(verge, states, span => {
      (start, end) = (verge.point_at(F64(span.from)), verge.point_at(F64(span.to)))
      if verge.is_joined and edit runs.last() is some(run) and run.state == span.state {
        if run.points[run.points.size - 1].distance_to(start) > min_step { run.points.push(start) }
        run.points.push(end)
        run.length += span.length
      } else {
        runs.push(Run {
          line: verge.line,
          state: span.state,
          length: span.length,
          points: [start, end],
        })
      }
    })
  }

  runs
}

fn side_feature(app: App, run: Run) -> Text {
  origin = app.survey.origin else panic("a street map has an origin")
  properties = json.object()
    .text("kind", "side")
    .text("street", app.streets[run.line].label())
    .text("state", run.state.name)
    .int("meters", whole_meters(run.length))

  // The report's five places would move a line by up to half a meter.
  positions = run.points.map(point => position(point.on_globe(origin), 7))
  feature("LineString", json.raw_list(positions), properties)
}

fn position(place: Place, places: Int) -> Text {
  "[{place.longitude.to_fixed(places)},{place.latitude.to_fixed(places)}]"
}

fn feature(shape: Str, coordinates: Str, take properties: json.Writer) -> Text {
  json.object()
    .text("type", "Feature")
    .object("geometry", json.object().text("type", shape).raw("coordinates", coordinates))
    .object("properties", properties)
    .finish()
}
