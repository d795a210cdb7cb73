import ./drives { Van }
import ./samples { at }
import ./survey { Survey }

type Second = Int where 0 <= it <= 60
type Meters = Int where 0 <= it <= 500
type Speed = Int where 0 <= it <= 15
type Upsets = List<Upset> where it.size <= 3

// From `start`, for this many seconds, the logger is off or else the GPS is thrown.
data Upset { start: Second, seconds: Second, throw: Meters? }

test "all the gas in a log is in the report, as a peak or else as a warning" (
  upsets: Upsets,
  speed: Speed,
  puff: Second,
  seconds_after: Second,
) {
  var van = Van { ..Van.new(), survey: Survey.new(none, each(3s, 10m)) }
  van.drive_to(0)
  for second in 0..=puff + seconds_after {
    upset = upsets.first_where(each => each.start <= second < each.start + each.seconds)
    van.is_logging = upset is none or upset?.throw is not none
    van.gps_error = at(0, upset?.throw else 0)
    van.east += speed
    van.breathe(if second == puff { 30_000 } else { 2000 })
  }

  var app = App { survey: van.survey, streets: [] }
  app.finish()
  report = summary(app)
  told = ["+28.00", "30.00 ppm"].count(text => report.contains(text))
  expect told == if van.log.contains(",30\n") { 1 } else { 0 }
}
