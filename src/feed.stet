// Brings new readings to the screen, a little at each tick.
import io
import ./app { App }
import ./demo { Demo }
import ./logfile { LogFile }
import ./reading { MissingColumn, header }

pub const tick = 100ms

// A long log is caught up on over several ticks, so that the keys keep working.
const max_pieces_per_tick = 16

pub type Feed = log(LogFeed) | demo(Demo)

pub type LogFeed { path: Path, log: LogFile }

pub data Unreadable { message: Text }

// Fails now if the log is missing or isn't a log, before the screen is taken over.
pub fn Feed.open(path: Path) -> Feed {
  var source = LogFeed { path, log: LogFile.new() }
  _ = source.read_more()
  :log(source)
}

pub fn Feed.advance(edit self, edit app: App) {
  if edit app.playback is some(playback) {
    if playback.has_ended { return }
    playback.pass_time(tick)
  }

  app.silence += tick
  app.trouble = none
  match edit self {
    :demo(demo) => play_demo(edit demo, edit app)

    // The van doesn't stop for a logger's hiccup, so a failure is shown, and the next tick tries
    // again.
    :log(source) => source.catch_up(edit app) catch unreadable {
      app.trouble = "Stalled: {unreadable.message}"
    }
  }

  if app.silence == 0s { app.update_advice_and_coverage() }
}

fn play_demo(edit demo: Demo, edit app: App) {
  goal = app.advised_route()?.spot
  is_stopped = app.demo?.is_van_stopped == true
  while app.is_due(demo.next_time()) {
    app.add_reading(demo.next_reading(goal, is_stopped)) catch _ {
      panic("the demo's clock only goes forward")
    }
  }
}

fn LogFeed.read_more(edit self) -> Bool {
  @log.read_more(@path) catch e {
    match e {
      io.Error(error) => fail Unreadable { message: "can't read the log: {error}" }
      MissingColumn(missing) => fail lacking(missing)
    }
  }
}

fn lacking(missing: MissingColumn) -> Unreadable {
  Unreadable { message: "the log has no {missing.name} column. It needs {header}" }
}

fn LogFeed.catch_up(edit self, edit app: App) {
  for _ in 0..max_pieces_per_tick {
    while @log.rows.first() is some(row) {
      if row.content is :reading(reading) and not app.is_due(reading.time) { return }
      app.add_row(row)
      @log.rows.pop_front()
    }

    if not @read_more() { return @reach_end(edit app) }
  }

  if app.playback is none { app.trouble = "Still catching up on the log." }
}

// A live log may yet grow, but a replay is over once its last row is in.
fn LogFeed.reach_end(edit self, edit app: App) {
  edit playback = app.playback else return
  @log.finish() catch missing {
    playback.has_ended = true
    fail lacking(missing)
  }

  if not @log.rows.is_empty() { return }

  playback.has_ended = true
  app.finish()
  app.update_advice_and_coverage()
}
