// Brings new readings to the screen, a little at each tick.
import io
import ./app { App }
import ./logfile { LogFile }
import ./reading { MissingColumn, header }

pub const tick = 100ms

// A long log is caught up on over several ticks, so that the keys keep working.
const max_pieces_per_tick = 16

pub type Feed { path: Path, log: LogFile }

pub data Unreadable { message: Text }

// Fails now if the log is missing or isn't a log, before the screen is taken over.
pub fn Feed.open(path: Path) -> Feed {
  var feed = Feed { path, log: LogFile.new() }
  _ = feed.read_more()
  feed
}

fn Feed.read_more(edit self) -> Bool {
  @log.read_more(@path) catch e {
    fail Unreadable {
      message: match e {
        io.Error(error) => "can't read the log: {error}"
        MissingColumn(missing) => "the log has no {missing.name} column. It needs {header}"
      },
    }
  }
}

// The van doesn't stop for a logger's hiccup, so a failure is shown, and the next tick tries again.
pub fn Feed.advance(edit self, edit app: App) {
  app.silence += tick
  app.trouble = none
  @catch_up(edit app) catch unreadable { app.trouble = "Stalled: {unreadable.message}" }
  if app.silence == 0s { app.update_advice() }
}

fn Feed.catch_up(edit self, edit app: App) {
  for _ in 0..max_pieces_per_tick {
    while @log.rows.pop_front() is some(row) { app.add_row(row) }
    if not @read_more() { return }
  }
}
