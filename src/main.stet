// upwind LOG
//
// Shows a survey van's live map of likely gas leaks, and prints the areas when the navigator quits.
import cli
import io
import screen_io { ScreenIo }
import system
import terminal
import extra/term_ui as ui
import ./app { App }
import ./feed { Feed, Unreadable, tick }
import ./playback { Playback }
import ./report
import ./streets { StreetMap }
import ./tube { Delay }
import ./view

// Maps likely gas leaks from a survey van's log, and follows the log as it grows.
data Options {
  log: cli.File,       // CSV of time,latitude,longitude,wind_from,wind_speed,methane
  streets: cli.File?,  // a street map, as GeoJSON
  delay: Delay = 4s,   // how long air takes to get through the sampling tube
  replay: Bool,        // play the log from its start, at a speed that you choose
}

Options is cli.Cli { log as "LOG" }

// How long the program has to finish after a signal such as SIGTERM.
const time_to_stop = 5s

fn load_streets(file: cli.File?) -> StreetMap {
  path = (file else return StreetMap {}).path()
  StreetMap.from_geojson(io.read(path)) catch e {
    fail Unreadable { message: "can't read the street map: {e}" }
  }
}

fn start(options: Options) -> (App, Feed) {
  var app = App.new(load_streets(options.streets), options.delay)
  if options.replay { app.playback = Playback.new() }
  (app, Feed.open(options.log.path()))
}

// Takes over the terminal, runs the view until it ends, and then puts the terminal back. Undoing a
// panic would copy the whole survey at every tick, and a restart rebuilds it from the log anyway.
fn run_on_screen(edit app: App, edit source: Feed) -> ui.Ending {
  (ending, received) = terminal.full_screen(time_to_stop, screen => with ScreenIo = screen.io() {
    ui.run_without_undo(
      ui.Options { uses_mouse: false },
      (edit provider) => with ui.View = edit provider {
        if ui.every("feed", tick) { source.advance(edit app) }
        view.show(edit app)
      },
    )
  })

  // If a signal stopped the program, it exits by that signal once main has returned.
  if received is some(signal) { Signals.exit_with_signal(signal) }
  ending
}

fn main() -> u8 {
  options = cli.read<Options>("upwind") catch e { return cli.report(e) }
  var (app, source) = start(options) catch unreadable {
    return io.report(1, "upwind: {system.unquoted_line(unreadable.message)}")
  }

  ending = run_on_screen(edit app, edit source) catch e {
    return io.report(1, "upwind: can't use the terminal: {e}")
  }

  app.survey.finish()
  Console.print(report.summary(app).trim_end())
  match ending {
    :quit => 0
    :interrupted => 130  // as a shell reports Ctrl-C
  }
}
