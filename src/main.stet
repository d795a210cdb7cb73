// upwind live LOG | replay LOG | demo
//
// Shows a survey van's live map of likely gas leaks, and prints the areas when the navigator quits.
import cli
import io
import screen_io { ScreenIo }
import system
import terminal
import unix { SignalKind }
import extra/term_ui as ui
import ./app { App, DemoControls }
import ./demo { Demo, tube_delay }
import ./feed { Feed, Unreadable, tick }
import ./geojson
import ./playback { Playback }
import ./report
import ./streets { StreetMap }
import ./town
import ./tube { Delay }
import ./view

// Maps likely gas leaks from a survey van's readings.
type Command =
  | live(log: cli.File, LogOptions)    // follow a log as the van's logger writes it
  | replay(log: cli.File, LogOptions)  // play a finished log, at a speed that you choose
  | demo(DemoOptions)                  // survey a made-up town

data LogOptions {
  streets: cli.File?,  // a street map, as GeoJSON
  delay: Delay,        // how long air takes to get through the sampling tube, such as 4s
  out: cli.File?,      // a new file for the results, as GeoJSON
}

data DemoOptions {
  seed: Int = 1,   // chooses the leaks and the weather
  out: cli.File?,  // a new file for the results, as GeoJSON
}

Command is cli.Cli
LogOptions is cli.Cli
DemoOptions is cli.Cli

// How long the program has to finish after a signal such as SIGTERM.
const time_to_stop = 5s

fn load_streets(file: cli.File?) -> StreetMap {
  path = (file else return StreetMap {}).path()
  StreetMap.from_geojson(io.read(path)) catch e {
    fail Unreadable { message: "can't read the street map: {e}" }
  }
}

fn start_log(log: cli.File, options: LogOptions, playback: Playback?) -> (App, Feed) {
  app = App.new(load_streets(options.streets), options.delay)
  (App { ..app, playback }, Feed.open(log.path()))
}

fn start_demo(options: DemoOptions) -> (App, Feed) {
  simulation = Demo.new(options.seed)
  controls = DemoControls { leaks: simulation.leaks.map(leak => leak.position) }
  app = App.new(town.street_map(), tube_delay)
  (App { ..app, playback: Playback.new(), demo: controls }, :demo(simulation))
}

fn start(command: Command) -> (App, Feed) {
  match command {
    :live(log, options) => start_log(log, options, none)
    :replay(log, options) => start_log(log, options, Playback.new())
    :demo(options) => start_demo(options)
  }
}

fn Command.out_path(self) -> Path? {
  match self {
    :live(_, options) | :replay(_, options) => options.out?.path()
    :demo(options) => options.out?.path()
  }
}

// Fails if the results couldn't be saved under this name now. It leaves no file, since a survey
// that's cut off by a power failure would then have an empty one in its way.
fn try_out(out: Path?) {
  path = out else return
  io.save_new(path, "")
  io.remove(path)
}

// Returns what went wrong, if the results should have been saved and weren't.
fn save_results(app: App, out: Path?) -> io.Error? {
  path = try out
  io.save_new(path, geojson.feature_collection(app)) catch e { return e }
  none
}

// Takes over the terminal, runs the view until it ends, and then puts the terminal back. Undoing a
// panic would copy the whole survey at every tick, and a restart rebuilds it from the log anyway.
fn run_on_screen(edit app: App, edit source: Feed) -> (ui.Ending, SignalKind?) {
  terminal.full_screen(time_to_stop, screen => with ScreenIo = screen.io() {
    ui.run_without_undo(
      ui.Options { uses_mouse: false },
      (edit provider) => with ui.View = edit provider {
        if ui.every("feed", tick) { source.advance(edit app) }
        view.show(edit app)
      },
    )
  })
}

fn main() -> u8 {
  // It never replaces a file, and removes only one that it has just created.
  claim never uses files except [files.read, io.save_new, io.remove]
  claim before io.remove(removed, _) { last io.save_new(path: removed) returned _ }

  command = cli.read<Command>("upwind") catch e { return cli.report(e) }
  var (app, source) = start(command) catch unreadable {
    return io.report(1, "upwind: {system.unquoted_line(unreadable.message)}")
  }

  out = command.out_path()
  try_out(out) catch e {
    return io.report(1, "upwind: can't create the file for --out: {e}")
  }

  (ending, received) = run_on_screen(edit app, edit source) catch e {
    return io.report(1, "upwind: can't use the terminal: {e}")
  }

  app.finish()

  // The file comes first, since the terminal may have been closed.
  failure = save_results(app, out)

  // If a signal stopped the program, it exits by that signal once main has returned.
  if received is some(signal) and failure is none { Signals.exit_with_signal(signal) }
  Console.print(report.summary(app).trim_end())
  if failure is some(e) {
    return io.report(1, "upwind: can't write the file for --out: {e}")
  }

  match ending {
    :quit => 0
    :interrupted => 130  // as a shell reports Ctrl-C
  }
}
