// These tests run the real main on a fake terminal. Time is simulated, so waiting takes no time.
import json
import sockets { FakeSignals }
import system { FakeDisk, FakeEnv, FakeLog, FakeStdin, FakeStdout }
import tasks
import unix { FakeTerminal }
import ./reading { Reading }
import ./helpers/high_street { passes_after_a_puff, passes_with_puffs }
import ./helpers/logs { csv_of, csv_row, passes }
import ./helpers/reports { Report }
import ./helpers/samples { at }
import ./helpers/van { Van, van_with_two_areas }

with Env = FakeEnv { vars: Map(), arguments: ["live", "van.csv", "--delay", "3s"] },
  Fs, Disk, FileInfo, FileControl = FakeDisk.new(),
  Log = FakeLog.new(),
  Signals = FakeSignals.new(),
  Stdin = FakeStdin { input: [], stays_open: true },
  Stdout, Console = FakeStdout.new(),
  Terminal = FakeTerminal.new()

fn write_log(text: Str) { Fs.files["van.csv"] = copy text.bytes }

// Returns what was printed after the screen was put back.
fn printed() -> Report {
  Report.read(Stdout.out.utf8_lossy().cut_text("\x1b[?1049l").1 else "")
}

fn one_pass() -> Van {
  var van = Van.new()
  van.drive_to(400, [at(0, 35)])
  van
}

test "q puts the terminal back, and prints the areas" {
  run_as_written()  // If the q were lost, the program would rightly keep running.
  write_log(van_with_two_areas().log)
  Stdin.after(1s, "q")
  expect main() == 0 and Terminal.mode is :normal
  expect printed().lines[1..] == [
    "1 confirmed 2 0 +1.00 51.50031 -0.09999 38 m",
    "2 suspect 1 1 +1.00 51.50027 -0.09710 38 m",
  ]
}

test "it follows the logger, and carries on after the file has been away" {
  run_as_written()
  var van = one_pass()
  write_log(van.log)
  van.drive_to(-400, [at(0, 35)])
  Stdin.after(4s, "q")
  (code, _) = tasks.all(
    () => main(),
    () => {
      _ = tasks.sleep(1s)
      _ = Fs.files.swap_remove("van.csv")
      _ = tasks.sleep(1s)
      write_log(van.log)
    },
  )
  expect code == 0 and Stdout.out.contains("Stalled: can't read the log")
  expect printed().lines.size == 2 and printed().lines[1].starts_with("1 confirmed 2 0")
}

test "a pass that's in the log twice confirms nothing" {
  run_as_written()
  van = one_pass()
  write_log(van.log + van.log)
  Stdin.after(1s, "q")
  expect main() == 0 and printed().lines[1].starts_with("1 suspect 1 0")
  expect printed().lines[2] == "Skipped 92 rows. Line 184: its time isn't after the rows before it."
}

test "a replay keeps its pace, pauses, and takes a last row with no line ending" {
  run_as_written()
  write_log(van_with_two_areas().log + "cut sho")
  Env.arguments = ["replay", "van.csv", "--delay", "3s"]

  // At five times the speed, the first peak comes after 11 s, and the second after 15 s.
  (keys, outcome) = each(
    ([(13s, " "), (60s, "q")], (1, "1 suspect 1 0")),
    ([(1s, "\x1b[C\x1b[C\x1b[C"), (4s, "q")], (3, "1 confirmed 2 0")),
  )
  for (wait, typed) in keys { Stdin.after(wait, typed) }
  expect main() == 0
    and printed().lines.size - 1 == outcome.0
    and printed().lines[1].starts_with(outcome.1)
}

test "the demo confirms a leak, unless its van is stopped at the start" {
  run_as_written()
  Env.arguments = ["demo"]
  stop = each("", "x")
  Stdin.after(50ms, "{stop}t-----" + "\x1b[C".repeat(4))
  Stdin.after(4s, "q")
  expect main() == 0 and Stdout.out.contains("✕")
  expect printed().lines.any(line => line.contains("confirmed")) == stop.is_empty()
}

test "a log or a map that can't be used is refused at the start" {
  run_as_written()
  expect main() == 1 and Log.lines[0].contains("can't read the log")
  write_log("time,latitude,longitude\n")
  expect main() == 1 and Log.lines[1].contains("the log has no wind_from column")
  Env.arguments = ["live", "van.csv", "--delay=3s", "--streets", "van.csv"]
  expect main() == 1 and Log.lines[2].contains("can't read the street map")
  Env.arguments = ["live", "van.csv", "--delay=-1s"]
  expect main() == 2
}

test "Ctrl-C isn't a success" {
  run_as_written()
  write_log("")
  Stdin.after(1s, "\x03")
  expect main() == 130 and Stdout.out.contains("No readings were used.")
}

test "the terminal is put back after SIGTERM" {
  run_as_written()  // If the signal were lost, the program would rightly keep running.
  write_log("")
  Signals.after(1s, :term)
  _ = main()
  expect Terminal.mode is :normal and Signals.exit_signal == :term
}

test "it says so if there's no terminal" {
  run_as_written()
  write_log("")
  Terminal.attached = false
  expect main() == 1 and Log.lines.any(line => line.contains("can't use the terminal"))
}

test "gas that's met just after a gap isn't passed over in silence" {
  run_as_written()
  var van = Van.new()
  van.drive_to(-100)
  van.is_logging = false
  van.drive_to(0)
  van.breathe(30_000)
  van.is_logging = true
  van.drive_to(400)
  write_log(van.log)
  Stdin.after(1s, "q")
  expect main() == 0
    and printed().lines == [
      "No peaks were found.",
      "Couldn't place 1 reading with gas. The most was 30.00 ppm, at 00:01:00Z.",
    ]
}

test "a replay of a file with no line feeds isn't a survey with no peaks" {
  run_as_written()
  write_log(one_pass().log.replace("\n", "\r"))
  Env.arguments = ["replay", "van.csv", "--delay", "3s"]
  Stdin.after(1s, "q")
  expect main() == 0 and printed().lines[0] == "No readings were used."
  expect printed().lines[1].starts_with("Stalled: the log has no time column.")
}

test "no file without a reading is reported as free of peaks" (has_header: Bool, rest: List<u8>) {
  run_as_written()
  Fs.files["van.csv"] = concat([if has_header { Van.new().log } else { "" }, rest])
  Env.arguments = [each("live", "replay"), "van.csv", "--delay", "3s"]
  Stdin.after(1s, "q")
  expect main() == 1 or printed().lines[0] == "No readings were used."
}

// Returns the log of a confirmed leak, with so much padding that it takes some ticks to read.
fn long_log() -> Text {
  van_with_two_areas().log.replace("\n", " ".repeat(20_000) + "\n")
}

test "the report says so if a live log hadn't been caught up on" {
  run_as_written()
  write_log(long_log())
  Stdin.after(150ms, "q")
  expect main() == 0 and printed().lines.last() == "Still catching up on the log."
}

test "whenever the crew quits a live log, the report is whole or says that it isn't" {
  run_as_written()
  write_log(long_log())
  Stdin.after(50ms + 100ms * each(0..8), "q")
  expect main() == 0
  is_whole = printed().lines.last() == "2 suspect 1 1 +1.00 51.50027 -0.09710 38 m"
  expect is_whole
    or printed().lines.last() is some("Still catching up on the log." | "No readings were used.")
}

// Returns the kind of each feature in out.json.
fn kinds_saved() -> List<Text> {
  json.parse(Fs.files["out.json"])
    .at("features")
    .list(each => each.at("properties").at("kind").text())
}

test "--out saves the results of a log, however it's ended, and the report is as before" {
  run_as_written()
  write_log(one_pass().log)
  Env.arguments = [each("live", "replay"), "van.csv", "--delay", "3s", "--out", "out.json"]
  key = each("q", "\x03", "")
  if key.is_empty() { Signals.after(30s, :term) } else { Stdin.after(30s, key) }
  code = main()
  expect if key.is_empty() {
    Signals.exit_signal == :term
  } else {
    code == if key == "q" { 0 } else { 130 }
  }

  expect kinds_saved() == ["area"] and Fs.files.size == 2
  expect printed().lines.size == 2 and printed().lines[1].starts_with("1 suspect 1 0")
}

test "the demo has sides, and saves them" {
  run_as_written()
  Env.arguments = ["demo", "--out", "out.json"]
  Stdin.after(10s, "q")
  expect main() == 0 and kinds_saved().has("side")
  expect printed().lines.has("street clear gas open")
    and printed().lines.last()?.ends_with("% of 9860 m.") == true
}

test "an --out that exists or can't be created is refused before the screen is taken" {
  run_as_written()
  write_log(one_pass().log)
  Fs.denied = ["denied.json"]
  (out, reason) =
    each(("van.csv", "exists"), ("missing/out.json", "no such"), ("denied.json", "denied"))
  Env.arguments = ["live", "van.csv", "--delay", "3s", "--out", out]
  before = copy Fs.files
  expect main() == 1 and Stdout.out.is_empty() and Fs.files == before
  expect Log.lines is [line] and line.contains("can't create") and line.contains(reason)
}

test "if the file can't be written in the end, there's a report, no part of a file, and exit 1" {
  run_as_written()
  write_log(one_pass().log)
  Env.arguments = ["live", "van.csv", "--delay", "3s", "--out", "out.json"]
  (is_taken, is_signaled) = (each(false, true), each(false, true))
  if is_signaled { Signals.after(2s, :term) } else { Stdin.after(2s, "q") }
  (code, before) = tasks.all(
    () => main(),
    () => {
      _ = tasks.sleep(1s)
      if is_taken { Fs.files["out.json"] = copy "theirs".bytes } else { Fs.free_bytes = 100 }
      copy Fs.files
    },
  )
  expect code == 1 and Signals.exit_signal is none and Fs.files == before
  expect printed().lines[1].starts_with("1 suspect 1 0") and Log.lines[0].contains("can't write")
}

const down = "\x1b[B"

// Marks area 1 of a live log of one pass. The file then has each of `later`, a second apart.
fn mark_in_live_log(later: [Text], last_keys: Str = "") {
  write_log(csv_of(passes_after_a_puff(1)))
  Env.arguments = ["live", "van.csv", "--delay", "0s", "--out", "out.json"]
  Stdin.after(500ms, down + "v")
  Stdin.after(4s, last_keys + "q")
  (code, _) = tasks.all(
    () => main(),
    () => for text in later {
      _ = tasks.sleep(1s)
      write_log(text)
    },
  )
  expect code == 0 and Stdout.out.contains("[v1]")
}

fn has_saved_a_mark() -> Bool { Fs.files["out.json"].contains(`"marked":true`) }

test "a marked area's passes are still counted, and can make it a vehicle without the mark" {
  run_as_written()
  is_kept = each(true, false)
  mark_in_live_log([csv_of(passes_after_a_puff(3))], if is_kept { "" } else { "v" })
  expect printed().lines[1].starts_with("1 vehicle 1 2") and has_saved_a_mark() == is_kept
  expect printed().lines[2..].join("\n") == if is_kept { "Marked by the crew: area 1." } else { "" }
}

test "a mark outlasts a log that's emptied and written again" {
  run_as_written()
  mark_in_live_log(["", csv_of(passes_after_a_puff(1))])
  expect printed().lines is [_, area, "Marked by the crew: area 1.", skipped]
    and area.starts_with("1 vehicle 1 0")
    and skipped.starts_with("Skipped 321 rows.")
  expect has_saved_a_mark()
}

test "a mark lapses at a second pass's peak, even one that the survey ends in" {
  run_as_written()
  log = passes_with_puffs(2)

  // Row 480 is the second puff.
  mark_in_live_log([csv_of(log.first_items(each(481, log.size)))])
  expect printed().lines is [_, area]
    and area.starts_with("1 confirmed 2 0")
    and not has_saved_a_mark()
}

test "v works in a replay and in the demo, paused or not" {
  run_as_written()
  write_log(csv_of(passes_after_a_puff(1)))
  Env.arguments = each("replay van.csv --delay 0s", "demo").words().map(word => "{word}")
  is_paused = each(true, false)
  if is_paused { Stdin.after(25s, " ") }
  Stdin.after(26s, down + "v")
  Stdin.after(27s, "q")
  expect main() == 0 and Stdout.out.contains("paused") == is_paused
  expect printed().lines.has("Marked by the crew: area 1.")
  expect printed().lines.any(line => line.starts_with("1 vehicle 1 0"))
}

// Returns three passes in a wind of 2 m/s, each with a puff. The last two are in a second log with
// the last two columns swapped, and `joint` comes between the first log's last row and its rows.
fn joined_logs(joint: Str) -> Text {
  log = passes_with_puffs(3).map(row => Reading { ..row, wind_speed: 2.0 })
  swapped = log[320..960].map(row => {
    cells = csv_row(row).split(',').map(cell => "{cell}")
    "{cells[..4].join(",")},{cells[5]},{cells[4]}\n"
  })

  "{csv_of(log[..320]).trim_end()}{joint}\n{swapped.join("")}"
}

// Runs a command on a whole log.
fn findings_of_file(command: Str, text: Str) -> List<Text> {
  write_log(text)
  Env.arguments = [command, "van.csv", "--delay", "0s"]
  Stdin.after(100s, "q")
  expect main() == 0
  printed().findings()
}

test "rows after a header that lacks a column are skipped, and its line is named" {
  run_as_written()
  (joint, line) = each(
    ("time,latitude,longitude,wind_from,methane,wind_speed", 321),
    ("\ntime,latitude,longitude,wind_from,ch4,wind_speed", 322),
  )
  warning = "Can't read the header at line {line}. Mend the log there, and start again."
  report = findings_of_file(each("live", "replay"), joined_logs(joint))
  expect report[0].starts_with("1 suspect 1 0") and report[1].starts_with("Skipped 641 rows.")
  expect report[2..] == [warning]
}

test "a sound second header costs only its own line" {
  run_as_written()
  text = joined_logs("\ntime,latitude,longitude,wind_from,methane,wind_speed")
  expect findings_of_file(each("live", "replay"), text) is [area, skipped]
    and area.starts_with("1 confirmed 3 0")
    and skipped.starts_with("Skipped 1 row. Line 322:")
}

test "so does a torn row that the header in use follows" {
  run_as_written()
  log = passes_with_puffs(3)

  // That cuts it in its time, after its first comma and in its latitude.
  torn = csv_row(log[100]).first_bytes(each(10, 25, 27))
  expect findings_of_file("live", csv_of(log[..100]) + torn + csv_of(log[101..])) is [area, skipped]
    and area.starts_with("1 confirmed 3 0")
    and skipped.starts_with("Skipped 1 row. Line 102:")
}

test "rows count again after a sound header, and only the first unreadable one is named" {
  run_as_written()
  log = passes_with_puffs(3)
  text = [log[..320], log[320..480], log[480..640], log[640..]].map(part => csv_of(part))
  misnamed = text[1..3].map(part => part.replace("methane", "ch4"))
  expect findings_of_file("live", text[0] + misnamed.join("") + text[3]) is [area, skipped, warning]
    and area.starts_with("1 confirmed 2 0")
    and skipped.starts_with("Skipped 323 rows.")
    and warning.starts_with("Can't read the header at line 322.")
}

const example_log: [u8] = embed "../examples/van.csv"
const example_map: [u8] = embed "../examples/streets.geojson"
const readme: [u8] = embed "../README.md"

test "the example has a leak, a suspect and a vehicle, as README.md shows" {
  run_as_written()
  Fs.files["van.csv"] = copy example_log
  Fs.files["streets.geojson"] = copy example_map
  Env.arguments = ["replay", "van.csv", "--delay", "3s", "--streets", "streets.geojson"]
  Stdin.after(1m, "q")
  expect main() == 0
  report = printed()
  expect report.findings()
    == ["2 confirmed 2 0 +2.02", "3 suspect 1 0 +0.81", "1 vehicle 1 2 +0.90"]
  expect report.lines[1].ends_with("High Street") and report.lines[2].ends_with("Back Lane")
  expect report.lines.last() == "Clear: 32% of 3160 m."
  expect Report.read(readme.utf8_lossy()).lines.join("\n").contains(report.lines.join("\n"))
}

// README.md gives these two as limits.
test "a replay that's quit early, or whose log is replaced, doesn't say so" {
  run_as_written()
  is_replaced = each(false, true)
  write_log(csv_of(passes(5, (pass, east) => if pass == 5 and east == 500 { 3500 } else { 2000 })))
  Env.arguments = ["replay", "van.csv", "--delay", "0s"]
  Stdin.after(if is_replaced { 3m } else { 2s }, "q")
  (code, _) = tasks.all(
    () => main(),
    () => {
      _ = tasks.sleep(1s)
      if is_replaced { write_log(csv_of([])) }
    },
  )
  expect code == 0 and printed().lines == ["No peaks were found."]
}
