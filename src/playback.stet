// Paces readings that aren't live, by their own times.

const speeds = [1, 2, 5, 10, 30, 100, 300]

// A break in the log is played as this long at most.
const max_wait = 5s

type Gear = Int where 0 <= it < speeds.size

pub type Playback {
  pub is_paused: Bool = false,
  pub has_ended: Bool = false,
  gear: Gear = 2,
  // How much of the log's time may be played now.
  allowance: Duration = 0s,
  last_played: Moment? = none,
}

pub fn Playback.new() -> Playback { Playback {} }

pub fn Playback.speed(self) -> Int { speeds[@gear] }

// Goes faster for a positive step, as far as there are speeds.
pub fn Playback.shift(edit self, step: Int) { @gear = (@gear + step).clamp(0, speeds.size - 1) }

pub fn Playback.pass_time(edit self, elapsed: Duration) {
  if not @is_paused { @allowance += elapsed * @speed() }
}

// Returns true, and counts the reading as played, if it's time for the reading at `time`.
pub fn Playback.play_if_due(edit self, time: Moment) -> Bool {
  wait = (time - (@last_played else time)).clamp(0s, max_wait)
  if @is_paused or wait > @allowance { return false }

  @allowance -= wait
  @last_played = time
  true
}

pub fn Playback.describe(self) -> Text {
  if @has_ended { "ended" } else if @is_paused { "paused" } else { "×{@speed()}" }
}
