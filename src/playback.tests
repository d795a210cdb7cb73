// Returns how many of the readings at these seconds are played once `elapsed` has passed.
fn Playback.count_played(edit self, elapsed: Duration, seconds: [Int]) -> Int {
  @pass_time(elapsed)
  for count, second in seconds {
    if not @play_if_due(Moment.from_seconds(second)) { return count }
  }

  seconds.size
}

test "readings are played at the chosen speed" {
  var playback = Playback.new()
  expect playback.count_played(400ms, [0, 1, 2, 3, 4]) == 3
  for _ in 0..9 { playback.shift(-1) }
  expect playback.count_played(1s, [3, 4]) == 1
}

test "time that's spent paused isn't made up for" {
  var playback = Playback { is_paused: true }
  expect playback.count_played(1h, [0, 1]) == 0
  playback.is_paused = false
  expect playback.count_played(0s, [0, 1]) == 1
}

test "a break or a wild date doesn't hold it up" {
  var playback = Playback.new()
  expect playback.count_played(1200ms, [0, 9_000_000_000, 1, 2, 3]) == 4
}
