import random
import ./tube { Progress }
import ./helpers/samples { sample_at }

type Excess = Int where 200 <= it <= 1000
type Flicker = Int where 0 <= it <= 200

// Returns the background after 100 seconds of driving through air with 2 ppm.
fn settled() -> Background {
  var background = Background.new(sample_at(0, 2000))
  for second in 1..100 { background.add(sample_at(second, 2000)) }
  background
}

test "air is raised at 5% over the background, and a peak at 10%" {
  levels: List<Methane> = [1800, 1801, 2099, 2100, 2199, 2200]
  expect levels.map(methane => settled().judge(methane))
    == [:unknown, :clean, :clean, :raised, :raised, :peak]
}

test "driving through a plume doesn't lift the level" {
  var background = settled()
  for second in 100..120 { background.add(sample_at(second, 50_000)) }
  expect background.level == 2000
}

test "the level follows the van into a district with more methane" {
  var background = settled()
  for second in 100..131 { background.add(sample_at(second, 2400)) }
  expect background.level == 2400 and background.judge(2450) == :clean
}

test "long moves count for all their ground, and a plume at the end of one doesn't" {
  (every_other, level): (Methane, Methane) = each((2400, 2400), (2000, 2000))
  var background = settled()
  for second in 100..each(108, 200) {
    methane: Methane = if second % 2 == 0 { 2400 } else { every_other }
    background.add(Sample { ..sample_at(second, methane), extra_strides: 4 })
  }

  expect background.level == level
}

test "an hour in a plume doesn't lift the level" {
  var background = settled()
  progress = each(Progress.same_spot, Progress.resumed)
  for second in 100..3700 { background.add(sample_at(second, 2300, progress)) }
  expect background.level == 2000
}

test "a parked van follows a slow drift" {
  var background = settled()
  for second in 100..7300 {
    methane = 2000 + second / 20
    background.add(sample_at(second, methane, :same_spot))
    expect background.judge(methane) == :clean
  }
}

test "a plume that the survey starts in isn't taken for clean air" {
  var background = Background.new(sample_at(0, 9000))
  for second in 1..600 { background.add(sample_at(second, 9000, :same_spot)) }
  expect background.judge(9000) == :unknown

  background.add(sample_at(600, 2000))
  expect background.level == 2000
}

test "the next day starts afresh" {
  var background = settled()
  background.add(sample_at(86_400, 2500, :relocated))
  expect background.level == 2500 and background.judge(2500) == :unknown
}

test "the next day at the same spot starts afresh, unless there's gas there" {
  (methane, level): (Methane, Methane) = each((1700, 1700), (2050, 2050), (2100, 2000))
  var background = settled()
  background.add(sample_at(86_400, methane, :resumed))
  expect background.level == level
}

test "a plume that the van meets in its first few meters doesn't lift the level" {
  var background = Background.new(sample_at(0, 2000))
  for second in 1..4 { background.add(sample_at(second, 3000)) }
  expect background.level == 2000
}

test "the level of a full window is its median" {
  var background = settled()
  for second in 100..161 { background.add(sample_at(second, 2000 + second * 7 % 61)) }
  expect background.level == 2030
}

test "the lulls of a plume don't lift the level bit by bit" (
  seed: u32,
  excess: Excess,
  flicker: Flicker,
) {
  var background = settled(), rng = random.new(seed)
  background.add(sample_at(100, 2000 + excess))
  for second in 101..3 * 3600 {
    gas = (F64(excess) + F64(flicker) * rng.normal()).to_int_clamped(0, 5000)
    background.add(sample_at(second, 2000 + gas, :same_spot))
  }

  expect background.level == 2000
}

test "a van that has left a plume follows the drift again" {
  var background = settled()
  background.add(sample_at(100, 3000))
  background.add(sample_at(101, 2000))
  for second in 102..2000 { background.add(sample_at(second, 2050, :same_spot)) }
  expect background.level == 2050
}
