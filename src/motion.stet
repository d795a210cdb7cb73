// Decides whether the van has really moved on. A city's GPS makes strides of its own, so when the
// van isn't plainly driving, samples are held back until its track shows which it was.
import ./gait { Gait, Pace }
import ./geometry { Point }
import ./tube { Sample, gps_error, stride }

// A van is still at its spot while its fixes are within this many meters.
const leeway = 40.0

// A spot follows the van's fixes for at most this many meters, so that a van which creeps away
// can't take it along.
const max_drag = 20.0

// A van that isn't driving steadily has left its spot once it's been away for this long.
const max_throw = 20s

// When the survey ends sooner than that, a move counts if it's this many meters long, and was never
// faster than this, in m/s.
const min_last_move = 65.0
const max_last_speed = 28.0

data Step { sample: Sample, pace: Pace, is_jump: Bool, speed: F64 }

// A `slow` van may be crawling, turning or stopping. Once it has `stopped`, no stride counts until
// it has left its spot, and then the way out counts as one move.
type State = driving | slow | stopped

pub type Motion {
  gait: Gait,
  last: Sample,
  state: State = :slow,
  // Where the van last moved on to.
  anchor: Point,
  // The anchor, averaged with the fixes since, of which there are `fixes`.
  spot: Point,
  fixes: Int = 1,
  // The latest fix at the spot that wasn't a stride to or from a throw. In a queue, it's well ahead
  // of the spot.
  last_sure: Point,
  // The steps that may be the start of a drive, oldest first.
  held: List<Step> = [],
  // The samples of throws that ended before they could be believed.
  dropped: List<Sample> = [],
}

pub fn Motion.new(first: Sample) -> Motion {
  start = first.position
  Motion { gait: Gait.new(first), last: first, anchor: start, spot: start, last_sure: start }
}

spec fn is_near(sample: Sample, spot: Point) -> Bool { sample.position.distance_to(spot) <= 40.0 }

spec fn stands(samples: [Sample]) -> Bool {
  every sample in samples { sample.progress is :same_spot | :resumed }
}

// Takes a sample with the progress that the GPS gives it. Returns the samples that are now settled,
// in order, with the progress that the van really made.
pub fn Motion.add(edit self, sample: Sample) -> List<Sample> {
  // A van that has stopped stays stopped while its fixes are within 40 m, however they wander.
  claim if old @state is :stopped and is_near(sample, old @spot) {
    stands(result) and @state is :stopped and @held.is_empty()
  }

  // Nor does it move on by being thrown, however far, for under 20 s.
  claim if old @state is :stopped
      and not @gait.is_steady()
      and every step in old @held { sample.time - step.sample.time < 20s } {
    stands(result) and @state is :stopped
  }

  // A steady drive is passed on at once, as it is.
  claim if old @state is :driving and (old @held).is_empty() and @gait.is_steady() {
    result is [only]
      and only.progress == sample.progress
      and only.time == sample.time
      and only.methane == sample.methane
      and identical(only.position, sample.position)
  }

  var settled = List<Sample>()
  @follow(@next_step(sample), edit settled)
  while @first_away() is some(first) and sample.time - @held[first].sample.time >= max_throw {
    @leave_spot(first, edit settled)
  }

  settled
}

// Says whether the GPS has jumped to a place that isn't yet believed.
pub fn Motion.is_thrown(self) -> Bool { @throw_start() is not none }

// Returns the samples that have turned out to have no place, since the last call.
pub fn Motion.take_dropped(edit self) -> List<Sample> { replace(edit @dropped, []) }

// Gives up on placing the samples that are still in doubt.
pub fn Motion.drop_held(edit self) {
  for step in replace(edit @held, []) { @dropped.push(step.sample) }
}

// Returns the samples that are still in doubt when the survey ends. Their air counts, but not
// their strides, unless those have made a long move.
pub fn Motion.finish(edit self) -> List<Sample> {
  @drop_throw()
  is_driven = @held.last() is some(last)
    and last.sample.position.distance_to(@anchor) >= min_last_move
    and @held.all(step => step.speed <= max_last_speed)
  if not is_driven {
    return replace(edit @held, []).map(step => standing(step.sample))
  }

  var settled = List<Sample>()
  @settle_as_driven(edit settled)
  settled
}

fn Motion.next_step(edit self, sample: Sample) -> Step {
  last = replace(edit @last, sample)
  meters = sample.position.distance_to(last.position)
  has_stayed = sample.progress.is_after_break and meters <= leeway
  pace = @gait.add(sample)
  judged = Sample { ..sample, is_shaky: sample.time - @gait.last_swerve < max_throw }
  Step {
    sample: if has_stayed { standing(judged) } else { judged },
    pace,
    is_jump: sample.progress is :resumed,
    speed: meters / (sample.time - last.time).float_seconds(),
  }
}

fn Motion.follow(edit self, step: Step, edit settled: List<Sample>) {
  claim if old @state is :stopped
      and stands(old settled)
      and (step.pace is not :steady or is_near(step.sample, old @spot)) {
    stands(settled) and @state is :stopped
  }

  claim if old @state is :stopped and is_near(step.sample, old @spot) { @held.is_empty() }
  claim every held in @held {
    held.sample.time == step.sample.time
      or (old @held).any(kept => kept.sample.time == held.sample.time)
  }

  claim if old @state is :driving and (old @held).is_empty() and step.pace is :steady {
    @held.is_empty() and identical(settled, old settled + [step.sample])
  }

  is_away = @is_away(step)
  if step.pace is :steady and (@state is :driving or is_away) and not @is_thrown() {
    @held.push(step)
    @settle_as_driven(edit settled)
    @state = :driving
    return
  }

  if @state is :driving { @state = :slow }
  if is_away { return @hold(step, edit settled) }

  has_come_back = @first_away() is not none
  has_led_nowhere = has_come_back or (step.pace is :broken and not @held.is_empty())
  is_stopping = @state is :slow and (step.pace is :halted or has_led_nowhere)
  if is_stopping { @state = :stopped }
  has_been_far = @has_fallen_back(step)
  @held.push(step)

  // The van may have made a quick trip after all, so what it missed at its spot is unknown.
  if has_been_far {
    @held[@held.size - 1].sample.progress = :resumed
  } else if has_come_back {
    @last_sure = step.sample.position
  }

  if @state is :stopped or @held[0].sample.progress is not :moved_on {
    @settle_as_standing(is_stopping, edit settled)
  }
}

// Takes a step that's beyond the spot. A van in a queue may stand at the edge, and a throw or a
// break that ends there isn't its way out, so that's left to the steps that follow.
fn Motion.hold(edit self, step: Step, edit settled: List<Sample>) {
  if step.sample.progress.is_after_break { @drop_throw() }

  meters = step.sample.position.distance_to(@last_sure)
  if @state is :stopped and meters <= gps_error and @has_fallen_back(step) {
    @held[@held.size - 1].sample.progress = :resumed
    @settle_as_standing(false, edit settled)
  }

  if step.sample.progress is :resumed and meters <= leeway and @held.is_empty() {
    settled.push(step.sample)
  } else {
    @held.push(step)
  }
}

fn Motion.is_away(self, step: Step) -> Bool { step.sample.position.distance_to(@spot) > leeway }

// Says whether the track has been out of the spot, and has since come back by more than wander.
fn Motion.has_fallen_back(self, step: Step) -> Bool {
  meters = step.sample.position.distance_to(@last_sure) + gps_error
  @held.any(held => @is_away(held) and held.sample.position.distance_to(@last_sure) > meters)
}

fn Motion.throw_start(self) -> Int? { @held.find_where(step => step.is_jump and @is_away(step)) }

// Forgets a track that began with a jump, and ended before it could be believed.
fn Motion.drop_throw(edit self) {
  start = @throw_start() else return
  for step in @held.split_off(start) { @dropped.push(step.sample) }
}

fn Motion.first_away(self) -> Int? { @held.find_where(step => @is_away(step)) }

// Believes the way out of the spot. The van may have stopped again since, so the steps after that
// are judged afresh.
fn Motion.leave_spot(edit self, first_away: Int, edit settled: List<Sample>) {
  later = @held.split_off(first_away + 1)
  edit arrival = @held[first_away]

  // A jump is no way to travel, but a van that's driving has traveled all the same.
  if arrival.is_jump and later.last()?.pace == :steady { arrival.sample.progress = :relocated }
  position = arrival.sample.position

  @settle_as_driven(edit settled)
  @state = :slow
  @start_spot(position)
  for step in later { @follow(step, edit settled) }
}

fn Motion.start_spot(edit self, anchor: Point) {
  (@anchor, @spot, @fixes, @last_sure) = (anchor, anchor, 1, anchor)
}

fn Motion.settle_as_driven(edit self, edit settled: List<Sample>) {
  claim if old @state is :driving {
    identical(settled, old settled + (old @held).map(step => step.sample))
  }

  // A slow van's strides count as they are, unless breaks in its track have left it none.
  has_no_stride = @state is :slow and @held[0].sample.progress is :same_spot and @is_away(@held[0])
  if @state is :stopped or has_no_stride { @held[0].sample = @way_out(@held[0].sample) }
  for step in replace(edit @held, []) {
    if step.sample.progress is not :same_spot { @start_spot(step.sample.position) }
    settled.push(step.sample)
  }
}

fn Motion.settle_as_standing(edit self, is_stopping: Bool, edit settled: List<Sample>) {
  claim if stands(old settled) { stands(settled) }

  for step in replace(edit @held, []) {
    // The air of a fix that was thrown came from where the van was before.
    if @is_away(step) {
      settled.push(Sample { ..standing(step.sample), position: @last_sure })
      continue
    }

    if step.sample.progress is :same_spot { @last_sure = step.sample.position }

    // The spot follows the van up to where it stops, and not as it pulls away.
    if is_stopping or step.pace is :halted | :broken { @drag_spot(step.sample.position) }
    settled.push(standing(step.sample))
  }
}

fn Motion.drag_spot(edit self, fix: Point) {
  @fixes += 1
  mean = @spot.part_way_to(fix, 1.0 / F64(@fixes))
  drag = mean.distance_to(@anchor)
  @spot = if drag > max_drag { @anchor.part_way_to(mean, max_drag / drag) } else { mean }
}

// The first sample beyond the spot is a move, wherever the GPS's own strides fell, and stands for
// all the ground since the last one.
fn Motion.way_out(self, sample: Sample) -> Sample {
  if sample.progress.is_after_break { return sample }
  strides = (sample.position.distance_to(@anchor) / stride).round().to_int()
    else panic("every point of the map is on the earth")

  // A standing van's wander makes swerves, but a fix that's next to a sure one wasn't thrown.
  is_shaky = sample.is_shaky and sample.position.distance_to(@last_sure) > gps_error
  Sample { ..sample, progress: :moved_on, extra_strides: strides - 1, is_shaky }
}

fn standing(sample: Sample) -> Sample {
  Sample { ..sample, progress: if sample.progress.is_after_break { :resumed } else { :same_spot } }
}
