// One pass of the van by an area, from when it comes near until it has driven clear.
part of area

// A pass lasts until the van is this many meters from all of the area. That's well out of a wedge's
// reach, so one drive down a street is one pass, wherever it stops and however many peaks it meets.
pub const clear_distance = 80.0

// No throw of the GPS lasts this long, so a van that has stayed clear for it really is, however its
// track has swerved at corners.
const time_to_be_sure = 20s

// A GPS can slide by tens of meters for some seconds without a swerve. So a pass that has peaked,
// and could be counted twice, ends sooner only if the van is this many meters off.
const sure_distance = 130.0

// A pass is `unclear` if air from the area was raised but made no peak for it, or wasn't measured.
// It's `sparse` if it would have been clean, had its samples been closer together.
pub type Outcome = peak | clean | not_downwind | unclear | sparse

pub type Pass {
  pub readonly start: Moment,
  // This is none while the pass is under way.
  pub readonly end: Moment? = none,
  pub readonly peaks: List<Peak> = [],
  // The cells that its peaks have voted for.
  voted: Set<Cell> = Set(),
  // The cells that the van has been downwind of in clean air, and in air that wasn't clean.
  swept: Set<Cell> = Set(),
  fouled: Set<Cell> = Set(),
  // Whether it swept three quarters of the likely ground. That's judged when it ends.
  has_swept_enough: Bool = false,
  // Whether it can't be clean, whatever its samples show. It may have missed some air, have had a
  // peak that moved away, or have begun before the van was watching all of the area's ground.
  is_spoiled: Bool = false,
  is_sparse: Bool = false,
  // Since when the van has been clear of the area, with no break in its track.
  clear_since: Moment? = none,
  // When the van left. That becomes the end, once no plume may yet give the pass a peak.
  left_at: Moment? = none,
}

pub fn Pass.has_peak(self) -> Bool { not @peaks.is_empty() }

fn Pass.is_unclear(self) -> Bool { @is_spoiled or not @fouled.is_empty() }

// A peak counts at once. Nothing else does until the pass is over, since a peak may yet come.
pub fn Pass.outcome(self) -> Outcome? {
  if @has_peak() { return :peak }
  if @end is none { return none }
  if @is_unclear() { return :unclear }
  if not @has_swept_enough { return :not_downwind }
  if @is_sparse { :sparse } else { :clean }
}

// Returns the cells that gain a vote by the peak.
fn Pass.add_peak(edit self, peak: Peak) -> List<Cell> {
  @peaks.push(peak)
  vote(edit @voted, peak)
}

// A pass votes once for each cell in its peaks' wedges. Returns those that it hadn't voted for.
fn vote(edit voted: Set<Cell>, peak: Peak) -> List<Cell> {
  cells = peak.wedge.cells().filter(cell => not voted.has(cell))
  voted.extend(cells)
  cells
}

fn Pass.is_clear_of(self, ground: Footprint, sample: Sample) -> Bool {
  if ground.is_within(clear_distance, sample.position) { return false }
  has_stayed_clear = @clear_since is some(since) and sample.time - since >= time_to_be_sure
  is_unsure = sample.is_shaky or (@has_peak() and ground.is_within(sure_distance, sample.position))
  has_stayed_clear or not is_unsure
}
