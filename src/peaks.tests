import ./reading { Methane }
import ./tube { Progress }
import ./helpers/samples { at, sample_at }

// Returns the peaks of a drive that has clean air for `lead` seconds, then `steps`, then clean air
// again.
fn peaks_in(steps: [(Methane, Progress)], lead: Int = 100) -> List<Peak> {
  clean = List<(Methane, Progress)>.filled(100, (2000, :moved_on))
  drive = clean[..lead] + steps + clean
  var background = Background.new(sample_at(0, drive[0].0))
  var detector = Detector.new()
  var found = List<Peak>()
  for second, (methane, progress) in drive {
    sample = sample_at(second, methane, progress)
    background.add(sample)
    if detector.add(sample, background) is some(peak) { found.push(peak) }
  }

  found
}

fn peaks_driving(levels: [Methane]) -> List<Peak> {
  peaks_in(levels.map(methane => (methane, Progress.moved_on)))
}

test "a peak is placed at its strongest sample" {
  expect peaks_driving([2300, 3500, 2600]) is [peak]
    and peak.wedge.apex == at(1010, 0)
    and peak.excess == 1500
}

test "a ripple isn't a peak" { expect peaks_driving([2100, 2199, 2100]).is_empty() }

test "a patchy plume is one peak, and two plumes are two" {
  expect peaks_driving([3000, 2000, 3000, 2120, 2120, 3000]).size == 1
  expect peaks_driving([3000, 2000, 2000, 3000]).size == 2
}

test "a lasting rise is background, and a peak on top of it is still found" {
  plateau = List<Methane>.filled(100, 2400)
  expect peaks_driving(plateau).is_empty()
  expect peaks_driving(plateau + [3000] + plateau).map(peak => peak.excess) == [600]
}

test "standing in a plume that comes and goes is one peak" (levels: List<Methane>) {
  standing: List<(Methane, Progress)> =
    levels.flat_map(methane => [(methane, Progress.same_spot), (2000, Progress.same_spot)])
  arrival: List<(Methane, Progress)> = [(5000, :moved_on)]
  expect peaks_in(arrival + standing).size == 1
}

test "a plume is found however near the start of the survey it is" {
  lead = each(0..12)
  levels: List<Methane> = [3500, 3100, 2800, 2600, 2400, 2300]
  steps = levels.first_items(each(1..7)).map(methane => (methane, Progress.moved_on))
  expect peaks_in(steps, lead) is [peak]
    and peak.wedge.apex == at(10 * lead, 0)
    and peak.excess == 1500
}

test "a peak on top of a plume that the survey starts in is measured from that plume" {
  levels: List<Methane> = [3500, 3000, 3000, 3000]
  steps = levels.map(methane => (methane, Progress.moved_on))
  expect peaks_in(steps, 0).map(peak => (peak.wedge.apex, peak.excess)) == [(at(0, 0), 500)]
}
