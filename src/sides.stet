// What the van's air has shown about each side of the streets.
import ./area { Area }
import ./background { Background }
import ./geometry { Point, cell_size }
import ./streets { Street }
import ./tube { Sample }
import ./verges { Micrometers, Verge, Verges }
import ./wind { Wind, reach }

pub type State = clear | gas | open

// A sample's word on all the sides that it was downwind of.
pub data Finding { position: Point, wind: Wind, state: State }

// Returns none for a sample that changes no side.
pub fn finding_of(sample: Sample, background: Background, is_in_high_stretch: Bool) -> Finding? {
  air = background.judge(sample.methane)
  state: State = if is_in_high_stretch or air is :peak | :raised {
    :gas
  } else if air is :clean and sample.leap is none {
    :clear
  } else {
    return none
  }

  Finding { position: sample.position, wind: sample.wind, state }
}

pub type Sides {
  pub readonly verges: Verges,
  // The latest finding for each side, by its number. It leaves out the areas, which come and go.
  found: List<State>,
}

pub fn Sides.new(streets: [Street]) -> Sides {
  verges = Verges.new(streets)
  Sides { found: List.filled(verges.side_count, State.open), verges }
}

pub fn Sides.is_empty(self) -> Bool { @found.is_empty() }

pub fn Sides.add(edit self, finding: Finding) {
  for side in @verges.sides_near(finding.position, reach) {
    if finding.wind.carries(side.point, finding.position) { @found[side.number] = finding.state }
  }
}

// Returns each side's state, by its number.
pub fn Sides.states(self, areas: [Area]) -> List<State> {
  var states = copy @found
  for area in areas {
    if area.status() is :vehicle { continue }

    ground = area.footprint
    for side in @verges.sides_near(ground.center, ground.radius() + cell_size) {
      if ground.likely.has(side.point.cell()) { states[side.number] = :gas }
    }
  }

  states
}

// Some pieces of a verge in a row, from `from` up to `to`, whose sides are in one state.
pub data Span { from: Int, to: Int, length: Micrometers, state: State }

// Visits the longest spans that a verge can be cut into, in order.
pub fn each_span(verge: Verge, states: [State], visit: fn(Span)) {
  own = states[verge.first..verge.first + verge.count]
  var from = 0
  while from < own.size {
    state = own[from]
    count = own[from..].find_where(other => other != state) else own.size - from
    visit(Span { from, to: from + count, length: count * verge.piece_length, state })
    from += count
  }
}
