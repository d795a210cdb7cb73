// What the van's air has shown about each side of the streets.
import ./area { Area }
import ./background { Background }
import ./geometry { Point, cell_size }
import ./streets { Street }
import ./tube { Sample }
import ./verges { Micrometers, Side, Verge, Verges }
import ./wind { Wind, reach }

pub type State = clear | gas | open

// A sample's word on all the sides that it was downwind of.
pub data Finding { position: Point, wind: Wind, state: State }

// Returns none for a sample that changes no side.
pub fn finding_of(sample: Sample, background: Background, is_in_high_stretch: Bool) -> Finding? {
  // Gas always counts, and only clean air with no leap before it clears.
  spec is_gas = is_in_high_stretch or sample.methane * 100 >= background.level * 105
  spec is_clean = background.is_settled() and sample.methane * 100 > background.level * 90
  claim if result is some(finding) {
    identical(finding.position, sample.position)
      and identical(finding.wind, sample.wind)
      and if is_gas {
        finding.state is :gas
      } else {
        finding.state is :clear and is_clean and sample.leap is none
      }
  } else {
    not is_gas and not (is_clean and sample.leap is none)
  }

  air = background.judge(sample.methane)
  state: State = if is_in_high_stretch or air is :peak | :raised {
    :gas
  } else if air is :clean and sample.leap is none {
    :clear
  } else {
    return none
  }

  Finding { position: sample.position, wind: sample.wind, state }
}

pub type Sides {
  pub readonly verges: Verges,
  // The latest finding for each side, by its number. It leaves out the areas, which come and go.
  found: List<State>,
}

pub fn Sides.new(streets: [Street]) -> Sides {
  claim every state in result.found { state is :open }

  verges = Verges.new(streets)
  Sides { found: List.filled(verges.side_count, State.open), verges }
}

pub fn Sides.is_empty(self) -> Bool { @found.is_empty() }

pub fn Sides.add(edit self, finding: Finding) {
  claim identical(@verges, old @verges) and @found.size == old @found.size

  // A side changes only if the van was downwind of it.
  claim every number, state in @found {
    state == (old @found)[number]
      or (state == finding.state and @verges.sides_near(finding.position, 60.0).any(side => {
        side.number == number and finding.wind.carries(side.point, finding.position)
      }))
  }

  // No side that the van was downwind of stays as it was, so none stays clear after gas.
  claim every side in @verges.sides_near(finding.position, 60.0) {
    if finding.wind.carries(side.point, finding.position) {
      @found.get(side.number) == finding.state
    }
  }

  for side in @verges.sides_near(finding.position, reach) {
    if finding.wind.carries(side.point, finding.position) { @found[side.number] = finding.state }
  }
}

// Returns each side's state, by its number.
pub fn Sides.states(self, areas: [Area]) -> List<State> {
  // The areas make no side clear, or open.
  claim result.size == @found.size
  claim every number, state in result { state == @found[number] or state is :gas }

  // No side is clear where a leak is suspected, intermittent or confirmed.
  claim every area in areas {
    area.status() is :vehicle or every side in @sides_around(area) {
      if area.footprint.likely.has(side.point.cell()) { result.get(side.number) == :gas }
    }
  }

  var states = copy @found
  for area in areas {
    if area.status() is :vehicle { continue }

    for side in @sides_around(area) {
      if area.footprint.likely.has(side.point.cell()) { states[side.number] = :gas }
    }
  }

  states
}

fn Sides.sides_around(self, area: Area) -> List<Side> {
  @verges.sides_near(area.footprint.center, area.footprint.radius() + cell_size)
}

// Some pieces of a verge in a row, from `from` up to `to`, whose sides are in one state.
pub data Span { from: Int, to: Int, length: Micrometers, state: State }

// Visits the longest spans that a verge can be cut into, in order.
pub fn each_span(verge: Verge, states: [State], visit: fn(Span)) {
  own = states[verge.first..verge.first + verge.count]
  var from = 0
  while from < own.size {
    state = own[from]
    count = own[from..].find_where(other => other != state) else own.size - from
    visit(Span { from, to: from + count, length: count * verge.piece_length, state })
    from += count
  }
}
