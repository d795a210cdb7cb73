// Adds up the sides' states: for the whole map, and for each street.
import ./next_side { NextSide, next_side }
import ./sides { State }
import ./streets { Street }
import ./tube { Fix }
import ./verges { Micrometers, Verge, meter }

// What the screen shows of the sides. `states` has each side's, by its number.
pub data Coverage { states: List<State>, percent_clear: Int, next: NextSide? }

pub fn Coverage.of(verges: [Verge], take states: List<State>, van: Fix?) -> Coverage {
  require not verges.is_empty()

  next = if van is some(fix) { next_side(verges, states, fix) } else { none }
  Coverage { percent_clear: Tally.of(verges, states).percent_clear(), next, states }
}

// The lengths of some sides, by their state.
pub data Tally { clear: Micrometers = 0, gas: Micrometers = 0, open: Micrometers = 0 }

fn Tally.add(edit self, verge: Verge, states: [State]) {
  for state in states[verge.first..verge.first + verge.count] {
    match state {
      :clear => @clear += verge.piece_length
      :gas => @gas += verge.piece_length
      :open => @open += verge.piece_length
    }
  }
}

pub fn Tally.of(verges: [Verge], states: [State]) -> Tally {
  var tally = Tally {}
  for verge in verges { tally.add(verge, states) }
  tally
}

pub fn Tally.total(self) -> Micrometers { @clear + @gas + @open }

pub fn Tally.is_reached(self) -> Bool { @clear + @gas > 0 }

pub fn Tally.percent_clear(self) -> Int {
  @clear.mul_div(100, @total(), :floor) else panic("only a map with sides has a share")
}

pub fn whole_meters(length: Micrometers) -> Int { (length + meter / 2) / meter }

// Returns a tally for each street that has sides, with the most open first, and then by name.
pub fn by_street(streets: [Street], verges: [Verge], states: [State]) -> List<(Text, Tally)> {
  var tallies = Map<Text, Tally>()
  for verge in verges {
    tallies.get_or_insert(streets[verge.line].label(), Tally {}).add(verge, states)
  }

  tallies
    .map((name, tally) => (name, tally))
    .sorted_by(((name, tally)) => (-whole_meters(tally.open), name[..]))
}
