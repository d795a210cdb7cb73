// Which street to drive again, to settle a suspect area in the wind that's blowing now.
import ./area { Area }
import ./geometry { Bounds, Cell, Compass, Point, points_along }
import ./streets { Street }
import ./tube { Fix, stride }
import ./wind { Wind, reach }

// `spot` is the place on the street that's downwind of the most of the area. If the street is only
// downwind of part of it, a peak there can confirm the area, but clean air can't rule it out.
pub data Route { street: Text, spot: Point, can_rule_out: Bool }

// With no mapped street downwind, all that can be given is the side to pass on.
pub type Plan = drive(Route) | pass_on(Compass) | wait_for_wind

// The van `must_leave_first` if driving there now would be more of the pass that has peaked
// already.
pub data Advice { area: Int, plan: Plan, must_leave_first: Bool }

// Chooses the nearest suspect area among those that a pass would say the most about.
pub fn advise(areas: [Area], streets: [Street], van: Fix) -> Advice? {
  var suspects = List<read Area>()
  for area in areas {
    if area.status() is :suspect { suspects.push(area) }
  }

  suspects.sort_by(area => area.footprint.center.distance_to(van.position))

  var best: Advice? = none
  for area in suspects {
    plan = plan_for(area, streets, van.wind)
    advice = Advice { area: area.number, plan, must_leave_first: area.has_peaked_on_this_pass() }
    if plan.worth() == :decisive { return advice }
    if best is none or (best?.plan.worth() == :slight and plan.worth() == :partial) {
      best = advice
    }
  }

  best
}

type Worth = decisive | partial | slight

fn Plan.worth(self) -> Worth {
  :drive(route) = self else return :slight
  if route.can_rule_out { :decisive } else { :partial }
}

// What driving the whole of one street would be downwind of.
data Sweep { street: Text, cells: Set<Cell> = Set(), spot: Point, cells_at_spot: Int = 0 }

fn plan_for(area: Area, streets: [Street], wind: Wind) -> Plan {
  :blowing(breeze) = wind else return :wait_for_wind
  all = sweeps(area, streets, wind)
  best =
    all.max_by(sweep => sweep.cells.size) else return :pass_on(breeze.upwind.times(-1.0).compass())
  :drive(Route {
    street: best.street,
    spot: best.spot,
    can_rule_out: area.footprint.is_mostly_in(best.cells),
  })
}

// Returns a sweep for each street that's downwind of any of the area.
fn sweeps(area: Area, streets: [Street], wind: Wind) -> List<Sweep> {
  window = Bounds.around(area.footprint.center, area.footprint.radius() + reach)

  // Stretches with one name are one street, but each unnamed stretch is a street of its own.
  var by_street = Map<(Text, Int), Sweep>()
  for index, street in streets {
    for (start, end) in street.pieces_in(window) {
      for spot in points_along(start, end, stride) {
        cells = area.footprint.upwind_of(spot, wind)
        if cells.is_empty() { continue }

        key: (Text, Int) = (street.name, if street.name.is_empty() { index } else { 0 })
        edit sweep = by_street.get_or_insert(key, Sweep { street: street.name, spot })
        sweep.cells.extend(cells)
        if cells.size > sweep.cells_at_spot {
          (sweep.spot, sweep.cells_at_spot) = (spot, cells.size)
        }
      }
    }
  }

  by_street.values()
}

pub fn Advice.sentence(self) -> Text {
  first = if @must_leave_first { "Get well clear of area {@area}, then " } else { "Area {@area}: " }
  first + match @plan {
    :drive(route) if route.can_rule_out => "drive {route.name()} again."
    :drive(route) => "try {route.name()}, though it's only partly downwind."
    :pass_on(side) => "pass it on its {side.letters} side, which is downwind."
    :wait_for_wind => "wait for a steady wind, and drive by again."
  }
}

fn Route.name(self) -> Str {
  if @street.is_empty() { "the marked street" } else { @street }
}
