fn air_of(fault: Fault, second: Int?, methane: Methane?) -> SkippedAir {
  row = SkippedRow { fault, time: second.map(each => Moment.from_seconds(each)), methane }
  row.air(Moment.from_seconds(10), level => level >= 2200)
}

test "gas is counted only in a new row that lacks a wind or a position" {
  fault = each(Fault.all)
  expect air_of(fault, 11, each<Methane?>(none, 2199)) == :no_gas_seen
  expect air_of(fault, each<Int?>(none, 10), 2200) == :uncounted_gas
  expect air_of(fault, 11, 2200)
    == if fault is :no_fix | :bad_wind {
      :counted_gas(Moment.from_seconds(11), 2200)
    } else {
      :uncounted_gas
    }
}

test "the worst of a hole's rows says when it spoils a pass" {
  (air, spoils) = each(
    (SkippedAir.no_gas_seen, [false, false, true]),
    (SkippedAir.uncounted_gas, [false, true, true]),
    (SkippedAir.counted_gas(Moment.epoch(), 2200), [true, true, true]),
  )
  var hole = Hole.new()
  expect not hole.spoils_passes(true, 11.0)

  for row in [:no_gas_seen, air, :no_gas_seen] { hole.add(row) }
  for index, (is_late, meters) in [(false, 11.0), (true, 10.0), (true, 11.0)] {
    expect hole.spoils_passes(is_late, meters) == spoils[index]
  }
}
