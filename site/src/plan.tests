import ./filter { Pick }
import ./helpers { at, call }
import ./hours { HourOfDay, whole_day }

// Leeds has two erlangs at nine, and York has three at two.
fn two_offices() -> List<Call> {
  List.filled(2, call(at(9), at(10))) + List.filled(3, call(at(14), at(15), office: "York"))
}

test "the pool's peak is recounted, and isn't the sum of the offices' peaks" {
  plan = Traffic(two_offices(), Filter {}).plan(whole_day, 100)
  expect plan.offices.map(office => office.sizing.peak.calls) == [2, 3]
  expect plan.pool.peak == Peak { at: at(14), calls: 3 }
}

// At 1%, the tables give 7 lines for two erlangs, 8 for three and 11 for five.
test "each office is sized for its own busiest hour" {
  plan = Traffic(two_offices(), Filter {}).plan(whole_day, 100)
  expect plan.offices.map(office => office.sizing.lines) == [7, 8]
  expect (plan.separate_lines(), plan.pool.lines, plan.saved_lines()) == (15, 8, 7)
  expect plan.saved_by_timing() == 3
}

test "an office that's filtered out is in neither side of the comparison" {
  filter = Filter { picks: [Pick { facet: :office, name: "Leeds" }] }
  plan = Traffic(two_offices(), filter).plan(whole_day, 100)
  expect plan.offices == [OfficePlan { name: "Leeds", sizing: plan.pool }]
}

test "sharing never takes more lines" (
  records: List<(u16, u16, Bool)>,
  from: HourOfDay,
  target: Target,
) {
  calls = records.map(
    ((start, length, is_york)) => call(
      start,
      Int(start) + length + 1,
      office: if is_york { "York" } else { "Leeds" },
    )
  )
  plan = Traffic(calls, Filter {}).plan(Hours { from, to: 24 }, target)
  expect 0 <= plan.saved_by_timing() <= plan.saved_lines()
  expect plan.offices.all(office => office.sizing.lines <= plan.pool.lines)
}
