import ./erlang { one_erlang }
import ./filter { Pick }
import ./growth { Percent }
import ./helpers { at, call, days_without, march_1, one_day, until_midnight }
import ./hours { HourOfDay }
import ./slow_model { Figures, day_end, figures_for, figures_on_days, lines_for }

// Leeds has two erlangs at nine, and York has three at two.
fn two_offices() -> List<Call> {
  List.filled(2, call(at(9), at(10))) + List.filled(3, call(at(14), at(15), office: "York"))
}

test "the pool's peak is recounted, and isn't the sum of the offices' peaks" {
  plan = Traffic(two_offices(), Filter {}).plan(until_midnight, 100)
  expect plan.offices.map(office => office.sizing.peak.calls) == [2, 3]
  expect plan.pool.peak == Peak { at: at(14), calls: 3 }
}

// At 1%, the tables give 7 lines for two erlangs, 8 for three and 11 for five.
test "each office is sized for its own busiest hour" {
  plan = Traffic(two_offices(), Filter {}).plan(until_midnight, 100)
  expect plan.offices.map(office => office.sizing.lines) == [7, 8]
  expect (plan.separate_lines(), plan.pool.lines, plan.saved_lines()) == (15, 8, 7)
  expect plan.split_saving().by_timing == 3
}

test "an office that's filtered out is in neither side of the comparison" {
  filter = Filter { picks: [Pick { facet: :office, name: "Leeds" }] }
  plan = Traffic(two_offices(), filter).plan(until_midnight, 100)
  expect plan.offices == [OfficePlan { name: "Leeds", sizing: plan.pool }]
}

test "one office's growth can move the pool's busiest hour, but not its peak" {
  traffic = Traffic(two_offices(), Filter {})
  pools = [49, 50, 100].map(
    percent => traffic.plan(until_midnight, 100, Growth { percent, office: "Leeds" }).pool
  )

  // At 50% the two hours tie, and the earlier wins.
  expect pools.map(pool => (pool.busy.start, pool.busy.load, pool.lines))
    == [(at(14), 3 * one_erlang, 8), (at(9), 3 * one_erlang, 8), (at(9), 4 * one_erlang, 10)]
  expect pools.all(pool => pool.peak == Peak { at: at(14), calls: 3 })
}

// At 10%, one line takes up to 400 seconds of talk. These come to 400 and 400.05.
test "growth isn't rounded to whole seconds" {
  (seconds, percent, lines) = each((320, 25, 1), (381, 5, 2))
  traffic = Traffic([call(0, seconds)], Filter {})
  expect traffic.plan(until_midnight, 1000, Growth { percent }).pool.lines == lines
}

test "sharing never takes more lines" (
  records: List<(u16, u16, Bool)>,
  from: HourOfDay,
  target: Target,
) {
  calls = records.map(
    ((start, length, is_york)) => call(
      start,
      Int(start) + length + 1,
      office: if is_york { "York" } else { "Leeds" },
    )
  )
  plan = Traffic(calls, Filter {}).plan(one_day(from, 48), target)
  expect 0 <= plan.split_saving().by_timing <= plan.saved_lines()
  expect plan.offices.all(office => office.sizing.lines <= plan.pool.lines)
}

// At 1%, the tables give 5 lines for one erlang, 7 for two and 53 for forty.
test "forty offices, two to an hour, save by both timing and size" {
  calls = List.filled_by(40, n => call(at(n / 2), at(n / 2 + 1), office: "Office {n}"))
  plan = Traffic(calls, Filter {}).plan(until_midnight, 100)
  expect (plan.separate_lines(), plan.pool.lines, plan.saved_lines()) == (200, 7, 193)
  expect plan.split_saving() == Split { by_timing: 46, by_size: 147 }
}

// The pool has 500 erlangs, but splitting its saving means sizing 12,000. A slow search runs past
// the test's time limit.
test "the saving is split promptly when 24 offices each fill an hour of their own" {
  calls = List.filled_by(12_000, n => call(at(n % 24), at(n % 24 + 1), office: "Office {n % 24}"))
  traffic = Traffic(calls, Filter {})
  for to in 1..=24 {
    for target in [10, 50, 100, 200, 500, 1000] {
      split = traffic.plan(one_day(0, to), target).split_saving()
      expect split.by_timing
        == lines_for(to * 500 * one_erlang, target) - lines_for(500 * one_erlang, target)
    }
  }
}

fn figures_of(sizing: Sizing) -> Figures {
  (peak, busy) = (sizing.peak, sizing.busy)
  Figures {
    peak: peak.calls,
    peak_at: peak.at,
    busy_start: busy.start,
    load: busy.load,
    lines: sizing.lines,
  }
}

// Times are on or next to a ten-minute mark, so that calls often tie, touch or only just overlap.
fn drawn_call(office: u8, mark: u8, length: u8) -> Call {
  start = Int(mark) % 144 * 600
  end = start + (Int(length) % 20 + 1) * 600 + Int(length) % 3 - 1
  call(start, end, office: "{office % 7}", department: "{office % 2}")
}

test "all day, each second of each selected call counts once" (drawn: List<(u8, u8, u8)>) {
  calls = drawn.map(((office, mark, length)) => drawn_call(office, mark, length))
  traffic = Traffic(calls, Filter { picks: [Pick { facet: :department, name: "0" }] })
  expect traffic.day_hours == Hours { from: 0, to: day_end(calls) }

  var counted = 0
  for second in 0..traffic.day_hours.end() { counted += traffic.pool.calls_at(second) }
  expect counted == calls.filter(it => it.department == "0").sum(it => it.end - it.start)
}

test "a plan for up to seven offices agrees with the slow model" (
  drawn: List<(u8, u8, u8)>,
  one: HourOfDay,
  other: HourOfDay,
  target: Target,
  is_filtered: Bool,
  percent: Percent,
  grower: u8?,
) {
  growing = grower.map(n => "{n % 7}")
  calls = drawn.map(((office, mark, length)) => drawn_call(office, mark, length))
  var filter = Filter {}
  if is_filtered { filter.toggle(:department, "0") }
  plan = Traffic(calls, filter)
    .plan(ChosenTime { ..until_midnight, hours: Hours.spanning(one, other) }, target, Growth {
      percent,
      office: growing,
    })

  (from, to) = (min(one, other), max(one, other) + 1)
  kept = calls.filter(it => not is_filtered or it.department == "0")
  pool = figures_for(kept, from, to, target, percent, growing)
  alone = List.filled_by(
    7,
    n => figures_for(kept.filter(it => it.office == "{n}"), from, to, target, percent, growing),
  )
  separate = alone.sum(office => office.lines)
  at_once = lines_for(alone.sum(office => office.load), target)

  expect figures_of(plan.pool) == pool
  expect (plan.separate_lines(), plan.saved_lines()) == (separate, separate - pool.lines)
  expect plan.split_saving()
    == Split { by_timing: at_once - pool.lines, by_size: separate - at_once }
}

// The calls are near the midnights of four days, and some of the first three days are left out.
test "a plan for several days agrees with the slow model" (
  drawn: List<(u8, u8, u8)>,
  is_left_out: [Bool; 3],
  edges: u8,
  target: Target,
  percent: Percent,
  grower: u8?,
) {
  set_time_limit(120s)
  growing = grower.map(n => "{n % 2}")
  calls = drawn.map(((office, mark, length)) => {
    start = at(Int(mark) % 3 * 24 + 22, Int(mark) / 3 % 24 * 10, Int(office) % 3 * 29)
    call(start, start + at(0, Int(length) % 20 * 10 + 10), office: "{office % 2}")
  })

  left_out = [0, 1, 2].filter(index => is_left_out[index])
  kept = [0, 1, 2, 3].filter(index => not left_out.has(index))
  (from, to) = [(0, 24), (0, 24), (1, 24), (0, 23), (0, 1), (23, 24)][edges % 6]
  plan = Traffic(calls, Filter {}, march_1)
    .plan(days_without(left_out, 4, from, to), target, Growth { percent, office: growing })
  expect figures_of(plan.pool) == figures_on_days(calls, kept, from, to, target, percent, growing)
  for office in plan.offices {
    own = calls.filter(it => it.office == office.name)
    expect figures_of(office.sizing)
      == figures_on_days(own, kept, from, to, target, percent, growing)
  }
}
