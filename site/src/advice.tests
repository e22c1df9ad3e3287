import ./calls { Call, day }
import ./erlang { Target }
import ./growth { Growth, Percent }
import ./helpers { at, call, days_without, march_1, numbers_in, on }
import ./slow_model { figures_on_days, rush_numbers }
import ./call_file

// With a `first_date`, the calls are dated, and `left_out` has the indexes of days.
fn cautions_for(
  calls: [Call],
  first_date: Date? = none,
  left_out: List<Int> = [],
  from: Int = 0,
  to: Int = 24,
  target: Target = 100,
  growth: Growth = Growth {},
) -> List<Text> {
  traffic = Traffic(calls, filter.Filter {}, first_date)
  chosen = days_without(left_out, traffic.day_count, from, to)
  cautions(traffic, traffic.plan(chosen, target, growth), Demand(calls)).map(it => it.text)
}

// Up to nine calls that start together, and last up to six minutes.
fn burst(start: Int, length: u8, size: u8, office: Str = "Leeds") -> List<Call> {
  List.filled(Int(size) % 9 + 1, call(start, start + at(0, Int(length) % 6 + 1), office: office))
}

// The calls come in bursts that often touch or overlap, and some begin before the chosen hours.
test "the caution of a rush agrees with the slow model" (
  drawn: List<(u8, u8, u8)>,
  first: u8,
  chance: u8,
) {
  set_time_limit(120s)
  calls = drawn.flat_map(((mark, length, size)) => burst(at(21, Int(mark) % 90 * 2), length, size))

  (from, target) = (21 + Int(first) % 4, [10, 100, 500, 1000, 2500][chance % 5])
  said = cautions_for(calls, from: from, to: 25, target: target).join(" ")
  expect numbers_in(said) == rush_numbers(calls, from, 25, target)
}

// The six calls at nine get three lines at 1%, so three of them are lost.
test "a loss that equals the target is within it" {
  rush = List.filled(6, call(at(9), at(9, 2)))
  steady = List.filled_by(294, n => call(at(9, 2, n), at(9, 2, n + 1)))
  expect cautions_for(rush + steady) == []
  expect cautions_for(rush + steady[1..]).map(it => numbers_in(it)) == [[3, 3, 299, 3, 299, 4]]
}

test "a rush outside the busiest hour gives just the count that's over the target" {
  calls = List.filled(20, call(at(15), at(15, 1))) + [call(at(9), at(10))]
  expect cautions_for(calls, from: 8) == [
    "There was a rush. On 5 lines, 15 of 21 calls in the chosen hours "
      + "would have heard a busy signal. 20 lines would have met the target.",
  ]
  expect cautions_for(calls, to: 15) == []
}

test "a caution may have three counts, and gives the earlier of two days that lose the same share" {
  calls =
    List.filled(20, call(on(3, 9), on(3, 9, 3))) + List.filled(20, call(on(2, 9), on(2, 9, 3)))
  expect cautions_for(calls, march_1) == [
    "There was a rush. On 5 lines, 15 of 20 calls in the busiest hour, "
      + "30 of 40 calls in the chosen time and 15 of 20 calls on Tue 2 Mar "
      + "would have heard a busy signal. 20 lines would have met the target.",
  ]
}

// On 5 lines, the 1st loses 3 of 8 and the 2nd loses 15 of 100.
test "the day that's given loses the largest share, though another may need more lines" {
  calls = [call(on(3, 9), on(3, 10))]
    + List.filled(8, call(on(1, 9), on(1, 9, 1)))
    + List.filled(20, call(on(2, 9), on(2, 9, 1)))
    + List.filled_by(80, n => call(on(2, 12, n), on(2, 12, n) + 1))
  expect cautions_for(calls, march_1).map(it => numbers_in(it)) == [[5, 18, 109, 3, 8, 1, 19]]
}

test "calls with no office are counted however the file spells that" {
  first = each("", "not given", "NOT  GIVEN")
  rows = [first, "", "Not given", "Leeds"].map(office => "{office},,,9:00,10:00")
  calls = call_file.read_calls("office,department,type,start,end\n{rows.join("\n")}").calls
  expect cautions_for(calls)
    == ["3 calls have no office. Sizing them as an office of their own may overstate the saving."]
}

test "calls with no office get a caution only in hours that have a named office's too" {
  calls = [
    call(at(8), at(9), office: "Not given"),
    call(at(8), at(10), office: "Not given"),
    call(at(9), at(11)),
  ]
  said = [(8, 9), (8, 10), (9, 10), (10, 11)].map(
    ((from, to)) => cautions_for(calls, from: from, to: to).join(" ")
  )
  expect said.map(it => numbers_in(it)) == [[], [2], [1], []]
}

test "a very long call goes by its whole length, in any hours that it's in" {
  calls = [call(at(9), at(13)), call(at(9), at(13, 0, 1)), call(at(22), at(27))]
  expect cautions_for(calls, to: 27)
    == ["2 calls last over four hours. Their ends are worth checking."]
  said = [(0, 9), (13, 14), (14, 22), (26, 27)].map(
    ((from, to)) => cautions_for(calls, from: from, to: to).join(" ")
  )
  expect said.map(it => numbers_in(it)) == [[], [1], [], [1]]
}

test "calls with no office and very long calls count only in the chosen time" {
  calls = [call(on(1, 20), on(2, 1), office: "Not given"), call(on(2, 9), on(2, 10))]
  expect cautions_for(calls, march_1, left_out: [0]).size == 2
  expect cautions_for(calls, march_1, left_out: [0], from: 1) == []
  expect cautions_for(calls, march_1, left_out: [1])
    == ["1 call lasts over four hours. Its end is worth checking."]
}

type Bursts = List<(u8, u8, u8)> where it.size <= 12

// The bursts come near the two midnights between three days.
test "the cautions for several days agree with the slow model" (
  drawn: Bursts,
  days: u8,
  edges: u8,
) {
  set_time_limit(120s)
  calls = drawn.flat_map(((mark, length, size)) => {
    burst(on(Int(mark) % 2 + 1, 23, 40 + Int(mark) / 2 % 20 * 2), length, size)
  }) + [call(on(3, 12), on(3, 12, 1))]

  kept = [0, 1, 2].filter(index => ((Int(days) % 7 + 1) >> index) % 2 == 1)
  (from, to) = [(0, 24), (0, 24), (1, 24), (0, 23)][edges % 4]
  left_out = [0, 1, 2].filter(index => not kept.has(index))
  said = cautions_for(calls, march_1, left_out, from, to).join(" ")

  all_days = figures_on_days(calls, [0, 1, 2], from, to, 100)
  is_lowered = figures_on_days(calls, kept, from, to, 100).lines < all_days.lines
  lowered: List<Int> = if is_lowered { [all_days.lines, all_days.busy_start / day + 1] } else { [] }
  expect numbers_in(said) == lowered + rush_numbers(calls, from, to, 100, days: kept)
}

// Each day has a burst of a few sizes, so that shares often tie, and quiet calls that can hide it.
// A burst may begin just outside the chosen hours.
test "each day's rush agrees with the slow model, however quiet the other days are" (
  drawn: [(u8, u8, u8); 4],
  days: u8,
  chance: u8,
) {
  set_time_limit(120s)
  var calls: List<Call> = [call(on(4, 12), on(4, 13))]
  for index, (mark, size, quiet) in drawn {
    start = on(index + 1, [8, 9, 14, 15][mark % 4]) - Int(mark) / 4 % 2
    calls.append(List.filled([0, 6, 8, 16][size % 4], call(start, start + 60)))
    calls.append(
      List.filled_by(
        [0, 4, 24, 90][quiet % 4],
        n => call(on(index + 1, 10, n), on(index + 1, 10, n) + 1),
      )
    )
  }

  kept = [0, 1, 2, 3].filter(index => ((15 - Int(days) % 15) >> index) % 2 == 1)
  target = [100, 500, 1000, 2500][chance % 4]
  left_out = [0, 1, 2, 3].filter(index => not kept.has(index))
  said = cautions_for(calls, march_1, left_out, from: 8, to: 15, target: target)
  expect numbers_in(said.filter(it => it.starts_with("There was a rush")).join(" "))
    == rush_numbers(calls, 8, 15, target, days: kept)
}

// York's growth can move the busiest hour to another burst, or to the day that's left out.
test "the cautions agree with the slow model when one office grows" (
  drawn: Bursts,
  grown_by: Percent,
) {
  set_time_limit(120s)
  calls = drawn.flat_map(((mark, length, size)) => {
    office = if size % 2 == 0 { "Leeds" } else { "York" }
    burst(on(Int(mark) % 2 + 1, 9, Int(mark) / 2), length, size, office)
  }) + [call(on(2, 12), on(2, 12, 1))]

  growth = Growth { percent: grown_by, office: "York" }
  said = cautions_for(calls, march_1, left_out: [1], growth: growth).join(" ")

  all_days = figures_on_days(calls, [0, 1], 0, 24, 100, grown_by, "York")
  is_lowered = figures_on_days(calls, [0], 0, 24, 100, grown_by, "York").lines < all_days.lines
  lowered: List<Int> = if is_lowered { [all_days.lines, 2] } else { [] }
  expect numbers_in(said) == lowered + rush_numbers(calls, 0, 24, 100, [0], grown_by, "York")
}

test "days that are left out together are named as a range, and both years are given" {
  traffic =
    Traffic([call(on(7, 9), on(7, 10))], filter.Filter {}, Date { year: 2027, month: 12, day: 28 })
  expect coverage(traffic.plan(days_without([0, 1, 2, 4, 6], 7), 100))
    == "The records cover Tue 28 Dec 2027 to Mon 3 Jan 2028. "
      + "Left out: Tue 28 Dec to Thu 30 Dec, Sat 1 Jan, Mon 3 Jan."
}
