import ./calls { Call }
import ./erlang { Target }
import ./helpers { at, call, numbers_in, one_day }
import ./slow_model { rush_numbers }
import ./call_file

fn cautions_for(calls: [Call], from: Int = 0, to: Int = 24, target: Target = 100) -> List<Text> {
  sized = plan.Traffic(calls, filter.Filter {}).plan(one_day(from, to), target)
  cautions(sized, Demand(calls))
}

// The calls come in bursts that often touch or overlap, and some begin before the chosen hours.
test "the caution of a rush agrees with the slow model" (
  drawn: List<(u8, u8, u8)>,
  first: u8,
  chance: u8,
) {
  set_time_limit(120s)
  calls = drawn.flat_map(((mark, length, size)) => {
    start = at(21, Int(mark) % 90 * 2)
    List.filled(Int(size) % 9 + 1, call(start, start + at(0, Int(length) % 6 + 1)))
  })

  (from, target) = (21 + Int(first) % 4, [10, 100, 500, 1000, 2500][chance % 5])
  said = cautions_for(calls, from, 25, target).join(" ")
  expect numbers_in(said) == rush_numbers(calls, from, 25, target)
}

// The six calls at nine get three lines at 1%, so three of them are lost.
test "a loss that equals the target is within it" {
  rush = List.filled(6, call(at(9), at(9, 2)))
  steady = List.filled_by(294, n => call(at(9, 2, n), at(9, 2, n + 1)))
  expect cautions_for(rush + steady) == []
  expect cautions_for(rush + steady[1..]).map(it => numbers_in(it)) == [[3, 3, 299, 3, 299, 4]]
}

test "a rush outside the busiest hour gives just the count that's over the target" {
  calls = List.filled(20, call(at(15), at(15, 1))) + [call(at(9), at(10))]
  expect cautions_for(calls, from: 8) == [
    "There was a rush. On 5 lines, 15 of 21 calls in the chosen hours "
      + "would have heard a busy signal. 20 lines would have met the target.",
  ]
  expect cautions_for(calls, to: 15) == []
}

test "calls with no office are counted however the file spells that" {
  first = each("", "not given", "NOT  GIVEN")
  rows = [first, "", "Not given", "Leeds"].map(office => "{office},,,9:00,10:00")
  calls = call_file.read_calls("office,department,type,start,end\n{rows.join("\n")}").calls
  expect cautions_for(calls)
    == ["3 calls have no office. Sizing them as an office of their own may overstate the saving."]
}

test "calls with no office get a caution only in hours that have a named office's too" {
  calls = [
    call(at(8), at(9), office: "Not given"),
    call(at(8), at(10), office: "Not given"),
    call(at(9), at(11)),
  ]
  said = [(8, 9), (8, 10), (9, 10), (10, 11)].map(
    ((from, to)) => cautions_for(calls, from, to).join(" ")
  )
  expect said.map(it => numbers_in(it)) == [[], [2], [1], []]
}

test "a very long call goes by its whole length, in any hours that it's in" {
  calls = [call(at(9), at(13)), call(at(9), at(13, 0, 1)), call(at(22), at(27))]
  expect cautions_for(calls, to: 27)
    == ["2 calls last over four hours. Their ends are worth checking."]
  said = [(0, 9), (13, 14), (14, 22), (26, 27)].map(
    ((from, to)) => cautions_for(calls, from, to).join(" ")
  )
  expect said.map(it => numbers_in(it)) == [[], [1], [], [1]]
}
