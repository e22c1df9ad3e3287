import ./helpers { at, call, days_without, on, one_day, until_midnight }
import ./hours { whole_day }

fn busiest_as_recorded(timeline: Timeline, chosen: ChosenTime) -> BusyHour {
  busiest_hour(timeline, :every_call, Growth {}, chosen)
}

test "the busiest hour needn't start on the hour" {
  timeline = Timeline([call(at(9, 40), at(10, 40)), call(at(14), at(14, 50))])
  expect busiest_as_recorded(timeline, until_midnight)
    == BusyHour { start: at(9, 40), load: 360_000 }
}

test "it goes by time on the line, and not by the number of calls or their peak" {
  short = call(at(9), at(9, 1))
  timeline = Timeline([short, short, short, call(at(14), at(15))])
  expect busiest_as_recorded(timeline, until_midnight).start == at(14)
}

test "only the part of a call that's inside the chosen hours counts" {
  timeline = Timeline([call(at(8), at(9, 10)), call(at(9, 55), at(12))])
  expect busiest_as_recorded(timeline, one_day(9, 10)) == BusyHour { start: at(9), load: 90_000 }
}

test "the last of the chosen hours can be the busiest" {
  timeline = Timeline([call(at(23, 30), at(25))])
  expect busiest_as_recorded(timeline, until_midnight) == BusyHour { start: at(23), load: 180_000 }
}

test "the busiest hour may cross midnight" {
  calls = [call(at(23, 30), at(25))]
  expect busiest_as_recorded(Timeline(calls), one_day(0, whole_day(calls).to))
    == BusyHour { start: at(23, 30), load: 360_000 }
}

test "a tie goes to the earlier hour" {
  timeline = Timeline([call(at(15), at(16)), call(at(9), at(10))])
  expect busiest_as_recorded(timeline, until_midnight).start == at(9)
}

test "it crosses from one day to the next only where both sides are chosen" {
  timeline = Timeline([call(on(1, 23, 20), on(2, 0, 20))])
  choices = [
    days_without([], 2),
    days_without([0], 2),
    days_without([1], 2),
    days_without([], 2, from: 1),
    days_without([], 2, to: 23),
  ]
  found = choices.map(chosen => busiest_as_recorded(timeline, chosen))
  expect found.map(busy => busy.start) == [on(1, 23, 20), on(2, 0), on(1, 23), on(1, 23), on(2, 0)]
  expect found.map(busy => busy.load) == [360_000, 120_000, 240_000, 240_000, 120_000]
}
