import ./helpers { at, call, until_midnight }
import ./hours { whole_day }

test "the busiest hour needn't start on the hour" {
  timeline = Timeline([call(at(9, 40), at(10, 40)), call(at(14), at(14, 50))])
  expect busiest_hour(timeline, until_midnight) == BusyHour { start: at(9, 40), talk: 3600 }
}

test "it goes by time on the line, and not by the number of calls or their peak" {
  short = call(at(9), at(9, 1))
  timeline = Timeline([short, short, short, call(at(14), at(15))])
  expect busiest_hour(timeline, until_midnight).start == at(14)
}

test "only the part of a call that's inside the chosen hours counts" {
  timeline = Timeline([call(at(8), at(9, 10)), call(at(9, 55), at(12))])
  expect busiest_hour(timeline, Hours { from: 9, to: 10 }) == BusyHour { start: at(9), talk: 900 }
}

test "the last of the chosen hours can be the busiest" {
  timeline = Timeline([call(at(23, 30), at(25))])
  expect busiest_hour(timeline, until_midnight) == BusyHour { start: at(23), talk: 1800 }
}

test "the busiest hour may cross midnight" {
  calls = [call(at(23, 30), at(25))]
  expect busiest_hour(Timeline(calls), whole_day(calls))
    == BusyHour { start: at(23, 30), talk: 3600 }
}

test "a tie goes to the earlier hour" {
  timeline = Timeline([call(at(15), at(16)), call(at(9), at(10))])
  expect busiest_hour(timeline, until_midnight).start == at(9)
}
