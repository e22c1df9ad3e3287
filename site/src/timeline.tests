import ./calls { day }
import ./helpers { at, call }

test "a call that ends just as another starts doesn't overlap it" {
  timeline = Timeline([call(100, 200), call(200, 300)])
  expect [99, 100, 199, 200, 299, 300].map(second => timeline.calls_at(second))
    == [0, 1, 1, 1, 1, 0]
  expect timeline.peak(0, day) == Peak { at: 100, calls: 1 }
}

test "one shared second is an overlap" {
  expect Timeline([call(200, 300), call(100, 201)]).peak(0, day) == Peak { at: 200, calls: 2 }
}

test "a peak counts the calls that began earlier, and ignores what happens outside its times" {
  timeline = Timeline([call(0, 500), call(50, 100), call(60, 100), call(200, 300)])
  expect timeline.peak(100, 200) == Peak { at: 100, calls: 1 }
}

test "a call that runs past midnight counts until it ends, and not in the morning" {
  timeline = Timeline([call(at(23, 59), at(24, 5)), call(at(23, 59, 59), at(24))])
  expect timeline.peak(0, day) == Peak { at: day - 1, calls: 2 }
  expect [0, day, at(24, 4, 59), at(24, 5), at(30)].map(second => timeline.calls_at(second))
    == [0, 1, 1, 0, 0]
  expect timeline.peak(at(26), at(27)) == Peak { at: at(26), calls: 0 }
}

expect Timeline([]).peak(0, day) == Peak { at: 0, calls: 0 }

test "calls at the same time on different days don't overlap" {
  timeline = Timeline(List.filled_by(31, n => call(n * day + at(9), n * day + at(10))))
  expect timeline.peak(0, 31 * day) == Peak { at: at(9), calls: 1 }
  expect timeline.peak(30 * day, 31 * day) == Peak { at: 30 * day + at(9), calls: 1 }
}

test "a minute has just its own seconds of each call" {
  timeline = Timeline([call(10, 25), call(50, 185), call(120, 180)])
  expect List.filled_by(7, n => timeline.talk_in_minutes(n, n + 1)) == [25, 60, 120, 5, 0, 0, 0]
}
