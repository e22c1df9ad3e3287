import ./helpers { at, on }

test "a dated day ends at midnight" {
  (days, seconds) = (Days.all(3), [0, on(2, 0) - 1, on(2, 0), on(3, 9)])
  expect seconds.map(second => days.day_of(second)) == [0, 0, 1, 2]
  expect seconds.map(second => days.time_of_day(second)) == [0, at(23, 59, 59), 0, at(9)]
}

test "an undated day runs on past midnight" {
  expect Days.all(1).day_of(at(25)) == 0 and Days.all(1).time_of_day(at(25)) == at(25)
}
