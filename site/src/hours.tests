import ./helpers { at, call }

test "the day ends at 24:00, or at the first whole hour at or after the latest end" {
  ends = [at(9), at(24), at(24, 0, 1), at(25), at(25, 0, 1), at(47, 59, 59)]
  expect ends.map(end => whole_day([call(0, end), call(0, 1)]).to) == [24, 24, 25, 25, 26, 48]
}
