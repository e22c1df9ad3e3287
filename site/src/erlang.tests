// Printed Erlang B tables give the most traffic that some lines can take, here in hundredths of an
// erlang, cut short. A hundredth more needs another line.
test "it agrees with the published tables" {
  (lines, target, hundredths) = each(
    (5, 100, 136),
    (10, 100, 446),
    (20, 100, 1203),
    (30, 100, 2033),
    (50, 100, 3790),
    (100, 100, 8406),
    (10, 200, 508),
    (30, 200, 2193),
    (100, 200, 8797),
    (10, 500, 621),
    (10, 10, 309),
  )
  expect lines_needed(hundredths * 36, target) == lines
  expect lines_needed((hundredths + 1) * 36, target) == lines + 1
}

// One erlang on two lines is blocked one time in five, and a ninth on one line one time in ten.
test "a chance that equals the target meets it" {
  expect lines_needed(3600, 2000) == 2 and lines_needed(3600, 1999) == 3
  expect lines_needed(400, 1000) == 1 and lines_needed(401, 1000) == 2
}

expect lines_needed(0, 100) == 0
expect lines_needed(1, 100) == 1
