import ./slow_model { lines_for }

// Printed Erlang B tables give the most traffic that some lines can take, here in hundredths of an
// erlang, cut short. A hundredth more needs another line.
test "it agrees with the published tables" {
  (lines, target, hundredths) = each(
    (5, 100, 136),
    (10, 100, 446),
    (20, 100, 1203),
    (30, 100, 2033),
    (50, 100, 3790),
    (100, 100, 8406),
    (10, 200, 508),
    (30, 200, 2193),
    (100, 200, 8797),
    (10, 500, 621),
    (10, 10, 309),
  )
  expect lines_needed(hundredths * 3600, target) == lines
  expect lines_needed((hundredths + 1) * 3600, target) == lines + 1
}

// One erlang on two lines is blocked one time in five, and a ninth on one line one time in ten.
test "a chance that equals the target meets it" {
  expect lines_needed(one_erlang, 2000) == 2 and lines_needed(one_erlang, 1999) == 3
  expect lines_needed(40_000, 1000) == 1 and lines_needed(40_001, 1000) == 2
}

// No file can ask for over 40,000 erlangs, which is 500 in each of 40 offices at 100% growth. This
// goes to five times that, so that a search whose work outgrows the lines runs past the time limit.
test "any traffic is sized promptly, and as the slow model sizes it" (
  seconds: u32,
  hundredths: u8,
  target: Target,
) {
  load = Int(seconds) % (200_000 * hour) * 100 + hundredths
  expect lines_needed(load, target) == lines_for(load, target)
}

expect lines_needed(0, 100) == 0
expect lines_needed(1, 100) == 1

// One erlang is blocked one time in 1, 2, 5, 16 and 65. The last is 1.538%.
expect busy_chances(one_erlang, 0, 4) == [10_000, 5000, 2000, 625, 154]

// The proofs start from the formula with its fractions cleared, so this checks that step.
test "it agrees with the formula as a textbook writes it" (minutes: u16, lines: u8) {
  load = (Int(minutes) % 15_000 + 1) * 6000
  var term = 1.0, total = 1.0
  for n in 1..=Int(lines) {
    term *= F64(load) / 360_000.0 / F64(n)
    total += term
  }

  rounded_up_by = F64(busy_chance(load, lines)) - 10_000.0 * term / total
  expect -0.000001 < rounded_up_by < 1.000001
}
