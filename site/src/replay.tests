import ./calls { day }
import ./helpers { call, until_midnight }
import ./timeline { Timeline }

fn lines_given(calls: [Call], lines: Size) -> List<Int?> {
  replay(calls, lines).map(outcome => outcome.line)
}

test "a line is free for a call that starts just as the last one ends" {
  expect lines_given([call(200, 300), call(100, 200)], 1) == [some(0), some(0)]
}

test "a call that's turned away holds no line" {
  expect lines_given([call(0, 100), call(50, 500), call(100, 200)], 1) == [some(0), none, some(0)]
}

// The replay and the timeline share no code, so each checks the other.
test "the peak is the fewest lines that turn nobody away" (times: List<(u8, u8)>) {
  calls = times.map(((start, length)) => call(start % 16, start % 16 + length % 4 + 1))
  peak = Timeline(calls).peak(0, day).calls
  expect not lines_given(calls, peak).has(none)
  if peak > 0 { expect lines_given(calls, peak - 1).has(none) }
}

test "a call counts toward the period that it starts in, and toward no other" {
  starts = [99, 100, 100, 199, 200]
  demand = Demand(starts.map(start => call(start, 300)))
  counted =
    [0, 100, 200].map(from => demand.count_losses(2, from, from + 100, until_midnight).between)
  expect counted.map(lost => (lost.refused, lost.made)) == [(0, 1), (2, 3), (1, 1)]
}

test "losing just the target's share of the calls doesn't exceed it" {
  expect not Losses { refused: 1, made: 100 }.exceed(100)
  expect Losses { refused: 1, made: 99 }.exceed(100)
  expect not Losses { refused: 0, made: 0 }.exceed(100)
}
