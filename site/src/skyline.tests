import ./filter { Filter }
import ./helpers { call }

test "a column doesn't stack peaks that came at different seconds" {
  calls =
    List.filled(2, call(0, 100)) + List.filled(3, call(100, 200, office: "York")) + [call(150, 301)]
  stack = columns(Traffic(calls, Filter {}), 0)
  expect stack[0] == Column { peak: Peak { at: 150, calls: 4 }, by_office: [1, 3] }
  expect layer(stack, 0)[..3] == [1, 1, 0]
  expect layer(stack, 1)[..3] == [4, 1, 0]
}

expect outline([2, 0, 5]) == "M0 0V2h1V0h1V5h1V0Z"
expect [0, 5, 6, 29, 78, 900].map(axis_step) == [1, 1, 2, 5, 20, 200]
