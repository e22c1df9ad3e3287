// Plays the recorded calls through some lines, to see who would really have heard a busy signal.
import ./calls { Call }
import ./erlang { Target, certain }

// A call with no line heard a busy signal. As in Erlang B, it doesn't wait or try again.
pub data Outcome { call: Call, line: Int? }

spec fn holds(outcome: Outcome, line: Int, second: Int) -> Bool {
  outcome.line == line and outcome.call.start <= second < outcome.call.end
}

// Gives each call, in the order that they start, the lowest line that's free.
pub fn replay(calls: [Call], lines: Size) -> List<Outcome> {
  claim is_permutation(result.map(outcome => outcome.call), calls)
  claim every outcome in result {
    if outcome.line is some(line) { 0 <= line < lines }
  }

  // No line carries two calls at once.
  claim every later in 0..result.size {
    every earlier in 0..later {
      if result[later].line is not none and result[earlier].line == result[later].line {
        result[earlier].call.end <= result[later].call.start
      }
    }
  }

  // Nobody is turned away while there's a free line.
  claim every refused in result {
    if refused.line is none {
      every line in 0..lines {
        any other in result { holds(other, line, refused.call.start) }
      }
    }
  }

  var free_at = List.filled(lines, 0), outcomes = List<Outcome>()
  in_order = calls.sorted_by(call => call.start)
  for at, call in in_order {
    invariant outcomes.map(outcome => outcome.call) == in_order[..at]
    invariant every done in outcomes {
      if done.line is some(used) { 0 <= used < lines and done.call.end <= free_at[used] }
    }

    invariant every used in 0..lines {
      free_at[used] == 0
        or any done in outcomes { done.line == used and done.call.end == free_at[used] }
    }

    line = free_at.find_where(second => second <= call.start)
    if line is some(free) { free_at[free] = call.end }
    outcomes.push(Outcome { call, line })
  }

  outcomes
}

pub fn Outcome.is_refused_between(self, from: Int, to: Int) -> Bool {
  @line is none and from <= @call.start < to
}

pub data Losses { refused: Int, made: Int }

// Counts the calls that start between two times.
pub fn losses(outcomes: [Outcome], from: Int, to: Int) -> Losses {
  Losses {
    refused: outcomes.count(outcome => outcome.is_refused_between(from, to)),
    made: outcomes.count(outcome => from <= outcome.call.start < to),
  }
}

pub fn Losses.exceed(self, target: Target) -> Bool { @refused * certain > @made * target }
