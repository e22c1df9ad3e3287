// Plays the recorded calls through some lines, to see who would really have heard a busy signal.
import ./calls { Call, day, hour }
import ./chosen_time { ChosenTime }
import ./days { midnight_of }
import ./erlang { Target, certain }
import ./hours { Hours }

// A call with no line heard a busy signal. As in Erlang B, it doesn't wait or try again.
pub data Outcome { call: Call, line: Int? }

spec fn holds(outcome: Outcome, line: Int, second: Int) -> Bool {
  outcome.line == line and outcome.call.start <= second < outcome.call.end
}

fn by_start(calls: [Call]) -> List<Call> { calls.sorted_by(call => call.start) }

spec fn is_taken(earlier: [Outcome], line: Int, second: Int) -> Bool {
  any other in earlier { other.line == line and second < other.call.end }
}

spec fn takes_lowest_free(earlier: [Outcome], outcome: Outcome, lines: Int) -> Bool {
  (every lower in 0..(outcome.line else lines) { is_taken(earlier, lower, outcome.call.start) })
    and if outcome.line is some(line) {
      0 <= line < lines and not is_taken(earlier, line, outcome.call.start)
    }
}

pub spec fn is_replay(calls: [Call], lines: Int, outcomes: [Outcome]) -> Bool {
  outcomes.map(outcome => outcome.call) == by_start(calls)
    and every at, outcome in outcomes { takes_lowest_free(outcomes[..at], outcome, lines) }
}

// Gives each call, in the order that they start, the lowest line that's free.
pub fn replay(calls: [Call], lines: Size) -> List<Outcome> {
  claim is_replay(calls, lines, result)
  claim is_permutation(result.map(outcome => outcome.call), calls)
  claim every outcome in result {
    if outcome.line is some(line) { 0 <= line < lines }
  }

  // No line carries two calls at once.
  claim every later in 0..result.size {
    every earlier in 0..later {
      if result[later].line is not none and result[earlier].line == result[later].line {
        result[earlier].call.end <= result[later].call.start
      }
    }
  }

  // Nobody is turned away while there's a free line.
  claim every refused in result {
    if refused.line is none {
      every line in 0..lines {
        any other in result { holds(other, line, refused.call.start) }
      }
    }
  }

  // Nor if there's a line for each call.
  claim every at, outcome in result {
    if at < lines { outcome.line is not none }
  }

  var free_at = List.filled(lines, 0), outcomes = List<Outcome>()
  in_order = by_start(calls)
  for at, call in in_order {
    invariant every done in outcomes {
      if done.line is some(used) { 0 <= used < lines and done.call.end <= free_at[used] }
    }

    invariant every used in 0..lines {
      free_at[used] == 0
        or any done in outcomes { done.line == used and done.call.end == free_at[used] }
    }

    invariant every unused in at..lines { free_at[unused] == 0 }

    line = free_at.find_where(second => second <= call.start)
    if line is some(free) { free_at[free] = call.end }
    outcomes.push(Outcome { call, line })
  }

  outcomes
}

pub fn Outcome.is_refused_between(self, from: Int, to: Int) -> Bool {
  @line is none and from <= @call.start < to
}

fn Outcome.starts_in(self, chosen: ChosenTime) -> Bool { chosen.has_hour(@call.start / hour) }

pub data Losses { refused: Int, made: Int }

// Counts the calls that start between two times.
pub fn losses(outcomes: [Outcome], from: Int, to: Int) -> Losses {
  Losses {
    refused: outcomes.count(outcome => outcome.is_refused_between(from, to)),
    made: outcomes.count(outcome => from <= outcome.call.start < to),
  }
}

// Counts the calls that start in the chosen time.
pub fn losses_in(outcomes: [Outcome], chosen: ChosenTime) -> Losses {
  Losses {
    refused: outcomes.count(outcome => outcome.line is none and outcome.starts_in(chosen)),
    made: outcomes.count(outcome => outcome.starts_in(chosen)),
  }
}

pub fn Losses.exceed(self, target: Target) -> Bool { @refused * certain > @made * target }

// Whether this is the larger share.
pub fn Losses.is_worse_than(self, other: Losses) -> Bool {
  @refused * other.made > other.refused * @made
}

// A replay with lines for everyone. A call takes the lowest free line, so the lower lines carry the
// same calls however many are above them. One replay thus gives the losses on any number of lines.
pub type Demand { pub readonly calls: List<Call>, outcomes: List<Outcome> }
  claim is_replay(@calls, @calls.size, @outcomes)
  claim every outcome in @outcomes { outcome.fits(@calls.size) }

pub fn Demand.new(calls: [Call]) -> Demand {
  claim result.calls == calls

  Demand { calls, outcomes: replay(calls, calls.size) }
}

fn Outcome.fits(self, lines: Int) -> Bool { @line is some(line) and line < lines }

pub fn Demand.losses(self, lines: Int, from: Int, to: Int) -> Losses {
  Losses {
    refused: @outcomes.count(it => from <= it.call.start < to and not it.fits(lines)),
    made: @outcomes.count(it => from <= it.call.start < to),
  }
}

pub fn Demand.losses_in(self, lines: Int, chosen: ChosenTime) -> Losses {
  Losses {
    refused: @outcomes.count(it => not it.fits(lines) and it.starts_in(chosen)),
    made: @outcomes.count(it => it.starts_in(chosen)),
  }
}

spec fn starts_on(outcome: Outcome, index: Int, hours: Hours) -> Bool {
  hours.from * hour <= outcome.call.start - index * day < hours.to * hour
}

// Counts the calls that start in these hours of one day.
pub spec fn Demand.losses_on(self, lines: Int, index: Int, hours: Hours) -> Losses {
  Losses {
    refused: @outcomes.count(it => starts_on(it, index, hours) and not it.fits(lines)),
    made: @outcomes.count(it => starts_on(it, index, hours)),
  }
}

// One pass counts all the days, whether or not they're chosen.
pub fn Demand.losses_by_day(self, lines: Int, chosen: ChosenTime) -> List<Losses> {
  claim result.size == chosen.days.count()
  claim every lost in result { 0 <= lost.refused <= lost.made }
  claim every index, lost in result { lost == @losses_on(lines, index, chosen.hours) }

  var by_day = List.filled(chosen.days.count(), Losses { refused: 0, made: 0 })
  for at, outcome in @outcomes {
    invariant by_day.size == chosen.days.count()
    invariant every index, lost in by_day {
      lost.made == @outcomes[..at].count(it => starts_on(it, index, chosen.hours))
        and lost.refused
          == @outcomes[..at].count(it => starts_on(it, index, chosen.hours) and not it.fits(lines))
    }

    own_day = chosen.days.day_of(outcome.call.start)
    if chosen.hours.start() <= outcome.call.start - midnight_of(own_day) < chosen.hours.end() {
      by_day[own_day].made += 1
      if not outcome.fits(lines) { by_day[own_day].refused += 1 }
    }
  }

  by_day
}

// These are just the losses of a replay on that many lines.
pub proof fn demand_agrees_with_any_replay(
  demand: Demand,
  lines: Size,
  outcomes: [Outcome],
  from: Int,
  to: Int,
  chosen: ChosenTime,
  index: Int,
) {
  require is_replay(demand.calls, lines, outcomes)
  claim demand.losses(lines, from, to) == losses(outcomes, from, to)
  claim demand.losses_in(lines, chosen) == losses_in(outcomes, chosen)
  claim if from == index * day + chosen.hours.start() and to == index * day + chosen.hours.end() {
    demand.losses_on(lines, index, chosen.hours) == losses(outcomes, from, to)
  }

  lower_lines_agree(demand, lines, outcomes, outcomes.size)
}

// If the calls so far took the same lines in both replays, the next one finds the same lines free.
proof fn lower_lines_agree(demand: Demand, lines: Size, outcomes: [Outcome], done: Size) {
  require is_replay(demand.calls, lines, outcomes) and done <= outcomes.size
  claim outcomes.size == demand.outcomes.size
  claim every at in 0..done {
    wanted = demand.outcomes[at]
    outcomes[at].call == wanted.call
      and if wanted.fits(lines) {
        outcomes[at].line == wanted.line
      } else {
        outcomes[at].line is none
      }
  }

  if done > 0 {
    last = done - 1
    lower_lines_agree(demand, lines, outcomes, last)
    start = outcomes[last].call.start
    prove every line in 0..lines {
      is_taken(outcomes[..last], line, start) == is_taken(demand.outcomes[..last], line, start)
    }
  }
}
