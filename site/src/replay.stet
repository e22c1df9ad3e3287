// Plays the recorded calls through some lines, to see who would really have heard a busy signal.
import ./calls { Call, day, hour }
import ./chosen_time { ChosenTime, is_chosen_hour }
import ./days { midnight_of }
import ./erlang { Target, certain }
import ./hours { Hours }

part proofs/replay

// A call with no line heard a busy signal. As in Erlang B, it doesn't wait or try again.
pub data Outcome { call: Call, line: Int? }

spec fn holds(outcome: Outcome, line: Int, second: Int) -> Bool {
  outcome.line == line and outcome.call.start <= second < outcome.call.end
}

fn by_start(calls: [Call]) -> List<Call> { calls.sorted_by(call => call.start) }

spec fn is_taken(earlier: [Outcome], line: Int, second: Int) -> Bool {
  any other in earlier { other.line == line and second < other.call.end }
}

spec fn takes_lowest_free(earlier: [Outcome], outcome: Outcome, lines: Int) -> Bool {
  (every lower in 0..(outcome.line else lines) { is_taken(earlier, lower, outcome.call.start) })
    and if outcome.line is some(line) {
      0 <= line < lines and not is_taken(earlier, line, outcome.call.start)
    }
}

pub spec fn is_replay(calls: [Call], lines: Int, outcomes: [Outcome]) -> Bool {
  outcomes.map(outcome => outcome.call) == by_start(calls)
    and every at, outcome in outcomes { takes_lowest_free(outcomes[..at], outcome, lines) }
}

// Gives each call, in the order that they start, the lowest line that's free.
pub fn replay(calls: [Call], lines: Size) -> List<Outcome> {
  claim is_replay(calls, lines, result)
  claim is_permutation(result.map(outcome => outcome.call), calls)
  claim every outcome in result {
    if outcome.line is some(line) { 0 <= line < lines }
  }

  // No line carries two calls at once.
  claim every later in 0..result.size {
    every earlier in 0..later {
      if result[later].line is not none and result[earlier].line == result[later].line {
        result[earlier].call.end <= result[later].call.start
      }
    }
  }

  // Nobody is turned away while there's a free line.
  claim every refused in result {
    if refused.line is none {
      every line in 0..lines {
        any other in result { holds(other, line, refused.call.start) }
      }
    }
  }

  // Nor if there's a line for each call.
  claim every at, outcome in result {
    if at < lines { outcome.line is not none }
  }

  var free_at = List.filled(lines, 0), outcomes = List<Outcome>()
  in_order = by_start(calls)
  for at, call in in_order {
    invariant every done in outcomes {
      if done.line is some(used) { 0 <= used < lines and done.call.end <= free_at[used] }
    }

    invariant every used in 0..lines {
      free_at[used] == 0
        or any done in outcomes { done.line == used and done.call.end == free_at[used] }
    }

    invariant every unused in at..lines { free_at[unused] == 0 }

    line = free_at.find_where(second => second <= call.start)
    if line is some(free) { free_at[free] = call.end }
    outcomes.push(Outcome { call, line })
  }

  outcomes
}

pub fn Outcome.is_refused_between(self, from: Int, to: Int) -> Bool {
  @line is none and from <= @call.start < to
}

pub data Losses { refused: Int = 0, made: Int = 0 }

fn Losses.add_call(edit self, is_refused: Bool) {
  @made += 1
  if is_refused { @refused += 1 }
}

pub fn Losses.exceed(self, target: Target) -> Bool { @refused * certain > @made * target }

// Whether this is the larger share.
pub fn Losses.is_worse_than(self, other: Losses) -> Bool {
  @refused * other.made > other.refused * @made
}

// A replay with lines for everyone. A call takes the lowest free line, so the lower lines carry the
// same calls however many are above them. One replay thus gives the losses on any number of lines.
pub type Demand { pub readonly calls: List<Call>, outcomes: List<Outcome> }
  claim is_replay(@calls, @calls.size, @outcomes)
  claim every outcome in @outcomes { outcome.fits(@calls.size) }

pub fn Demand.new(calls: [Call]) -> Demand {
  claim result.calls == calls

  Demand { calls, outcomes: replay(calls, calls.size) }
}

fn Outcome.fits(self, lines: Int) -> Bool { @line is some(line) and line < lines }

// A call counts toward the time that it starts in. `by_day` has the chosen hours of every day,
// whether or not the day is chosen.
pub data LossCounts { between: Losses, in_chosen_time: Losses, by_day: List<Losses> }

// Every loss that the page shows is counted here. `between` is from one second up to another.
pub fn Demand.count_losses(self, lines: Int, from: Int, to: Int, chosen: ChosenTime) -> LossCounts {
  claim result.between == @lost_between(lines, from, to)
  claim result.in_chosen_time == @lost_in_chosen_time(lines, chosen)
  claim result.by_day.size == chosen.days.count()
  claim every lost in result.by_day { 0 <= lost.refused <= lost.made }
  claim every index, lost in result.by_day { lost == @lost_on_day(lines, index, chosen.hours) }

  var between = Losses {}, in_chosen_time = Losses {}
  var by_day = List.filled(chosen.days.count(), Losses {})
  for at, outcome in @outcomes {
    invariant in_chosen_time.made == @outcomes[..at].count(it => starts_in(it, chosen))
      and in_chosen_time.refused
        == @outcomes[..at].count(it => starts_in(it, chosen) and not it.fits(lines))

    invariant by_day.size == chosen.days.count()
    invariant every index, lost in by_day {
      lost.made == @outcomes[..at].count(it => starts_on(it, index, chosen.hours))
        and lost.refused
          == @outcomes[..at].count(it => starts_on(it, index, chosen.hours) and not it.fits(lines))
    }

    (start, is_refused) = (outcome.call.start, not outcome.fits(lines))
    if from <= start < to { between.add_call(is_refused) }
    own_day = chosen.days.day_of(start)
    if chosen.hours.start() <= start - midnight_of(own_day) < chosen.hours.end() {
      by_day[own_day].add_call(is_refused)
      if chosen.days.is_chosen[own_day] { in_chosen_time.add_call(is_refused) }
    }
  }

  LossCounts { between, in_chosen_time, by_day }
}
