// What the claims mean by a count of losses, and why one replay gives the counts on any number of
// lines. None of this runs on the page, which counts with `Demand.count_losses`.
part of replay

spec fn starts_in(outcome: Outcome, chosen: ChosenTime) -> Bool {
  is_chosen_hour(chosen, outcome.call.start / hour)
}

spec fn starts_on(outcome: Outcome, index: Int, hours: Hours) -> Bool {
  hours.from * hour <= outcome.call.start - index * day < hours.to * hour
}

pub spec fn Demand.lost_between(self, lines: Int, from: Int, to: Int) -> Losses {
  Losses {
    refused: @outcomes.count(it => from <= it.call.start < to and not it.fits(lines)),
    made: @outcomes.count(it => from <= it.call.start < to),
  }
}

pub spec fn Demand.lost_in_chosen_time(self, lines: Int, chosen: ChosenTime) -> Losses {
  Losses {
    refused: @outcomes.count(it => starts_in(it, chosen) and not it.fits(lines)),
    made: @outcomes.count(it => starts_in(it, chosen)),
  }
}

pub spec fn Demand.lost_on_day(self, lines: Int, index: Int, hours: Hours) -> Losses {
  Losses {
    refused: @outcomes.count(it => starts_on(it, index, hours) and not it.fits(lines)),
    made: @outcomes.count(it => starts_on(it, index, hours)),
  }
}

// These are just the losses of a replay on that many lines.
pub proof fn demand_agrees_with_any_replay(
  demand: Demand,
  lines: Size,
  outcomes: [Outcome],
  from: Int,
  to: Int,
  chosen: ChosenTime,
  index: Int,
) {
  require is_replay(demand.calls, lines, outcomes)
  claim demand.lost_between(lines, from, to) == Losses {
    refused: outcomes.count(it => it.is_refused_between(from, to)),
    made: outcomes.count(it => from <= it.call.start < to),
  }

  claim demand.lost_in_chosen_time(lines, chosen) == Losses {
    refused: outcomes.count(it => it.line is none and starts_in(it, chosen)),
    made: outcomes.count(it => starts_in(it, chosen)),
  }

  claim if from == index * day + chosen.hours.start() and to == index * day + chosen.hours.end() {
    demand.lost_on_day(lines, index, chosen.hours) == demand.lost_between(lines, from, to)
  }

  lower_lines_agree(demand, lines, outcomes, outcomes.size)
}

// If the calls so far took the same lines in both replays, the next one finds the same lines free.
proof fn lower_lines_agree(demand: Demand, lines: Size, outcomes: [Outcome], done: Size) {
  require is_replay(demand.calls, lines, outcomes) and done <= outcomes.size
  claim outcomes.size == demand.outcomes.size
  claim every at in 0..done {
    wanted = demand.outcomes[at]
    outcomes[at].call == wanted.call
      and if wanted.fits(lines) {
        outcomes[at].line == wanted.line
      } else {
        outcomes[at].line is none
      }
  }

  if done > 0 {
    last = done - 1
    lower_lines_agree(demand, lines, outcomes, last)
    start = outcomes[last].call.start
    prove every line in 0..lines {
      is_taken(outcomes[..last], line, start) == is_taken(demand.outcomes[..last], line, start)
    }
  }
}
