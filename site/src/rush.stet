// Erlang B expects calls to come at random. This finds out whether the real ones bunched up too
// much for the lines that it recommends.
import ./calls { hour }
import ./erlang { Target }
import ./plan { Plan }
import ./replay { Demand, Losses }

pub data BadDay { index: Int, lost: Losses }

// The losses are on the recommended lines, and at least one of them is over the target.
pub data Rush { when_busiest: Losses, in_all: Losses, worst_day: BadDay?, enough_lines: Int }

spec fn is_over(lost: Losses, target: Target) -> Bool { lost.refused * 10_000 > lost.made * target }

// No chosen day loses more than the target, of the calls that begin in its chosen hours.
pub spec fn spares_every_day(demand: Demand, plan: Plan, lines: Int) -> Bool {
  every index, is_chosen in plan.chosen.days.chosen {
    if is_chosen {
      not is_over(demand.losses_on(lines, index, plan.chosen.hours), plan.target)
    }
  }
}

// It's a chosen day that's over the target. No other that's over it loses a larger share, nor an
// earlier one the same share.
spec fn is_worst_day(demand: Demand, plan: Plan, lines: Int, worst: BadDay) -> Bool {
  (days, hours) = (plan.chosen.days.chosen, plan.chosen.hours)
  0 <= worst.index < days.size
    and days[worst.index]
    and worst.lost == demand.losses_on(lines, worst.index, hours)
    and is_over(worst.lost, plan.target)
    and every index, is_chosen in days {
      lost = demand.losses_on(lines, index, hours)
      if is_chosen and is_over(lost, plan.target) { ranks_first(worst, index, lost) }
    }
}

spec fn ranks_first(worst: BadDay, index: Int, lost: Losses) -> Bool {
  (its_share, worst_share) = (lost.refused * worst.lost.made, worst.lost.refused * lost.made)
  if index < worst.index { its_share < worst_share } else { its_share <= worst_share }
}

fn find_worst_day(demand: Demand, plan: Plan, lines: Int) -> BadDay? {
  claim (result is none) == spares_every_day(demand, plan, lines)
  claim if result is some(worst) { is_worst_day(demand, plan, lines, worst) }

  (days, by_day) = (plan.chosen.days.chosen, demand.losses_by_day(lines, plan.chosen))
  var worst: BadDay? = none
  for index, lost in by_day {
    invariant if worst is some(known) {
      0 <= known.index < index
        and days[known.index]
        and known.lost == by_day[known.index]
        and is_over(known.lost, plan.target)
    }

    invariant every done in 0..index {
      if days[done] and is_over(by_day[done], plan.target) {
        worst is some(known) and ranks_first(known, done, by_day[done])
      }
    }

    if not days[index] or not lost.exceed(plan.target) { continue }
    if worst is some(known) and not lost.is_worse_than(known.lost) { continue }
    worst = BadDay { index, lost }
  }

  worst
}

fn losses_when_busiest(demand: Demand, plan: Plan, lines: Int) -> Losses {
  demand.losses(lines, plan.pool.busy.start, plan.pool.busy.end())
}

fn losses_in_all(demand: Demand, plan: Plan, lines: Int) -> Losses {
  demand.losses_in(lines, plan.chosen)
}

fn is_enough_overall(demand: Demand, plan: Plan, lines: Int) -> Bool {
  not losses_when_busiest(demand, plan, lines).exceed(plan.target)
    and not losses_in_all(demand, plan, lines).exceed(plan.target)
}

spec fn is_enough(demand: Demand, plan: Plan, lines: Int) -> Bool {
  is_enough_overall(demand, plan, lines) and spares_every_day(demand, plan, lines)
}

fn has_rush(demand: Demand, plan: Plan, lines: Int) -> Bool {
  claim result != is_enough(demand, plan, lines)

  not is_enough_overall(demand, plan, lines) or find_worst_day(demand, plan, lines) is not none
}

// The demand is that of the plan's selected calls.
pub fn find_rush(demand: Demand, plan: Plan) -> Rush? {
  claim (result is none) == is_enough(demand, plan, plan.pool.lines)

  claim if result is some(rush) {
    (lines, busy) = (plan.pool.lines, plan.pool.busy.start)
    rush.when_busiest == demand.losses(lines, busy, busy + hour)
      and rush.in_all == demand.losses_in(lines, plan.chosen)
      and match rush.worst_day {
        some(worst) => is_worst_day(demand, plan, lines, worst)
        none => spares_every_day(demand, plan, lines)
      }
  }

  // No fewer lines would do, and a customer who rents more is safe too.
  claim if result is some(rush) {
    every lines: Int {
      is_enough(demand, plan, lines) == (lines >= rush.enough_lines)
    }
  }

  if not has_rush(demand, plan, plan.pool.lines) { return none }
  prove every index in 0..plan.chosen.days.count() {
    demand.losses_on(demand.calls.size, index, plan.chosen.hours).refused == 0
  }

  var too_few = plan.pool.lines, enough: Int = demand.calls.size
  while enough - too_few > 1 {
    invariant is_enough(demand, plan, enough) and not is_enough(demand, plan, too_few)

    middle = (too_few + enough) / 2
    if has_rush(demand, plan, middle) { too_few = middle } else { enough = middle }
  }

  // Another line never adds to the losses, so these two neighbors settle every other number.
  prove every lines: Int { is_enough(demand, plan, lines) == (lines >= enough) } by {
    more_lines_never_hurt(demand, plan, lines, too_few)
    more_lines_never_hurt(demand, plan, enough, lines)
  }

  Rush {
    when_busiest: losses_when_busiest(demand, plan, plan.pool.lines),
    in_all: losses_in_all(demand, plan, plan.pool.lines),
    worst_day: find_worst_day(demand, plan, plan.pool.lines),
    enough_lines: enough,
  }
}

proof fn more_lines_never_hurt(demand: Demand, plan: Plan, fewer: Int, more: Int) {
  claim if fewer <= more and is_enough(demand, plan, fewer) { is_enough(demand, plan, more) }

  prove every index in 0..plan.chosen.days.count() {
    if fewer <= more {
      demand.losses_on(more, index, plan.chosen.hours).refused
        <= demand.losses_on(fewer, index, plan.chosen.hours).refused
    }
  }
}
