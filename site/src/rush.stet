// Erlang B expects calls to come at random. This finds out whether the real ones bunched up too
// much for the lines that it recommends.
import ./calls { hour }
import ./erlang { Target }
import ./plan { Plan }
import ./replay { Demand, Losses }

pub data Count { lost: Losses, is_over_target: Bool }
pub data BadDay { index: Int, lost: Losses }

// How the recorded calls fare on some number of lines. There's a worst day only if a chosen day is
// over the target.
pub data Judgment { when_busiest: Count, in_all: Count, worst_day: BadDay? }

// The judgment is of the recommended lines.
pub data Rush { judgment: Judgment, enough_lines: Int }

spec fn is_over(lost: Losses, target: Target) -> Bool { lost.refused * 10_000 > lost.made * target }

// No chosen day loses more than the target, of the calls that begin in its chosen hours.
pub spec fn spares_every_day(demand: Demand, plan: Plan, lines: Int) -> Bool {
  every index, is_chosen in plan.chosen.days.is_chosen {
    if is_chosen {
      not is_over(demand.lost_on_day(lines, index, plan.chosen.hours), plan.target)
    }
  }
}

// There's no rush on these lines.
spec fn is_enough(demand: Demand, plan: Plan, lines: Int) -> Bool {
  busy = plan.pool.busy.start
  not is_over(demand.lost_between(lines, busy, busy + hour), plan.target)
    and not is_over(demand.lost_in_chosen_time(lines, plan.chosen), plan.target)
    and spares_every_day(demand, plan, lines)
}

// It's a chosen day that's over the target. No other that's over it loses a larger share, nor an
// earlier one the same share.
spec fn is_worst_day(demand: Demand, plan: Plan, lines: Int, worst: BadDay) -> Bool {
  (days, hours) = (plan.chosen.days.is_chosen, plan.chosen.hours)
  0 <= worst.index < days.size
    and days[worst.index]
    and worst.lost == demand.lost_on_day(lines, worst.index, hours)
    and is_over(worst.lost, plan.target)
    and every index, is_chosen in days {
      lost = demand.lost_on_day(lines, index, hours)
      if is_chosen and is_over(lost, plan.target) { ranks_first(worst, index, lost) }
    }
}

spec fn ranks_first(worst: BadDay, index: Int, lost: Losses) -> Bool {
  (its_share, worst_share) = (lost.refused * worst.lost.made, worst.lost.refused * lost.made)
  if index < worst.index { its_share < worst_share } else { its_share <= worst_share }
}

spec fn is_judged(demand: Demand, plan: Plan, lines: Int, judgment: Judgment) -> Bool {
  (busy, when_busiest, in_all) = (plan.pool.busy.start, judgment.when_busiest, judgment.in_all)
  when_busiest.lost == demand.lost_between(lines, busy, busy + hour)
    and when_busiest.is_over_target == is_over(when_busiest.lost, plan.target)
    and in_all.lost == demand.lost_in_chosen_time(lines, plan.chosen)
    and in_all.is_over_target == is_over(in_all.lost, plan.target)
    and match judgment.worst_day {
      some(worst) => is_worst_day(demand, plan, lines, worst)
      none => spares_every_day(demand, plan, lines)
    }
}

// Only this decides what's over the target, for the caution and for the lines that are tried. The
// demand is that of the plan's selected calls.
pub fn judge(demand: Demand, plan: Plan, lines: Int) -> Judgment {
  claim is_judged(demand, plan, lines, result)
  claim result.is_rush() != is_enough(demand, plan, lines)

  counts = demand.count_losses(lines, plan.pool.busy.start, plan.pool.busy.end(), plan.chosen)
  (when_busiest, in_all) = (counts.between, counts.in_chosen_time)
  Judgment {
    when_busiest: Count { lost: when_busiest, is_over_target: when_busiest.exceed(plan.target) },
    in_all: Count { lost: in_all, is_over_target: in_all.exceed(plan.target) },
    worst_day: find_worst_day(counts.by_day, plan),
  }
}

fn Judgment.is_rush(self) -> Bool {
  @when_busiest.is_over_target or @in_all.is_over_target or @worst_day is not none
}

fn find_worst_day(by_day: [Losses], plan: Plan) -> BadDay? {
  proved require every lost in by_day { 0 <= lost.refused <= lost.made }

  days = plan.chosen.days.is_chosen
  var worst: BadDay? = none
  for index, lost in by_day {
    invariant if worst is some(known) {
      0 <= known.index < index
        and days[known.index]
        and known.lost == by_day[known.index]
        and is_over(known.lost, plan.target)
    }

    invariant every done in 0..index {
      if days[done] and is_over(by_day[done], plan.target) {
        worst is some(known) and ranks_first(known, done, by_day[done])
      }
    }

    if not days[index] or not lost.exceed(plan.target) { continue }
    if worst is some(known) and not lost.is_worse_than(known.lost) { continue }
    worst = BadDay { index, lost }
  }

  worst
}

pub fn find_rush(demand: Demand, plan: Plan) -> Rush? {
  claim (result is none) == is_enough(demand, plan, plan.pool.lines)
  claim if result is some(rush) { is_judged(demand, plan, plan.pool.lines, rush.judgment) }

  // No fewer lines would do, and a customer who rents more is safe too.
  claim if result is some(rush) {
    every lines: Int {
      is_enough(demand, plan, lines) == (lines >= rush.enough_lines)
    }
  }

  judgment = judge(demand, plan, plan.pool.lines)
  if not judgment.is_rush() { return none }
  prove every index in 0..plan.chosen.days.count() {
    demand.lost_on_day(demand.calls.size, index, plan.chosen.hours).refused == 0
  }

  var too_few = plan.pool.lines, enough: Int = demand.calls.size
  while enough - too_few > 1 {
    invariant is_enough(demand, plan, enough) and not is_enough(demand, plan, too_few)

    middle = (too_few + enough) / 2
    if judge(demand, plan, middle).is_rush() { too_few = middle } else { enough = middle }
  }

  // Another line never adds to the losses, so these two neighbors settle every other number.
  prove every lines: Int { is_enough(demand, plan, lines) == (lines >= enough) } by {
    more_lines_never_hurt(demand, plan, lines, too_few)
    more_lines_never_hurt(demand, plan, enough, lines)
  }

  Rush { judgment, enough_lines: enough }
}

proof fn more_lines_never_hurt(demand: Demand, plan: Plan, fewer: Int, more: Int) {
  claim if fewer <= more and is_enough(demand, plan, fewer) { is_enough(demand, plan, more) }

  prove every index in 0..plan.chosen.days.count() {
    if fewer <= more {
      demand.lost_on_day(more, index, plan.chosen.hours).refused
        <= demand.lost_on_day(fewer, index, plan.chosen.hours).refused
    }
  }
}
