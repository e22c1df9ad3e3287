// Erlang B expects calls to come at random. This finds out whether the real ones bunched up too
// much for the lines that it recommends.
import ./calls { hour }
import ./plan { Plan }
import ./replay { Demand, Losses }

// The losses are on the recommended lines, and at least one of them is over the target.
pub data Rush { when_busiest: Losses, in_all: Losses, enough_lines: Int }

// No chosen day loses more than the target, of the calls that begin in its chosen hours.
pub spec fn spares_every_day(demand: Demand, plan: Plan, lines: Int) -> Bool {
  every index, is_chosen in plan.chosen.days.chosen {
    if is_chosen {
      lost = demand.losses_on(lines, index, plan.chosen.hours)
      lost.refused * 10_000 <= lost.made * plan.target
    }
  }
}

fn losses_when_busiest(demand: Demand, plan: Plan, lines: Int) -> Losses {
  demand.losses(lines, plan.pool.busy.start, plan.pool.busy.end())
}

fn losses_in_all(demand: Demand, plan: Plan, lines: Int) -> Losses {
  demand.losses_in(lines, plan.chosen)
}

fn is_enough(demand: Demand, plan: Plan, lines: Int) -> Bool {
  not losses_when_busiest(demand, plan, lines).exceed(plan.target)
    and not losses_in_all(demand, plan, lines).exceed(plan.target)
}

// The demand is that of the plan's selected calls.
pub fn find_rush(demand: Demand, plan: Plan) -> Rush? {
  claim (result is none) == is_enough(demand, plan, plan.pool.lines)

  claim if result is some(rush) {
    (lines, busy) = (plan.pool.lines, plan.pool.busy.start)
    rush.when_busiest == demand.losses(lines, busy, busy + hour)
      and rush.in_all == demand.losses_in(lines, plan.chosen)
  }

  // No fewer lines would do, and a customer who rents more is safe too.
  claim if result is some(rush) {
    every lines: Int {
      is_enough(demand, plan, lines) == (lines >= rush.enough_lines)
    }
  }

  if is_enough(demand, plan, plan.pool.lines) { return none }
  var too_few = plan.pool.lines, enough: Int = demand.calls.size
  while enough - too_few > 1 {
    invariant is_enough(demand, plan, enough) and not is_enough(demand, plan, too_few)

    middle = (too_few + enough) / 2
    if is_enough(demand, plan, middle) { enough = middle } else { too_few = middle }
  }

  // Another line never adds to the losses, so these two neighbors settle every other number.
  prove every lines: Int { is_enough(demand, plan, lines) == (lines >= enough) } by {
    more_lines_never_hurt(demand, plan, lines, too_few)
    more_lines_never_hurt(demand, plan, enough, lines)
  }

  Rush {
    when_busiest: losses_when_busiest(demand, plan, plan.pool.lines),
    in_all: losses_in_all(demand, plan, plan.pool.lines),
    enough_lines: enough,
  }
}

proof fn more_lines_never_hurt(demand: Demand, plan: Plan, fewer: Int, more: Int) {
  claim if fewer <= more and is_enough(demand, plan, fewer) { is_enough(demand, plan, more) }
}
