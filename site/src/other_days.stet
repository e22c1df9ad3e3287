// What the pool would need if other days were chosen.
import ./chosen_time { ChosenTime }
import ./days { Days }
import ./erlang { Target, less_load_never_hurts }
import ./growth { Growth }
import ./hours { Hours }
import ./plan { Plan, Sizing, Traffic, is_sized }

// The pool's sizing with each day alone chosen.
pub fn size_each_day(
  traffic: Traffic,
  hours: Hours,
  target: Target,
  growth: Growth,
) -> List<Sizing> {
  claim result.size == traffic.day_count
  claim every index, sizing in result {
    is_sized(traffic.selection.calls(), growth, alone(index, traffic, hours), target, sizing)
  }

  List.filled_by(
    traffic.day_count,
    index => traffic.size_pool(alone(index, traffic, hours), target, growth),
  )
}

fn alone(index: Int, traffic: Traffic, hours: Hours) -> ChosenTime {
  ChosenTime { days: Days.alone(index, traffic.day_count), hours }
}

// The pool's sizing with all the days chosen, if that takes more lines than the plan recommends.
pub fn more_for_all_days(traffic: Traffic, plan: Plan) -> Sizing? {
  claim if result is some(sizing) {
    is_sized(
      traffic.selection.calls(),
      plan.growth,
      with_all_days(plan.chosen),
      plan.target,
      sizing,
    ) and sizing.lines > plan.pool.lines
  }

  // With no caution, the recommendation is enough for all the days.
  claim if result is none {
    any sizing: Sizing {
      is_sized(
        traffic.selection.calls(),
        plan.growth,
        with_all_days(plan.chosen),
        plan.target,
        sizing,
      ) and sizing.lines <= plan.pool.lines
    }
  }

  all_days = traffic.size_pool(with_all_days(plan.chosen), plan.target, plan.growth)
  if all_days.lines > plan.pool.lines { all_days } else { none }
}

fn with_all_days(chosen: ChosenTime) -> ChosenTime {
  ChosenTime { ..chosen, days: Days.all(chosen.days.count()) }
}

// The two have the same hours, and the first has no day that the second leaves out.
pub spec fn has_no_more_days(fewer: ChosenTime, more: ChosenTime) -> Bool {
  fewer.hours == more.hours
    and fewer.days.is_chosen.size == more.days.is_chosen.size
    and every index, is_chosen in fewer.days.is_chosen {
      if is_chosen { more.days.is_chosen[index] }
    }
}

pub proof fn leaving_days_out_never_raises_the_lines(before: Plan, after: Plan) {
  require after.selection == before.selection and after.target == before.target
  require after.growth == before.growth and has_no_more_days(after.chosen, before.chosen)
  claim after.pool.lines <= before.pool.lines

  fewer_days_need_no_more(before, after.chosen, after.pool)
}

// The sizing is one of those that `size_each_day` gives.
pub proof fn no_chosen_day_needs_more(plan: Plan, traffic: Traffic, index: Size, sizing: Sizing) {
  require traffic.day_count == plan.chosen.days.is_chosen.size
  require index < traffic.day_count and plan.chosen.days.is_chosen[index]
  require is_sized(
    plan.selection.calls(),
    plan.growth,
    alone(index, traffic, plan.chosen.hours),
    plan.target,
    sizing,
  )
  claim sizing.lines <= plan.pool.lines

  fewer_days_need_no_more(plan, alone(index, traffic, plan.chosen.hours), sizing)
}

// The busiest hour of fewer days is one of those that the plan chose among.
proof fn fewer_days_need_no_more(plan: Plan, fewer: ChosenTime, sizing: Sizing) {
  require has_no_more_days(fewer, plan.chosen)
  require is_sized(plan.selection.calls(), plan.growth, fewer, plan.target, sizing)
  claim sizing.lines <= plan.pool.lines

  less_load_never_hurts(sizing.busy.load, plan.pool.busy.load, plan.pool.lines, plan.target)
}
