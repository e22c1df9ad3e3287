// Puts a plan into words for the customer.
import ./erlang { Target, busy_chance }
import ./plan { Plan, Sizing }
import ./words { percent }

pub fn headline(sized: Plan) -> Text {
  if not sized.has_calls() { return "No calls, so no lines" }
  if sized.saved_lines() == 0 { return "Rent {sized.pool.lines.with_noun("line")}" }
  "Rent {sized.pool.lines.with_noun("shared line")} instead of {sized.separate_lines()}"
}

// Says why the recommendation is enough, and why one line fewer isn't.
pub fn reason(pool: Sizing, target: Target) -> Text {
  if pool.lines == 0 {
    return "No call matches this selection. Clear a filter, or choose more hours."
  }

  chance = percent(busy_chance(pool.busy.talk, pool.lines))
  with_fewer = percent(busy_chance(pool.busy.talk, pool.lines - 1))
  "In the busiest hour, a caller has a {chance} chance of a busy signal. "
    + "One line fewer makes that {with_fewer}, which misses the {percent(target)} target."
}
