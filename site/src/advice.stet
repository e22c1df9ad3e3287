// Puts a plan into words for the customer.
import time { Date }
import ./calls { Call, hour }
import ./days { Days }
import ./erlang { busy_chance }
import ./filter { Facet }
import ./other_days { more_for_all_days }
import ./plan { Plan, Sizing, Traffic }
import ./replay { Demand }
import ./rush { Rush, find_rush, spares_every_day }
import ./spellings { is_not_given }
import ./words { dated_clock, dated_hour, day_name, erlangs, percent, period, share, short_date }

pub fn headline(plan: Plan) -> Text {
  if not plan.has_calls() { return "No calls, so no lines" }
  if plan.saved_lines() == 0 { return "Rent {plan.pool.lines.with_noun("line")}" }
  "Rent {plan.pool.lines.with_noun("shared line")} instead of {plan.separate_lines()}"
}

pub fn allowance(plan: Plan) -> Text? {
  if plan.growth.percent == 0 { return none }
  allowed = "Allows for {plan.growth.percent}% growth"
  office = plan.growth.office else return allowed
  if plan.selection.filter.allows(:office, office) { return "{allowed} in {office}" }
  "{allowed} in {office}, which the filter leaves out"
}

// Says why the recommendation is enough, and why one line fewer isn't.
pub fn reason(plan: Plan) -> Text {
  pool = plan.pool
  if pool.lines == 0 {
    more = if plan.chosen.days.are_all_chosen() { "hours" } else { "days or hours" }
    return "No call matches this selection. Clear a filter, or choose more {more}."
  }

  chance = percent(busy_chance(pool.busy.load, pool.lines))
  with_fewer = percent(busy_chance(pool.busy.load, pool.lines - 1))
  "In the busiest hour, Erlang B gives a {chance} chance of a busy signal. "
    + "One line fewer makes that {with_fewer}, which misses the {percent(plan.target)} target."
}

// `lines` is the number that it names beside the recommendation, if there is one.
pub data Caution { text: Text, lines: Int? = none }

// What the customer should know before acting on the headline.
pub fn cautions(traffic: Traffic, plan: Plan, demand: Demand) -> List<Caution> {
  // However quiet the other days are, a bad one gets a caution, which names lines that would do.
  claim if not spares_every_day(demand, plan, plan.pool.lines) {
    any caution in result {
      caution.lines is some(lines) and spares_every_day(demand, plan, lines)
    }
  }

  counted = demand.calls.filter(call => plan.chosen.overlaps(call))
  var found = List<Caution>()
  if days_caution(traffic, plan) is some(caution) { found.push(caution) }
  if find_rush(demand, plan) is some(rush) {
    found.push(Caution { text: rush_caution(plan, rush), lines: rush.enough_lines })
  }

  if office_caution(counted) is some(text) { found.push(Caution { text }) }
  if length_caution(counted) is some(text) { found.push(Caution { text }) }
  found
}

fn days_caution(traffic: Traffic, plan: Plan) -> Caution? {
  first_date = try plan.selection.first_date
  all_days = try more_for_all_days(traffic, plan)
  busiest_day = plan.chosen.days.day_of(all_days.busy.start)
  text = "With no day left out, it would take {all_days.lines.with_noun("line")}, "
    + "for a busiest hour that starts on {day_name(first_date, busiest_day)}."
  Caution { text, lines: all_days.lines }
}

fn rush_caution(plan: Plan, rush: Rush) -> Text {
  (when_busiest, in_all) = (rush.judgment.when_busiest, rush.judgment.in_all)
  var counts = List<Text>()
  if when_busiest.is_over_target {
    counts.push("{share(when_busiest.lost)} in the busiest hour")
  }

  if in_all.is_over_target {
    counts.push("{share(in_all.lost)} {name_of_chosen_time(plan)}")
  }

  // A day that's chosen alone has just been counted, as the chosen time.
  if plan.chosen.days.is_chosen.count(it => it) > 1
      and rush.judgment.worst_day is some(worst)
      and plan.selection.first_date is some(first_date) {
    counts.push("{share(worst.lost)} on {day_name(first_date, worst.index)}")
  }

  listed = if counts is [first, second, third] {
    "{first}, {second} and {third}"
  } else {
    counts.join(" and ")
  }

  caveat = if plan.growth.percent > 0 { " This leaves growth out." } else { "" }
  "There was a rush. On {plan.pool.lines.with_noun("line")}, {listed} would have "
    + "heard a busy signal. {rush.enough_lines.with_noun("line")} would have met the target.{caveat}"
}

fn name_of_chosen_time(plan: Plan) -> Str {
  if plan.selection.first_date is not none { return "in the chosen time" }
  if is_all_day(plan) { "all day" } else { "in the chosen hours" }
}

fn office_caution(counted: [Call]) -> Text? {
  offices = Facet.office.names_in(counted)
  no_office = try offices.first_where(name => is_not_given(name))
  if offices.size == 1 { return none }
  count = counted.count(call => call.office == no_office)
  (them, their) = if count == 1 { ("it", "its") } else { ("them", "their") }
  "{count.with_noun("call has", "calls have")} no office. "
    + "Sizing {them} as an office of {their} own may overstate the saving."
}

fn length_caution(counted: [Call]) -> Text? {
  count = counted.count(call => call.end - call.start > 4 * hour)
  match count {
    0 => none
    1 => "1 call lasts over four hours. Its end is worth checking."
    else => "{count.with_commas()} calls last over four hours. Their ends are worth checking."
  }
}

fn is_all_day(plan: Plan) -> Bool { plan.chosen.hours == plan.selection.day_hours() }

// Names the calls that a recommendation is for, so that it isn't taken to cover them all.
pub fn scope(plan: Plan) -> Text {
  (picked, hours) = (plan.selection.filter, plan.chosen.hours)
  var parts = List<Text>()
  for facet in Facet.all {
    names = picked.picks.filter(pick => pick.facet == facet).map(pick => pick.name)
    if not names.is_empty() { parts.push(names.join(", ")) }
  }

  if not is_all_day(plan) { parts.push(period(hours.start(), hours.end())) }
  if plan.selection.first_date is some(first_date) and not plan.chosen.days.are_all_chosen() {
    parts.push(some_days(first_date, plan.chosen.days))
  }

  if parts.is_empty() { "All calls, all day" } else { "Only {parts.join(" · ")}" }
}

fn some_days(first_date: Date, days: Days) -> Text {
  count = days.is_chosen.count(it => it)
  if count == 1 and days.is_chosen.find(true) is some(only) { return day_name(first_date, only) }
  "{count} of {days.count()} days"
}

// Which dates the records cover, and which are left out. Undated records have neither.
pub fn coverage(plan: Plan) -> Text? {
  (first_date, days) = (try plan.selection.first_date, plan.chosen.days)
  covered = "The records cover {date_range(first_date, 0, days.count() - 1, "%a %-d %b %Y")}."
  if days.are_all_chosen() { return "{covered} No day is left out." }

  var left_out = List<Text>(), from = 0
  for index, is_chosen in days.is_chosen {
    if is_chosen {
      from = index + 1
    } else if index + 1 == days.count() or days.is_chosen[index + 1] {
      left_out.push(date_range(first_date, from, index, short_date))
    }
  }

  "{covered} Left out: {left_out.join(", ")}."
}

fn date_range(first_date: Date, from: Int, through: Int, pattern: Str) -> Text {
  first = day_name(first_date, from, pattern)
  if from == through { first } else { "{first} to {day_name(first_date, through, pattern)}" }
}

// The whole recommendation as plain text, to paste into a message.
pub fn letter(subject: Str, plan: Plan, shown_cautions: [Text]) -> Text {
  first_date = plan.selection.first_date
  var lines: List<Text> = [subject, "{headline(plan)}."]
  if allowance(plan) is some(allowed) { lines.push("{allowed}.") }
  lines.push(reason(plan))
  lines.extend(shown_cautions)
  lines.push("")
  if coverage(plan) is some(dates) { lines.push(dates) }
  for office in plan.offices {
    lines.push("{office.name} alone: {summary(office.sizing, first_date)}")
  }

  lines.push("One shared pool: {summary(plan.pool, first_date)}")
  lines.join("\n")
}

fn summary(sizing: Sizing, first_date: Date?) -> Text {
  if sizing.lines == 0 { return "no calls" }
  (busy, peak) = (sizing.busy, sizing.peak)
  "{sizing.lines.with_noun("line")} for {erlangs(busy.load)} erlangs "
    + "in {dated_hour(first_date, busy.start)}, "
    + "with a peak of {peak.calls} at {dated_clock(first_date, peak.at)}"
}
