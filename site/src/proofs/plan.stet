// Why a pool needs at least one office's lines, and at most all of theirs.
part of plan

spec fn office_talk(calls: [Call], name: Text, from: Int) -> Int {
  talk_time(calls.filter(call => call.office == name), from, from + hour)
}

spec fn office_load(calls: [Call], growth: Growth, name: Text, from: Int) -> Int {
  hour_load(calls.filter(call => call.office == name), growth, from)
}

// Pools the offices one at a time.
proof fn separate_lines_suffice(offices: [OfficePlan], target: Target) {
  require every office in offices {
    is_fewest(office.sizing.busy.load, office.sizing.lines, target)
  }

  claim load_at_once(offices) >= 0 and offices.sum(office => office.sizing.lines) >= 0
  claim meets(load_at_once(offices), offices.sum(office => office.sizing.lines), target)

  if offices.size > 0 {
    (first, rest) = (offices[0].sizing, offices[1..])
    separate_lines_suffice(rest, target)
    sharing_never_hurts(
      first.busy.load,
      first.lines,
      load_at_once(rest),
      rest.sum(office => office.sizing.lines),
      target,
    )
  }
}

// Unlike a peak, an hour's talk does add up across offices.
proof fn talk_adds_up(calls: [Call], offices: [OfficePlan], from: Int) {
  require every later in 0..offices.size {
    every earlier in 0..later { offices[earlier].name != offices[later].name }
  }

  claim offices.sum(office => office_talk(calls, office.name, from)) == talk_time(
    calls.filter(call => any office in offices { office.name == call.office }),
    from,
    from + hour,
  )

  if offices.size > 0 { talk_adds_up(calls, offices[1..], from) }
}

// The offices' load is made of two sums of talk, each of which adds up.
proof fn load_adds_up(calls: [Call], growth: Growth, offices: [OfficePlan], from: Int) {
  claim offices.sum(office => office_load(calls, growth, office.name, from))
    == 100 * offices.sum(office => office_talk(calls, office.name, from))
      + growth.percent * offices.sum(
        office => office_talk(growing_calls(calls, growth), office.name, from)
      )

  if offices.size > 0 {
    load_adds_up(calls, growth, offices[1..], from)
    name = offices[0].name
    prove talk_time(
      growing_calls(calls.filter(call => call.office == name), growth),
      from,
      from + hour,
    ) == office_talk(growing_calls(calls, growth), name, from)
  }
}

// In the pool's busiest hour, no office has more load than in its own.
proof fn the_pool_is_no_busier(plan: Plan) {
  claim plan.pool.busy.load <= load_at_once(plan.offices)
  claim if every office in plan.offices { office.sizing.busy.start == plan.pool.busy.start } {
    plan.pool.busy.load == load_at_once(plan.offices)
  }

  (calls, from) = (plan.selection.calls(), plan.pool.busy.start)
  talk_adds_up(calls, plan.offices, from)
  talk_adds_up(growing_calls(calls, plan.growth), plan.offices, from)
  load_adds_up(calls, plan.growth, plan.offices, from)
  prove plan.pool.busy.load
    == plan.offices.sum(office => office_load(calls, plan.growth, office.name, from))
}

proof fn no_hour_is_busier(
  calls: [Call],
  growth: Growth,
  chosen: ChosenTime,
  busy: BusyHour,
  first: Int,
) {
  require is_busiest(calls, growth, chosen, busy) and is_unbroken(chosen, first)
  claim hour_load(calls, growth, first * minute) <= busy.load
}

proof fn an_office_has_no_more_load(calls: [Call], growth: Growth, name: Text, from: Int) {
  claim office_load(calls, growth, name, from) <= hour_load(calls, growth, from)

  own = calls.filter(call => call.office == name)
  prove talk_time(own, from, from + hour) <= talk_time(calls, from, from + hour)

  // The same goes for the talk that grows.
  prove talk_time(growing_calls(own, growth), from, from + hour)
    <= talk_time(growing_calls(calls, growth), from, from + hour)
}

proof fn an_office_needs_no_more(plan: Plan, office: OfficePlan) {
  require plan.offices.has(office)
  claim office.sizing.lines <= plan.pool.lines

  (calls, busy) = (plan.selection.calls(), office.sizing.busy)

  // The pool has at least the office's load in that hour, and no less in its own busiest.
  no_hour_is_busier(calls, plan.growth, plan.chosen, plan.pool.busy, busy.start / minute)
  an_office_has_no_more_load(calls, plan.growth, office.name, busy.start)
  less_load_never_hurts(busy.load, plan.pool.busy.load, plan.pool.lines, plan.target)
}

proof fn a_call_needs_a_line(
  calls: [Call],
  growth: Growth,
  chosen: ChosenTime,
  target: Target,
  sizing: Sizing,
) {
  require is_sized(calls, growth, chosen, target, sizing)
  claim (sizing.peak.calls > 0) == any call in calls { is_in_chosen_time(chosen, call) }
  claim (sizing.peak.calls > 0) == (sizing.lines > 0)

  // A call at the peak is talk in the peak's hour.
  no_hour_is_busier(calls, growth, chosen, sizing.busy, sizing.peak.at / hour * 60)
  growth_at_most_doubles_the_load(calls, growth, sizing.peak.at / hour * 60 * minute)
  growth_at_most_doubles_the_load(calls, growth, sizing.busy.start)

  // And talk in the busiest hour is a call at some chosen second.
  start = sizing.busy.start
  if calls.first_where(call => call.start < start + hour and start < call.end) is some(found) {
    second = max(found.start, start)
    prove in_progress(calls, second) > 0
    prove is_chosen_hour(chosen, second / hour)
  } else {
    prove sizing.busy.load == 0
  }
}
