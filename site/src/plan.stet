// Sizes each office alone and all of them as one pool, so that the two can be compared.
import time { Date }
import ./busy_hour { BusyHour, Growing, busiest_hour, is_busiest, is_unbroken }
import ./calls { Call, hour, in_progress, minute, talk_time }
import ./chosen_time { ChosenTime, is_chosen_hour, is_in_chosen_time }
import ./days { count_days, is_day_count }
import ./erlang {
  Target, is_fewest, less_load_never_hurts, lines_needed, meets, sharing_never_hurts,
}
import ./filter { Facet, Filter, is_selected }
import ./growth {
  Growth, growing_calls, growth_at_most_doubles_the_load, has_no_effect, hour_load,
  is_no_more_growth, more_growth_is_more_load,
}
import ./hours { Hours, is_whole_day, whole_day }
import ./timeline { Peak, Timeline, is_chosen_peak }

part proofs/plan

// All of one customer's calls, and the filter that picks some of them. Dated records count their
// seconds from the start of `first_date`.
pub data Selection { records: List<Call>, first_date: Date?, filter: Filter }

pub spec fn Selection.calls(self) -> [Call] { @records.filter(call => is_selected(@filter, call)) }

// The hours that a day has.
pub fn Selection.day_hours(self) -> Hours {
  if @first_date is none { whole_day(@records) } else { Hours { from: 0, to: 24 } }
}

pub data OfficeTraffic { name: Text, timeline: Timeline }

// The selected calls, counted once as a pool and once for each office.
pub type Traffic {
  pub readonly selection: Selection,
  pub readonly day_hours: Hours,
  pub readonly day_count: Int,
  pub readonly pool: Timeline,
  pub readonly offices: List<OfficeTraffic>,
}
  claim @pool.calls == @selection.calls()
  // The days are the customer's, whatever the filter, and have every second of every selected call.
  claim if @selection.first_date is none {
    is_whole_day(@selection.records, @day_hours) and @day_count == 1
  } else {
    @day_hours == Hours { from: 0, to: 24 } and is_day_count(@selection.records, @day_count)
  }
  claim talk_time(
    @pool.calls,
    @day_hours.from * hour,
    ((@day_count - 1) * 24 + @day_hours.to) * hour,
  ) == @pool.calls.sum(call => call.end - call.start)
  claim every office in @offices {
    office.timeline.calls == @pool.calls.filter(call => call.office == office.name)
  }
  // No office is left out of the comparison, and none is in it twice.
  claim every call in @pool.calls {
    any office in @offices { office.name == call.office }
  }
  claim every later in 0..@offices.size {
    every earlier in 0..later { @offices[earlier].name != @offices[later].name }
  }

pub fn Traffic.new(calls: [Call], filter: Filter, first_date: Date? = none) -> Traffic {
  claim result.selection == Selection { records: calls, first_date, filter }

  selected = filter.select(calls)
  names = Facet.office.names_in(calls)
  var offices = List<OfficeTraffic>()
  for at, name in names {
    invariant every done in names[..at] {
      if filter.allows(:office, done) {
        any office in offices { office.name == done }
      }
    }

    invariant every office in offices { names[..at].has(office.name) }

    if not filter.allows(:office, name) { continue }
    timeline = Timeline(selected.filter(call => call.office == name))
    offices.push(OfficeTraffic { name, timeline })
  }

  selection = Selection { records: calls, first_date, filter }
  Traffic {
    day_hours: selection.day_hours(),
    selection,
    day_count: if first_date is none { 1 } else { count_days(calls) },
    pool: Timeline(selected),
    offices,
  }
}

// It's none if the filter leaves the office out.
pub fn Traffic.timeline_of(self, office: Str) -> read Timeline? {
  index = try @offices.find_where(it => it.name == office)
  @offices[index].timeline
}

pub data Sizing { peak: Peak, busy: BusyHour, lines: Int }

// All that a sizing says follows from these calls, and from nothing else. Its peak doesn't grow.
pub spec fn is_sized(
  calls: [Call],
  growth: Growth,
  chosen: ChosenTime,
  target: Target,
  sizing: Sizing,
) -> Bool {
  is_chosen_peak(calls, chosen, sizing.peak)
    and is_busiest(calls, growth, chosen, sizing.busy)
    and is_fewest(sizing.busy.load, sizing.lines, target)
}

fn size(
  timeline: Timeline,
  growing: Growing,
  growth: Growth,
  chosen: ChosenTime,
  target: Target,
) -> Sizing {
  proved require growing.among(timeline.calls) == growing_calls(timeline.calls, growth)
  claim is_sized(timeline.calls, growth, chosen, target, result)

  busy = busiest_hour(timeline, growing, growth, chosen)
  Sizing { peak: timeline.peak_in(chosen), busy, lines: lines_needed(busy.load, target) }
}

fn OfficeTraffic.size_alone(self, chosen: ChosenTime, target: Target, growth: Growth) -> Sizing {
  proved require every call in @timeline.calls { call.office == @name }
  claim is_sized(@timeline.calls, growth, chosen, target, result)

  growing: Growing = if growth.applies_to(@name) { :every_call } else { :no_call }
  size(@timeline, growing, growth, chosen, target)
}

// One office's growth can move the pool's busiest hour, so that's searched for afresh.
pub fn Traffic.size_pool(self, chosen: ChosenTime, target: Target, growth: Growth) -> Sizing {
  claim is_sized(@selection.calls(), growth, chosen, target, result)

  size(@pool, @growing_part(growth), growth, chosen, target)
}

// Nothing grows if the filter leaves the growing office out.
fn Traffic.growing_part(self, growth: Growth) -> Growing {
  name = growth.office else return :every_call
  if @timeline_of(name) is some(timeline) { :one_office(timeline) } else { :no_call }
}

pub data OfficePlan { key name: Text, sizing: Sizing }

// A plan keeps what it was made for. No code can pair its figures with other calls, another filter,
// other days or hours, another target or other growth.
pub type Plan {
  pub readonly selection: Selection,
  pub readonly chosen: ChosenTime,
  pub readonly target: Target,
  pub readonly growth: Growth,
  pub readonly pool: Sizing,
  pub readonly offices: List<OfficePlan>,
}
  claim is_sized(@selection.calls(), @growth, @chosen, @target, @pool)
  claim every office in @offices {
    is_sized(
      @selection.calls().filter(call => call.office == office.name),
      @growth,
      @chosen,
      @target,
      office.sizing,
    )
  }
  claim every call in @selection.calls() {
    any office in @offices { office.name == call.office }
  }
  claim every later in 0..@offices.size {
    every earlier in 0..later { @offices[earlier].name != @offices[later].name }
  }

pub fn Traffic.plan(self, chosen: ChosenTime, target: Target, growth: Growth = Growth {}) -> Plan {
  claim result.selection == @selection and result.chosen == chosen and result.target == target
  claim result.growth == growth
  claim result.offices.size == @offices.size
  claim every i, office in result.offices { office.name == @offices[i].name }

  Plan {
    selection: @selection,
    chosen,
    target,
    growth,
    pool: @size_pool(chosen, target, growth),
    offices: @offices.map(office => OfficePlan {
      name: office.name,
      sizing: office.size_alone(chosen, target, growth),
    }),
  }
}

pub fn Plan.has_calls(self) -> Bool {
  claim result == any call in @selection.calls() { is_in_chosen_time(@chosen, call) }

  // A customer with a call in the chosen time is never told to rent nothing.
  claim result == (@pool.lines > 0)

  proof a_call_needs_a_line(@selection.calls(), @growth, @chosen, @target, @pool)
  @pool.peak.calls > 0
}

pub fn Plan.separate_lines(self) -> Int {
  claim result == @offices.sum(office => office.sizing.lines)

  // Sharing never takes more lines, and never leaves fewer than one office needs by itself.
  claim @pool.lines <= result
  claim every office in @offices { office.sizing.lines <= @pool.lines }

  proof separate_lines_suffice(@offices, @target)
  proof the_pool_is_no_busier(self)
  proof less_load_never_hurts(
    @pool.busy.load,
    load_at_once(@offices),
    @offices.sum(office => office.sizing.lines),
    @target,
  )
  prove every office in @offices { office.sizing.lines <= @pool.lines } by {
    an_office_needs_no_more(self, office)
  }

  @offices.sum(office => office.sizing.lines)
}

pub fn Plan.saved_lines(self) -> Int {
  claim result >= 0 and @pool.lines + result == @offices.sum(office => office.sizing.lines)
  claim if @offices.size <= 1 { result == 0 }

  @separate_lines() - @pool.lines
}

// The load that there would be if every office's busiest hour came at the same time.
pub spec fn load_at_once(offices: [OfficePlan]) -> Int {
  offices.sum(office => office.sizing.busy.load)
}

// Some lines are saved only because the offices are busiest at different times. The rest would be
// saved even if their busiest hours were the same.
pub data Split { by_timing: Int, by_size: Int }

pub fn Plan.split_saving(self) -> Split {
  claim is_fewest(load_at_once(@offices), @pool.lines + result.by_timing, @target)
  claim @pool.lines + result.by_timing + result.by_size
    == @offices.sum(office => office.sizing.lines)
  claim result.by_timing >= 0 and result.by_size >= 0
  claim if every office in @offices { office.sizing.busy.start == @pool.busy.start } {
    result.by_timing == 0
  }

  at_once = lines_needed(@offices.sum(office => office.sizing.busy.load), @target)
  proof the_pool_is_no_busier(self)
  proof less_load_never_hurts(@pool.busy.load, load_at_once(@offices), at_once, @target)
  proof separate_lines_suffice(@offices, @target)
  Split { by_timing: at_once - @pool.lines, by_size: @separate_lines() - at_once }
}

pub proof fn more_growth_never_lowers_the_lines(before: Plan, after: Plan) {
  require after.selection == before.selection
  require after.chosen == before.chosen and after.target == before.target
  require is_no_more_growth(before.growth, after.growth)
  claim before.pool.lines <= after.pool.lines

  // The hour that was busiest has no less load now, and the new busiest has at least as much.
  (calls, start) = (after.selection.calls(), before.pool.busy.start)
  more_growth_is_more_load(calls, before.growth, after.growth, start)
  no_hour_is_busier(calls, after.growth, after.chosen, after.pool.busy, start / minute)
  less_load_never_hurts(before.pool.busy.load, after.pool.busy.load, after.pool.lines, after.target)
}

// The calls may be the pool's or an office's. `recorded` is their sizing with no growth.
pub proof fn what_growth_leaves_alone(
  calls: [Call],
  growth: Growth,
  chosen: ChosenTime,
  target: Target,
  recorded: Sizing,
  grown: Sizing,
) {
  require is_sized(calls, Growth {}, chosen, target, recorded)
  require is_sized(calls, growth, chosen, target, grown)
  claim grown.peak == recorded.peak
  claim if has_no_effect(growth, calls) { grown == recorded }
}
