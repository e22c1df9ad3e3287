// Sizes each office alone and all of them as one pool, so that the two can be compared.
import ./busy_hour { BusyHour, busiest_hour, is_busiest }
import ./calls { Call }
import ./erlang { Target, is_fewest, lines_needed }
import ./filter { Facet, Filter, is_selected }
import ./hours { Hours }
import ./timeline { Peak, Timeline, is_peak }

// All of one customer's calls, and the filter that picks some of them.
pub data Selection { records: List<Call>, filter: Filter }

pub spec fn Selection.calls(self) -> [Call] { @records.filter(call => is_selected(@filter, call)) }

pub data OfficeTraffic { name: Text, timeline: Timeline }

// The selected calls, counted once as a pool and once for each office.
pub type Traffic {
  pub readonly selection: Selection,
  pub readonly pool: Timeline,
  pub readonly offices: List<OfficeTraffic>,
}
  claim @pool.calls == @selection.calls()
  claim every office in @offices {
    office.timeline.calls == @pool.calls.filter(call => call.office == office.name)
  }
  // No office is left out of the comparison, and none is in it twice.
  claim every call in @pool.calls {
    any office in @offices { office.name == call.office }
  }
  claim every later in 0..@offices.size {
    every earlier in 0..later { @offices[earlier].name != @offices[later].name }
  }

pub fn Traffic.new(calls: [Call], filter: Filter) -> Traffic {
  claim result.selection == Selection { records: calls, filter }

  selected = filter.select(calls)
  names = Facet.office.names_in(calls)
  var offices = List<OfficeTraffic>()
  for at, name in names {
    invariant every done in names[..at] {
      if filter.allows(:office, done) {
        any office in offices { office.name == done }
      }
    }

    invariant every office in offices { names[..at].has(office.name) }

    if not filter.allows(:office, name) { continue }
    timeline = Timeline(selected.filter(call => call.office == name))
    offices.push(OfficeTraffic { name, timeline })
  }

  Traffic { selection: Selection { records: calls, filter }, pool: Timeline(selected), offices }
}

pub data Sizing { peak: Peak, busy: BusyHour, lines: Int }

// All that a sizing says follows from these calls, and from nothing else.
pub spec fn is_sized(calls: [Call], hours: Hours, target: Target, sizing: Sizing) -> Bool {
  is_peak(calls, hours.from * 3600, hours.to * 3600, sizing.peak)
    and is_busiest(calls, hours, sizing.busy)
    and is_fewest(sizing.busy.talk, sizing.lines, target)
}

fn size(timeline: Timeline, hours: Hours, target: Target) -> Sizing {
  claim is_sized(timeline.calls, hours, target, result)

  busy = busiest_hour(timeline, hours)
  Sizing {
    peak: timeline.peak(hours.start(), hours.end()),
    busy,
    lines: lines_needed(busy.talk, target),
  }
}

pub data OfficePlan { key name: Text, sizing: Sizing }

// A plan keeps what it was made for. No code can pair its figures with other calls, another filter,
// other hours or another target.
pub type Plan {
  pub readonly selection: Selection,
  pub readonly hours: Hours,
  pub readonly target: Target,
  pub readonly pool: Sizing,
  pub readonly offices: List<OfficePlan>,
}
  claim is_sized(@selection.calls(), @hours, @target, @pool)
  claim every office in @offices {
    is_sized(
      @selection.calls().filter(call => call.office == office.name),
      @hours,
      @target,
      office.sizing,
    )
  }
  claim every call in @selection.calls() {
    any office in @offices { office.name == call.office }
  }
  claim every later in 0..@offices.size {
    every earlier in 0..later { @offices[earlier].name != @offices[later].name }
  }

pub fn Traffic.plan(self, hours: Hours, target: Target) -> Plan {
  claim result.selection == @selection and result.hours == hours and result.target == target
  claim result.offices.size == @offices.size
  claim every i, office in result.offices { office.name == @offices[i].name }

  Plan {
    selection: @selection,
    hours,
    target,
    pool: size(@pool, hours, target),
    offices: @offices.map(office => OfficePlan {
      name: office.name,
      sizing: size(office.timeline, hours, target),
    }),
  }
}

pub fn Plan.has_calls(self) -> Bool { @pool.peak.calls > 0 }

pub fn Plan.separate_lines(self) -> Int { @offices.sum(office => office.sizing.lines) }

pub fn Plan.saved_lines(self) -> Int { @separate_lines() - @pool.lines }

// The lines that are saved only because the offices are busiest at different times. The rest would
// be saved even if their busiest hours were the same.
pub fn Plan.saved_by_timing(self) -> Int {
  lines_needed(@offices.sum(office => office.sizing.busy.talk), @target) - @pool.lines
}
