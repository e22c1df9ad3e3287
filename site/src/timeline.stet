// Turns start and end times into the number of calls in progress at each second of the day.
import ./calls { Call, day, in_progress, talk_time }

// The only way to get a Timeline is to count it from calls. Two of them can't be added.
pub type Timeline { pub readonly calls: List<Call>, counts: List<Int>, talk_before: List<Int> }
  claim @counts.size == day and @talk_before.size == day + 1
  claim every second in 0..day { @counts[second] == in_progress(@calls, second) }
  claim every second in 0..=day { @talk_before[second] == talk_time(@calls, 0, second) }

pub data Peak { at: Int, calls: Int }

pub fn Timeline.new(take calls: List<Call>) -> Timeline {
  claim result.calls == old calls

  var counts = List<Int>(), talk_before: List<Int> = [0], count = 0, talk = 0
  for second, change in changes_by_second(calls) {
    invariant count == in_progress(calls, second - 1) and talk == talk_time(calls, 0, second)

    prove talk_time(calls, 0, second + 1)
      == talk_time(calls, 0, second) + in_progress(calls, second)

    count += change
    talk += count
    counts.push(count)
    talk_before.push(talk)
  }

  Timeline { calls, counts, talk_before }
}

// For each second, the number of calls that start less the number that end.
fn changes_by_second(calls: [Call]) -> List<Int> {
  claim result.size == day
  claim every second in 0..day {
    result[second] == in_progress(calls, second) - in_progress(calls, second - 1)
  }

  var changes = List.filled(day, 0)
  for call in calls {
    changes[call.start] += 1
    if call.end < day { changes[call.end] -= 1 }
  }

  changes
}

pub fn Timeline.calls_at(self, second: Int) -> Int {
  require 0 <= second < day
  claim result == in_progress(@calls, second)

  @counts[second]
}

pub fn Timeline.talk_between(self, from: Int, to: Int) -> Int {
  require 0 <= from <= to <= day
  claim result == talk_time(@calls, from, to)

  @talk_before[to] - @talk_before[from]
}

// The first second between two times that has the most calls in progress.
pub spec fn is_peak(calls: [Call], from: Int, to: Int, peak: Peak) -> Bool {
  from <= peak.at < to
    and peak.calls == in_progress(calls, peak.at)
    and (every second in from..to { in_progress(calls, second) <= peak.calls })
    and (every second in from..peak.at { in_progress(calls, second) < peak.calls })
}

pub fn Timeline.peak(self, from: Int, to: Int) -> Peak {
  require 0 <= from < to <= day
  claim is_peak(@calls, from, to, result)

  var at = from
  for second in from..to {
    if @counts[second] > @counts[at] { at = second }
  }

  Peak { at, calls: @counts[at] }
}
