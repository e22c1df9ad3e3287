// Turns start and end times into the number of calls in progress at each second of the day.
import ./calls { Call, in_progress, talk_time }
import ./hours { whole_day }

// The only way to get a Timeline is to count it from calls. Two of them can't be added.
pub type Timeline { pub readonly calls: List<Call>, counts: List<Int>, talk_before: List<Int> }
  // The counts run on until every call has ended, so nothing is in progress after them.
  claim every call in @calls { call.end <= @counts.size }
  claim @talk_before.size == @counts.size + 1
  claim every second in 0..@counts.size { @counts[second] == in_progress(@calls, second) }
  claim every second in 0..=@counts.size { @talk_before[second] == talk_time(@calls, 0, second) }

pub data Peak { at: Int, calls: Int }

pub fn Timeline.new(take calls: List<Call>) -> Timeline {
  claim result.calls == old calls

  var counts = List<Int>(), talk_before: List<Int> = [0], count = 0, talk = 0
  for second, change in changes_by_second(calls) {
    invariant count == in_progress(calls, second - 1) and talk == talk_time(calls, 0, second)

    // Each call that's in progress adds a second of talk.
    prove talk_time(calls, 0, second + 1)
      == talk_time(calls, 0, second) + in_progress(calls, second)

    count += change
    talk += count
    counts.push(count)
    talk_before.push(talk)
  }

  Timeline { calls, counts, talk_before }
}

// For each second, the number of calls that start less the number that end.
fn changes_by_second(calls: [Call]) -> List<Int> {
  claim every call in calls { call.end <= result.size }
  claim every second in 0..result.size {
    result[second] == in_progress(calls, second) - in_progress(calls, second - 1)
  }

  var changes = List.filled(whole_day(calls).end(), 0)
  for call in calls {
    changes[call.start] += 1
    if call.end < changes.size { changes[call.end] -= 1 }
  }

  changes
}

pub fn Timeline.calls_at(self, second: Int) -> Int {
  require second >= 0
  claim result == in_progress(@calls, second)

  if second < @counts.size { @counts[second] } else { 0 }
}

pub fn Timeline.talk_between(self, from: Int, to: Int) -> Int {
  require 0 <= from <= to
  claim result == talk_time(@calls, from, to)

  @talk_before[min(to, @counts.size)] - @talk_before[min(from, @counts.size)]
}

// The first second between two times that has the most calls in progress.
pub spec fn is_peak(calls: [Call], from: Int, to: Int, peak: Peak) -> Bool {
  from <= peak.at < to
    and peak.calls == in_progress(calls, peak.at)
    and (every second in from..to { in_progress(calls, second) <= peak.calls })
    and (every second in from..peak.at { in_progress(calls, second) < peak.calls })
}

pub fn Timeline.peak(self, from: Int, to: Int) -> Peak {
  require 0 <= from < to
  claim is_peak(@calls, from, to, result)

  var at = from
  for second in from..min(to, @counts.size) {
    if @counts[second] > @counts[at] { at = second }
  }

  Peak { at, calls: @calls_at(at) }
}
