// Turns start and end times into the calls in progress at any second, and the talk in any minutes.
// A month has too many seconds to keep a count for each, in each of forty offices.
import ./calls { Call, hour, in_progress, latest_end, minute, talk_time }
import ./chosen_time { ChosenTime, is_chosen_hour }

// The only way to get a Timeline is to count it from calls. Two of them can't be added.
pub type Timeline {
  pub readonly calls: List<Call>,
  starts: List<Int>,
  ends: List<Int>,
  calls_at_start: List<Int>,
  talk_before: List<Int>,
}
  claim is_in_order(@starts) and is_permutation(@starts, @calls.map(call => Int(call.start)))
  claim is_in_order(@ends) and is_permutation(@ends, @calls.map(call => Int(call.end)))
  claim @calls_at_start.size == @starts.size
  claim every at, start in @starts { @calls_at_start[at] == in_progress(@calls, start) }
  // The minutes run on until every call has ended, so there's no talk after them.
  claim @talk_before.size > 0
  claim every call in @calls { call.end <= (@talk_before.size - 1) * minute }
  claim every at, talk in @talk_before { talk == talk_time(@calls, 0, at * minute) }

spec fn is_in_order(times: [Int]) -> Bool {
  every later in 0..times.size {
    every earlier in 0..later { times[earlier] <= times[later] }
  }
}

pub data Peak { at: Int, calls: Int }

pub fn Timeline.new(take calls: List<Call>) -> Timeline {
  claim result.calls == old calls

  var talk_before: List<Int> = [0], in_minute = 0, talk = 0
  for at, change in changes_by_minute(calls) {
    invariant in_minute == talk_in_minute(calls, at - 1)
      and talk == talk_time(calls, 0, at * minute)

    in_minute += change
    talk += in_minute
    talk_before.push(talk)
  }

  starts = calls.map(call => Int(call.start)).sorted()
  ends = calls.map(call => Int(call.end)).sorted()
  calls_at_start = starts.map(start => count_at(calls, starts, ends, start))
  Timeline { calls, starts, ends, calls_at_start, talk_before }
}

spec fn talk_in_minute(calls: [Call], at: Int) -> Int {
  talk_time(calls, at * minute, (at + 1) * minute)
}

// How much more talk each minute has than the one before it.
fn changes_by_minute(calls: [Call]) -> List<Int> {
  claim every call in calls { call.end <= result.size * minute }
  claim every at in 0..result.size {
    result[at] == talk_in_minute(calls, at) - talk_in_minute(calls, at - 1)
  }

  var changes = List.filled(latest_end(calls) / minute + 2, 0)
  for call in calls {
    // A start or an end changes the rest of its own minute, and all of the next.
    changes[call.start / minute] += minute - call.start % minute
    changes[call.start / minute + 1] += call.start % minute
    changes[call.end / minute] -= minute - call.end % minute
    changes[call.end / minute + 1] -= call.end % minute
  }

  changes
}

fn count_up_to(times: [Int], second: Int) -> Int {
  proved require is_in_order(times)
  claim result == times.count(time => time <= second)
  claim every at, time in times { (time <= second) == (at < result) }

  times.partition_point(time => time <= second)
}

fn count_at(calls: [Call], starts: [Int], ends: [Int], second: Int) -> Int {
  proved require is_in_order(starts) and is_permutation(starts, calls.map(call => Int(call.start)))
  proved require is_in_order(ends) and is_permutation(ends, calls.map(call => Int(call.end)))
  claim result == in_progress(calls, second)

  count_up_to(starts, second) - count_up_to(ends, second)
}

pub fn Timeline.calls_at(self, second: Int) -> Int {
  claim result == in_progress(@calls, second)

  count_at(@calls, @starts, @ends, second)
}

// The talk from the start of one minute to the start of a later one.
pub fn Timeline.talk_in_minutes(self, from: Int, to: Int) -> Int {
  require 0 <= from <= to
  claim result == talk_time(@calls, from * minute, to * minute)

  last = @talk_before.size - 1
  @talk_before[min(to, last)] - @talk_before[min(from, last)]
}

// The first second between two times that has the most calls in progress.
pub spec fn is_peak(calls: [Call], from: Int, to: Int, peak: Peak) -> Bool {
  from <= peak.at < to
    and peak.calls == in_progress(calls, peak.at)
    and (every second in from..to { in_progress(calls, second) <= peak.calls })
    and (every second in from..peak.at { in_progress(calls, second) < peak.calls })
}

// This second has fewer calls than the peak, or has as many and comes no earlier.
pub spec fn is_unbeaten(calls: [Call], peak: Peak, second: Int) -> Bool {
  count = in_progress(calls, second)
  count < peak.calls or (count == peak.calls and peak.at <= second)
}

pub fn Timeline.peak(self, from: Int, to: Int) -> Peak {
  require 0 <= from < to
  claim is_peak(@calls, from, to, result)

  // The count only rises as a call starts.
  var peak = Peak { at: from, calls: @calls_at(from) }
  first = count_up_to(@starts, from)
  for next in first..count_up_to(@starts, to - 1) {
    invariant is_unbeaten(@calls, peak, from)
      and (peak.at == from or (next > 0 and peak.at <= @starts[next - 1]))
    invariant every done in first..next { is_unbeaten(@calls, peak, @starts[done]) }

    count = @calls_at_start[next]
    if count > peak.calls { peak = Peak { at: @starts[next], calls: count } }
  }

  prove every second in from..to { is_unbeaten(@calls, peak, second) } by {
    started = count_up_to(@starts, second)
    latest = if started > first { @starts[started - 1] } else { from }
    only_a_start_adds_a_call(self, latest, second)
  }

  peak
}

proof fn only_a_start_adds_a_call(timeline: Timeline, from: Int, to: Int) {
  require from <= to and every start in timeline.starts { start <= from or to < start }
  claim in_progress(timeline.calls, to) <= in_progress(timeline.calls, from)
}

// The first chosen second that has the most calls in progress.
pub spec fn is_chosen_peak(calls: [Call], chosen: ChosenTime, peak: Peak) -> Bool {
  peak.at >= 0
    and is_chosen_hour(chosen, peak.at / hour)
    and peak.calls == in_progress(calls, peak.at)
    and every second: Int {
      if second >= 0 and is_chosen_hour(chosen, second / hour) { is_unbeaten(calls, peak, second) }
    }
}

pub fn Timeline.peak_in(self, chosen: ChosenTime) -> Peak {
  claim is_chosen_peak(@calls, chosen, result)

  first = chosen.first_hour()
  var highest = @peak(first * hour, (first + 1) * hour)
  for at in first + 1..chosen.last_hour() + 1 {
    invariant highest.at < at * hour
    invariant every second in 0..at * hour {
      if is_chosen_hour(chosen, second / hour) { is_unbeaten(@calls, highest, second) }
    }

    if not chosen.has_hour(at) { continue }
    candidate = @peak(at * hour, (at + 1) * hour)
    if candidate.calls > highest.calls { highest = candidate }
  }

  highest
}
