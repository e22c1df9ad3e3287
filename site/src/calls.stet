// A call record, and what it means for calls to be in progress. The spec functions here are the
// definitions that the other modules' claims are stated in.

// Lengths of time, in seconds.
pub const minute = 60
pub const hour = 3600
pub const day = 86_400

// Calls may start on this many dates in a row, and end on one more.
pub const max_dates = 31

// Seconds since the midnight that begins the records' first day.
pub type Second = Int where 0 <= it <= (max_dates + 1) * day

pub data Call { office: Text, department: Text, kind: Text, start: Second, end: Second }
  where start < end

pub fn Call.days_later(self, days: Int) -> Call {
  Call { ..self, start: @start + days * day, end: @end + days * day }
}

// A call has its line from its start up to its end, but not at its end.
pub spec fn in_progress(calls: [Call], second: Int) -> Int {
  calls.count(call => call.start <= second < call.end)
}

// How many seconds the calls spend on a line between two times.
pub spec fn talk_time(calls: [Call], from: Int, to: Int) -> Int {
  calls.sum(call => max(0, min(call.end, to) - max(call.start, from)))
}

// It's zero if there are no calls.
pub fn latest_end(calls: [Call]) -> Second {
  claim every call in calls { call.end <= result }
  claim result == 0 or any call in calls { call.end == result }

  var latest: Second = 0
  for call in calls { latest = max(latest, call.end) }

  latest
}

// A call that ends just as another starts doesn't overlap it.
pub proof fn back_to_back_calls_never_overlap(first: Call, second: Call, at: Int) {
  claim if first.end <= second.start { in_progress([first, second], at) <= 1 }
}
