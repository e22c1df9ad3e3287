// A call record, and what it means for calls to be in progress. The spec functions here are the
// definitions that the other modules' claims are stated in.

pub const minute = 60
pub const hour = 3600
pub const day = 86_400

// Seconds since midnight. A call starts within the day, but it may end on the next.
pub type Second = Int where 0 <= it <= 2 * day

pub data Call { office: Text, department: Text, kind: Text, start: Second, end: Second }
  where start < day and start < end

// A call has its line from its start up to its end, but not at its end.
pub spec fn in_progress(calls: [Call], second: Int) -> Int {
  calls.count(call => call.start <= second < call.end)
}

// How many seconds the calls spend on a line between two times.
pub spec fn talk_time(calls: [Call], from: Int, to: Int) -> Int {
  calls.sum(call => max(0, min(call.end, to) - max(call.start, from)))
}

// A call that ends just as another starts doesn't overlap it.
pub proof fn back_to_back_calls_never_overlap(first: Call, second: Call, at: Int) {
  claim if first.end <= second.start { in_progress([first, second], at) <= 1 }
}
