import ./calls { Call, hour, talk_time }

pub type HourOfDay = Int where 0 <= it < 24

// The whole hours from one o'clock up to a later one. There's always at least one, so there's
// always a busiest hour to find.
pub data Hours { from: HourOfDay, to: Int } where from < to <= 24

pub const whole_day = Hours { from: 0, to: 24 }

// No second of any call is outside the whole day.
pub proof fn the_whole_day_has_all_the_talk(calls: [Call]) {
  claim talk_time(calls, whole_day.from * hour, whole_day.to * hour)
    == calls.sum(call => call.end - call.start)
}

pub fn Hours.start(self) -> Int { @from * hour }

pub fn Hours.end(self) -> Int { @to * hour }

// These two hours and all that lie between them, whichever comes first.
pub fn Hours.spanning(one: HourOfDay, other: HourOfDay) -> Hours {
  claim every at in 0..24 {
    (result.from <= at < result.to) == (one <= at <= other or other <= at <= one)
  }

  Hours { from: min(one, other), to: max(one, other) + 1 }
}

// Whether the call is in progress at any time in these hours.
pub fn Hours.overlaps(self, call: Call) -> Bool {
  claim result == (talk_time([call], @from * hour, @to * hour) > 0)

  call.start < @end() and @start() < call.end
}
