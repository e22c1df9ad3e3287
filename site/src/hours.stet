import ./calls { Call, hour, latest_end, talk_time }

// A day can run on past 24:00, so hour 24 is the first after midnight.
pub type HourOfDay = Int where 0 <= it < 48

// The whole hours from one o'clock up to a later one. There's always at least one, so there's
// always a busiest hour to find.
pub data Hours { from: HourOfDay, to: Int } where from < to <= 48

// The day ends at 24:00, or else at the first whole hour at or after the latest end.
pub spec fn is_whole_day(calls: [Call], hours: Hours) -> Bool {
  hours.from == 0
    and hours.to >= 24
    and (every call in calls { call.end <= hours.to * hour })
    and (hours.to == 24 or any call in calls { call.end > (hours.to - 1) * hour })
}

pub fn whole_day(calls: [Call]) -> Hours {
  claim is_whole_day(calls, result)

  // No second of any call is outside it.
  claim talk_time(calls, result.from * hour, result.to * hour)
    == calls.sum(call => call.end - call.start)

  Hours { from: 0, to: max(24, latest_end(calls).ceil_div(hour)) }
}

pub fn Hours.start(self) -> Int { @from * hour }

pub fn Hours.end(self) -> Int { @to * hour }

// These two hours and all that lie between them, whichever comes first.
pub fn Hours.spanning(one: HourOfDay, other: HourOfDay) -> Hours {
  claim every at in 0..48 {
    (result.from <= at < result.to) == (one <= at <= other or other <= at <= one)
  }

  Hours { from: min(one, other), to: max(one, other) + 1 }
}
