// Finds the sixty minutes that have the most talk in them.
import ./calls { Call, hour, minute, talk_time }
import ./hours { Hours }
import ./timeline { Timeline }

// `talk` is in seconds. An erlang is one line kept busy for the hour, so it's 3,600 of them.
pub data BusyHour { start: Int, talk: Int } where talk >= 0

pub fn BusyHour.end(self) -> Int { @start + hour }

// It starts on a minute, lies within the hours, and no other such hour has more talk. Of several
// that tie, it's the earliest.
pub spec fn is_busiest(calls: [Call], hours: Hours, busy: BusyHour) -> Bool {
  busy.start % minute == 0
    and hours.from * hour <= busy.start <= (hours.to - 1) * hour
    and busy.talk == talk_time(calls, busy.start, busy.start + hour)
    and every first in hours.from * 60..=(hours.to - 1) * 60 {
      other = talk_time(calls, first * minute, first * minute + hour)
      other < busy.talk or (other == busy.talk and busy.start <= first * minute)
    }
}

pub fn busiest_hour(timeline: Timeline, hours: Hours) -> BusyHour {
  claim is_busiest(timeline.calls, hours, result)

  var busiest = hour_from(timeline, hours.from * 60)
  for first in hours.from * 60..(hours.to - 1) * 60 + 1 {
    candidate = hour_from(timeline, first)
    if candidate.talk > busiest.talk { busiest = candidate }
  }

  busiest
}

fn hour_from(timeline: Timeline, first: Int) -> BusyHour {
  BusyHour { start: first * minute, talk: timeline.talk_in_minutes(first, first + 60) }
}
