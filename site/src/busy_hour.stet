// Finds the sixty minutes that have the most talk in them.
import ./calls { Call, hour, minute, talk_time }
import ./chosen_time { ChosenTime, is_chosen_hour }
import ./timeline { Timeline }

// `load` is its talk in hundredths of a second.
pub data BusyHour { start: Int, load: Int } where load >= 0

pub fn BusyHour.end(self) -> Int { @start + hour }

// Whether all sixty minutes from this one are chosen. They touch two whole hours at most.
pub spec fn is_unbroken(chosen: ChosenTime, first: Int) -> Bool {
  first >= 0 and is_chosen_hour(chosen, first / 60) and is_chosen_hour(chosen, (first + 59) / 60)
}

// It starts on a minute, is all chosen time, and no other such hour has more talk. Of several that
// tie, it's the earliest.
pub spec fn is_busiest(calls: [Call], chosen: ChosenTime, busy: BusyHour) -> Bool {
  busy.start % minute == 0
    and is_unbroken(chosen, busy.start / minute)
    and busy.load == 100 * talk_time(calls, busy.start, busy.start + hour)
    and every first: Int {
      other = 100 * talk_time(calls, first * minute, first * minute + hour)
      if is_unbroken(chosen, first) {
        other < busy.load or (other == busy.load and busy.start <= first * minute)
      }
    }
}

pub fn busiest_hour(timeline: Timeline, chosen: ChosenTime) -> BusyHour {
  claim is_busiest(timeline.calls, chosen, result)

  (earliest, latest) = (chosen.first_hour() * 60, chosen.last_hour() * 60)
  var busiest = hour_from(timeline, earliest)
  for first in earliest..latest + 1 {
    if not chosen.has_hour(first / 60) or not chosen.has_hour((first + 59) / 60) { continue }
    candidate = hour_from(timeline, first)
    if candidate.load > busiest.load { busiest = candidate }
  }

  busiest
}

fn hour_from(timeline: Timeline, first: Int) -> BusyHour {
  BusyHour { start: first * minute, load: 100 * timeline.talk_in_minutes(first, first + 60) }
}

// The start of sixty minutes of chosen time that have this second as near their middle as can be.
pub fn hour_around(second: Int, chosen: ChosenTime) -> Int {
  require second >= 0 and chosen.has_hour(second / hour)
  claim result <= second < result + hour and result % minute == 0
  claim is_unbroken(chosen, result / minute)

  own = second / hour
  earliest = if chosen.has_hour(own - 1) { own - 1 } else { own }
  latest = if chosen.has_hour(own + 1) { own + 1 } else { own }
  (second / minute * minute - hour / 2).clamp(earliest * hour, latest * hour)
}
