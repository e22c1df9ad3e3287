// Finds the sixty minutes that have the most talk in them, once growth is allowed for.
import ./calls { Call, hour, minute }
import ./chosen_time { ChosenTime, is_chosen_hour }
import ./growth { Growth, growing_calls, hour_load }
import ./timeline { Timeline }

// `load` is its talk with growth, in hundredths of a second.
pub data BusyHour { start: Int, load: Int } where load >= 0

pub fn BusyHour.end(self) -> Int { @start + hour }

// Whether all sixty minutes from this one are chosen. They touch two whole hours at most.
pub spec fn is_unbroken(chosen: ChosenTime, first: Int) -> Bool {
  first >= 0 and is_chosen_hour(chosen, first / 60) and is_chosen_hour(chosen, (first + 59) / 60)
}

// It starts on a minute, is all chosen time, and no other such hour has more load. Of several that
// tie, it's the earliest.
pub spec fn is_busiest(calls: [Call], growth: Growth, chosen: ChosenTime, busy: BusyHour) -> Bool {
  busy.start % minute == 0
    and is_unbroken(chosen, busy.start / minute)
    and busy.load == hour_load(calls, growth, busy.start)
    and every first: Int {
      other = hour_load(calls, growth, first * minute)
      if is_unbroken(chosen, first) {
        other < busy.load or (other == busy.load and busy.start <= first * minute)
      }
    }
}

// The part of a timeline's calls that growth applies to. If that's one office in a pool, its talk
// comes from its own timeline.
pub type Growing = every_call | no_call | one_office(read Timeline)

pub spec fn Growing.among(self, calls: [Call]) -> [Call] {
  match self {
    :every_call => calls
    :no_call => []
    :one_office(timeline) => timeline.calls
  }
}

pub fn busiest_hour(
  timeline: Timeline,
  growing: Growing,
  growth: Growth,
  chosen: ChosenTime,
) -> BusyHour {
  proved require growing.among(timeline.calls) == growing_calls(timeline.calls, growth)
  claim is_busiest(timeline.calls, growth, chosen, result)

  (earliest, latest) = (chosen.first_hour() * 60, chosen.last_hour() * 60)
  var busiest = hour_from(timeline, growing, growth, earliest)
  for first in earliest..latest + 1 {
    if not chosen.has_hour(first / 60) or not chosen.has_hour((first + 59) / 60) { continue }
    candidate = hour_from(timeline, growing, growth, first)
    if candidate.load > busiest.load { busiest = candidate }
  }

  busiest
}

fn hour_from(timeline: Timeline, growing: Growing, growth: Growth, first: Int) -> BusyHour {
  proved require first >= 0
    and growing.among(timeline.calls) == growing_calls(timeline.calls, growth)
  claim result.start == first * minute
  claim result.load == hour_load(timeline.calls, growth, first * minute)

  talk = timeline.talk_in_minutes(first, first + 60)
  growing_talk = match growing {
    :every_call => talk
    :no_call => 0
    :one_office(office) => office.talk_in_minutes(first, first + 60)
  }

  BusyHour { start: first * minute, load: 100 * talk + growth.percent * growing_talk }
}

// The start of sixty minutes of chosen time that have this second as near their middle as can be.
pub fn hour_around(second: Int, chosen: ChosenTime) -> Int {
  require second >= 0 and chosen.has_hour(second / hour)
  claim result <= second < result + hour and result % minute == 0
  claim is_unbroken(chosen, result / minute)

  own = second / hour
  earliest = if chosen.has_hour(own - 1) { own - 1 } else { own }
  latest = if chosen.has_hour(own + 1) { own + 1 } else { own }
  (second / minute * minute - hour / 2).clamp(earliest * hour, latest * hour)
}
