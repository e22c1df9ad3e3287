// The chosen hours on each chosen day. Here hours count on from the first day, so hour 33 is 09:00
// on the second.
import ./calls { Call, hour }
import ./days { Days }
import ./hours { Hours }

// Only a day that has no other after it can run on past 24:00.
pub data ChosenTime { days: Days, hours: Hours } where days.is_chosen.size == 1 or hours.to <= 24

pub spec fn is_chosen_hour(chosen: ChosenTime, at: Int) -> Bool {
  any index, is_chosen in chosen.days.is_chosen {
    is_chosen and chosen.hours.from <= at - index * 24 < chosen.hours.to
  }
}

pub fn ChosenTime.has_hour(self, at: Int) -> Bool {
  claim result == is_chosen_hour(self, at)

  if at < 0 { return false }
  index = @days.day_of(at * hour)
  @days.is_chosen[index] and @hours.from <= at - index * 24 < @hours.to
}

pub fn ChosenTime.first_hour(self) -> Int {
  claim result >= 0 and is_chosen_hour(self, result)
  claim every at: Int {
    if is_chosen_hour(self, at) { result <= at }
  }

  (@days.is_chosen.find(true) else panic("at least one day is chosen")) * 24 + @hours.from
}

pub fn ChosenTime.last_hour(self) -> Int {
  claim every at: Int {
    if is_chosen_hour(self, at) { at <= result }
  }

  (@days.is_chosen.find_last_where(it => it) else panic("at least one day is chosen")) * 24
    + @hours.to
    - 1
}

pub spec fn is_in_chosen_time(chosen: ChosenTime, call: Call) -> Bool {
  any second in call.start..call.end { is_chosen_hour(chosen, second / hour) }
}

// Whether the call is in progress at any chosen second.
pub fn ChosenTime.overlaps(self, call: Call) -> Bool {
  claim result == is_in_chosen_time(self, call)

  for at in call.start / hour..(call.end - 1) / hour + 1 {
    // The call has a second in each of these hours.
    prove max(Int(call.start), at * hour) / hour == at
    if @has_hour(at) { return true }
  }

  false
}
