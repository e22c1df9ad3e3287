import random
import time { Date }
import ./calls { Call, day, hour, minute }
import ./chosen_time { ChosenTime }
import ./days { Days }
import ./hours { Hours }

pub fn at(hours: Int, minutes: Int = 0, seconds: Int = 0) -> Int {
  hours * hour + minutes * minute + seconds
}

// It's a Monday.
pub const march_1 = Date { year: 2027, month: 3, day: 1 }

// A time on a day of March, in records that begin on the 1st.
pub fn on(date: Int, hours: Int, minutes: Int = 0) -> Int { (date - 1) * day + at(hours, minutes) }

pub fn call(
  start: Int,
  end: Int,
  office: Str = "Leeds",
  department: Str = "Sales",
  kind: Str = "Inbound",
) -> Call {
  Call { office, department, kind, start, end }
}

pub fn one_day(from: Int, to: Int) -> ChosenTime {
  ChosenTime { days: Days.all(1), hours: Hours { from, to } }
}

pub const until_midnight = one_day(0, 24)

pub fn days_without(left_out: [Int], count: Int, from: Int = 0, to: Int = 24) -> ChosenTime {
  var kept = Days.all(count)
  for index in left_out { _ = kept.toggle(index) }
  ChosenTime { days: kept, hours: Hours { from, to } }
}

// At 1%, the three days need 18, 30 and 11 lines.
pub fn freak_tuesday() -> List<Call> {
  List.filled(10, call(on(1, 9), on(1, 10)))
    + List.filled(20, call(on(2, 9), on(2, 10)))
    + List.filled(5, call(on(3, 14), on(3, 15)))
}

pub fn two_night_desks() -> List<Call> {
  List.filled(10, call(on(1, 23, 30), on(2, 0, 30)))
    + List.filled(10, call(on(2, 0), on(2, 1), office: "York"))
}

// Three bursts that start before an hour, among enough one-second calls that a burst may be lost in
// the day's count.
pub fn random_bursts(edit rng: random.Rng, before_hour: Int) -> List<Call> {
  var calls = List.filled_by(rng.below(900), n => call(at(0, n), at(0, n, 1)))
  for _ in 0..3 {
    start = at(rng.below(before_hour), rng.below(60))
    calls.append(List.filled(1 + rng.below(9), call(start, start + at(0, 1 + rng.below(12)))))
  }

  calls
}

// The whole numbers that a sentence gives, in order.
pub fn numbers_in(sentence: Str) -> List<Int> {
  sentence.replace(",", "").words().list().filter_map(word => word.to_int())
}
