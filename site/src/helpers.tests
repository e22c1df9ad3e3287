import time { Date }
import ./calls { Call, day, hour, minute }
import ./chosen_time { ChosenTime }
import ./days { Days }
import ./hours { Hours }

pub fn at(hours: Int, minutes: Int = 0, seconds: Int = 0) -> Int {
  hours * hour + minutes * minute + seconds
}

// It's a Monday.
pub const march_1 = Date { year: 2027, month: 3, day: 1 }

// A time on a day of March, in records that begin on the 1st.
pub fn on(date: Int, hours: Int, minutes: Int = 0) -> Int { (date - 1) * day + at(hours, minutes) }

pub fn call(
  start: Int,
  end: Int,
  office: Str = "Leeds",
  department: Str = "Sales",
  kind: Str = "Inbound",
) -> Call {
  Call { office, department, kind, start, end }
}

pub fn one_day(from: Int, to: Int) -> ChosenTime {
  ChosenTime { days: Days.all(1), hours: Hours { from, to } }
}

pub const until_midnight = one_day(0, 24)

pub fn days_without(left_out: [Int], count: Int, from: Int = 0, to: Int = 24) -> ChosenTime {
  var kept = Days.all(count)
  for index in left_out { _ = kept.toggle(index) }
  ChosenTime { days: kept, hours: Hours { from, to } }
}

// At 1%, the three days need 18, 30 and 11 lines.
pub fn freak_tuesday() -> List<Call> {
  List.filled(10, call(on(1, 9), on(1, 10)))
    + List.filled(20, call(on(2, 9), on(2, 10)))
    + List.filled(5, call(on(3, 14), on(3, 15)))
}

pub fn two_night_desks() -> List<Call> {
  List.filled(10, call(on(1, 23, 30), on(2, 0, 30)))
    + List.filled(10, call(on(2, 0), on(2, 1), office: "York"))
}

// The whole numbers that a sentence gives, in order.
pub fn numbers_in(sentence: Str) -> List<Int> {
  sentence.replace(",", "").words().list().filter_map(word => word.to_int())
}
