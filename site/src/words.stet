// How times and amounts are written on the page.
import time { Date }
import zone
import ./calls { day, hour, minute }
import ./erlang { one_erlang }
import ./replay { Losses }

fn hours_and_minutes(second: Int) -> Text {
  "{(second / hour).zero_pad(2)}:{(second / minute % 60).zero_pad(2)}"
}

// Counts on past midnight, as in "24:30:00".
pub fn running_clock(second: Int) -> Text {
  "{hours_and_minutes(second)}:{(second % minute).zero_pad(2)}"
}

fn date_of(first_date: Date, index: Int) -> Date {
  first_date.plus_days(index) else panic("a file that runs past the year 9999 is refused")
}

// A time as a file has it, with its date if the records have dates. It sorts in the order of time.
pub fn file_clock(first_date: Date?, second: Int) -> Text {
  first = first_date else return running_clock(second)
  "{date_of(first, second / day)} {running_clock(second % day)}"
}

fn clock(second: Int) -> Text {
  if second > day {
    "{hours_and_minutes(second - day)} next day"
  } else {
    hours_and_minutes(second)
  }
}

pub fn exact_clock(second: Int) -> Text {
  if second > day { "{running_clock(second - day)} next day" } else { running_clock(second) }
}

// An axis has no room for "next day".
pub fn axis_clock(second: Int) -> Text { clock(second).replace(" next day", "⁺¹") }

// A dash would seem to join just the words beside it, as in "01:00 next day–02:00 next day".
pub fn period(from: Int, to: Int) -> Text {
  if to > day { "{clock(from)} to {clock(to)}" } else { "{clock(from)}–{clock(to)}" }
}

// As in "Mon 1 Mar".
pub const short_date = "%a %-d %b"

pub fn day_name(first_date: Date, index: Int, pattern: Str = short_date) -> Text {
  zone.format(pattern, date_of(first_date, index).start_of_day())
}

// These two give the date too, if the records have dates.
pub fn dated_clock(first_date: Date?, second: Int) -> Text {
  first = first_date else return exact_clock(second)
  "{exact_clock(second % day)} on {day_name(first, second / day)}"
}

pub fn dated_hour(first_date: Date?, start: Int) -> Text {
  first = first_date else return period(start, start + hour)
  (index, from, to) = (start / day, start % day, start % day + hour)
  if to <= day { return "{period(from, to)} on {day_name(first, index)}" }
  "{clock(from)} on {day_name(first, index)} to {clock(to - day)} on {day_name(first, index + 1)}"
}

// A chance is in hundredths of a percent.
pub fn percent(chance: Int) -> Text {
  if chance % 100 == 0 { return "{chance / 100}%" }
  "{(F64(chance) / 100.0).to_fixed(if chance % 10 == 0 { 1 } else { 2 })}%"
}

pub fn erlangs(load: Int) -> Text { (F64(load) / F64(one_erlang)).to_fixed(2) }

pub fn share(lost: Losses) -> Text {
  "{lost.refused.with_commas()} of {lost.made.with_noun("call")}"
}

expect [0, 7, 50, 100, 101].map(percent) == ["0%", "0.07%", "0.5%", "1%", "1.01%"]
expect erlangs(540_000) == "1.50"
expect exact_clock(9 * hour + 5 * minute + 7) == "09:05:07"
expect period(0, 24 * hour) == "00:00–24:00"
expect period(day, day + hour) == "24:00 to 01:00 next day"
expect period(day + minute, 2 * day) == "00:01 next day to 24:00 next day"
expect [day, day + 1].map(exact_clock) == ["24:00:00", "00:00:01 next day"]
expect [day, day + 3 * hour].map(axis_clock) == ["24:00", "03:00⁺¹"]

test "an hour that crosses midnight has both its dates" {
  eve = Date { year: 2027, month: 12, day: 31 }
  expect dated_hour(eve, 23 * hour) == "23:00–24:00 on Fri 31 Dec"
  expect dated_hour(eve, 23 * hour + minute) == "23:01 on Fri 31 Dec to 00:01 on Sat 1 Jan"
  expect dated_hour(eve, day) == "00:00–01:00 on Sat 1 Jan"
}
