// How times and amounts are written on the page.
import time { Date }
import zone
import ./calls { day, hour, minute }
import ./erlang { one_erlang }
import ./replay { Losses }

fn hours_and_minutes(second: Int) -> Text {
  "{(second / hour).zero_pad(2)}:{(second / minute % 60).zero_pad(2)}"
}

// Counts on past midnight, as in "24:30:00".
pub fn running_clock(second: Int) -> Text {
  "{hours_and_minutes(second)}:{(second % minute).zero_pad(2)}"
}

fn date_of(first_date: Date, index: Int) -> Date {
  first_date.plus_days(index) else panic("a file that runs past the year 9999 is refused")
}

// Unlike `Days.day_of`, this goes on past the records' last day, since a call may end at the
// midnight after it.
fn date_at(first_date: Date, second: Int) -> Date { date_of(first_date, second / day) }

// A time as a file has it, with its date if the records have dates. It sorts in the order of time.
pub fn file_clock(first_date: Date?, second: Int) -> Text {
  first = first_date else return running_clock(second)
  "{date_at(first, second)} {running_clock(second % day)}"
}

const next_day = " next day"

// Midnight itself is "24:00".
fn is_next_day(second: Int) -> Bool { second > day }

fn clock(second: Int, mark: Str = next_day) -> Text {
  if is_next_day(second) {
    hours_and_minutes(second - day) + mark
  } else {
    hours_and_minutes(second)
  }
}

pub fn exact_clock(second: Int) -> Text {
  if is_next_day(second) { running_clock(second - day) + next_day } else { running_clock(second) }
}

// An axis has no room for "next day".
pub fn axis_clock(second: Int) -> Text { clock(second, mark: "⁺¹") }

// A dash would seem to join just the words beside it, as in "01:00 next day–02:00 next day".
pub fn period(from: Int, to: Int) -> Text {
  if is_next_day(to) { "{clock(from)} to {clock(to)}" } else { "{clock(from)}–{clock(to)}" }
}

// As in "Mon 1 Mar".
pub const short_date = "%a %-d %b"

pub fn day_name(first_date: Date, index: Int, pattern: Str = short_date) -> Text {
  zone.format(pattern, date_of(first_date, index).start_of_day())
}

// The two pieces of a dated time, as in "09:30:15" and "on Mon 1 Mar", for a view to lay out.
pub fn clock_within_date(second: Int) -> Text { exact_clock(second % day) }

pub fn on_date(first_date: Date, second: Int) -> Text {
  "on {zone.format(short_date, date_at(first_date, second).start_of_day())}"
}

pub fn dated_clock(first_date: Date?, second: Int) -> Text {
  first = first_date else return exact_clock(second)
  "{clock_within_date(second)} {on_date(first, second)}"
}

// An hour in the pieces that a view lays out.
pub type HourWords =
  | undated(times: Text)
  | undated_past_midnight(times: Text)
  | one_date(times: Text, date: Text)
  | two_dates(from: Text, to: Text)

pub fn hour_words(first_date: Date?, start: Int) -> HourWords {
  first = first_date else {
    times = period(start, start + hour)
    return if is_next_day(start + hour) { :undated_past_midnight(times) } else { :undated(times) }
  }

  (from, date) = (start % day, on_date(first, start))
  to = from + hour
  if not is_next_day(to) { return :one_date(period(from, to), date) }
  :two_dates("{clock(from)} {date}", "to {clock(to - day)} {on_date(first, start + hour)}")
}

pub fn dated_hour(first_date: Date?, start: Int) -> Text {
  match hour_words(first_date, start) {
    :undated(times) | :undated_past_midnight(times) => times
    :one_date(times, date) => "{times} {date}"
    :two_dates(from, to) => "{from} {to}"
  }
}

// A chance is in hundredths of a percent.
pub fn percent(chance: Int) -> Text {
  if chance % 100 == 0 { return "{chance / 100}%" }
  "{(F64(chance) / 100.0).to_fixed(if chance % 10 == 0 { 1 } else { 2 })}%"
}

pub fn erlangs(load: Int) -> Text { (F64(load) / F64(one_erlang)).to_fixed(2) }

pub fn share(lost: Losses) -> Text {
  "{lost.refused.with_commas()} of {lost.made.with_noun("call")}"
}

expect [0, 7, 50, 100, 101].map(percent) == ["0%", "0.07%", "0.5%", "1%", "1.01%"]
expect erlangs(540_000) == "1.50"
expect exact_clock(9 * hour + 5 * minute + 7) == "09:05:07"
expect period(0, 24 * hour) == "00:00–24:00"
expect period(day, day + hour) == "24:00 to 01:00 next day"
expect period(day + minute, 2 * day) == "00:01 next day to 24:00 next day"
expect [day, day + 1].map(exact_clock) == ["24:00:00", "00:00:01 next day"]
expect [day, day + 3 * hour].map(axis_clock) == ["24:00", "03:00⁺¹"]

test "an hour that crosses midnight has both its dates" {
  eve = Date { year: 2027, month: 12, day: 31 }
  expect dated_hour(eve, 23 * hour) == "23:00–24:00 on Fri 31 Dec"
  expect dated_hour(eve, 23 * hour + minute) == "23:01 on Fri 31 Dec to 00:01 on Sat 1 Jan"
  expect dated_hour(eve, day) == "00:00–01:00 on Sat 1 Jan"
}

test "an hour that ends at midnight is laid out within its day, and a later one isn't" {
  eve = Date { year: 2027, month: 12, day: 31 }
  (last, later) = (23 * hour, 23 * hour + minute)
  expect hour_words(none, last) == :undated("23:00–24:00")
  expect hour_words(none, later) == :undated_past_midnight("23:01 to 00:01 next day")
  expect hour_words(eve, last) == :one_date("23:00–24:00", "on Fri 31 Dec")
  expect hour_words(eve, later) == :two_dates("23:01 on Fri 31 Dec", "to 00:01 on Sat 1 Jan")
}
