// How times and amounts are written on the page.
import time { Date }
import ./calls { day, hour, minute }
import ./replay { Losses }

fn hours_and_minutes(second: Int) -> Text {
  "{(second / hour).zero_pad(2)}:{(second / minute % 60).zero_pad(2)}"
}

// Counts on past midnight, as in "24:30:00".
pub fn running_clock(second: Int) -> Text {
  "{hours_and_minutes(second)}:{(second % minute).zero_pad(2)}"
}

fn date_of(first_date: Date, index: Int) -> Date {
  first_date.plus_days(index) else panic("a file that runs past the year 9999 is refused")
}

// A time as a file has it, with its date if the records have dates. It sorts in the order of time.
pub fn file_clock(first_date: Date?, second: Int) -> Text {
  first = first_date else return running_clock(second)
  "{date_of(first, second / day)} {running_clock(second % day)}"
}

fn clock(second: Int) -> Text {
  if second > day {
    "{hours_and_minutes(second - day)} next day"
  } else {
    hours_and_minutes(second)
  }
}

pub fn exact_clock(second: Int) -> Text {
  if second > day { "{running_clock(second - day)} next day" } else { running_clock(second) }
}

// An axis has no room for "next day".
pub fn axis_clock(second: Int) -> Text { clock(second).replace(" next day", "⁺¹") }

// A dash would seem to join just the words beside it, as in "01:00 next day–02:00 next day".
pub fn period(from: Int, to: Int) -> Text {
  if to > day { "{clock(from)} to {clock(to)}" } else { "{clock(from)}–{clock(to)}" }
}

// A chance is in hundredths of a percent.
pub fn percent(chance: Int) -> Text {
  if chance % 100 == 0 { return "{chance / 100}%" }
  "{(F64(chance) / 100.0).to_fixed(if chance % 10 == 0 { 1 } else { 2 })}%"
}

// The traffic of an hour that has this many seconds of talk.
pub fn erlangs(talk: Int) -> Text { (F64(talk) / F64(hour)).to_fixed(2) }

pub fn share(lost: Losses) -> Text {
  "{lost.refused.with_commas()} of {lost.made.with_noun("call")}"
}

expect [0, 7, 50, 100, 101].map(percent) == ["0%", "0.07%", "0.5%", "1%", "1.01%"]
expect erlangs(5400) == "1.50"
expect exact_clock(9 * hour + 5 * minute + 7) == "09:05:07"
expect period(0, 24 * hour) == "00:00–24:00"
expect period(day, day + hour) == "24:00 to 01:00 next day"
expect period(day + minute, 2 * day) == "00:01 next day to 24:00 next day"
expect [day, day + 1].map(exact_clock) == ["24:00:00", "00:00:01 next day"]
expect [day, day + 3 * hour].map(axis_clock) == ["24:00", "03:00⁺¹"]
