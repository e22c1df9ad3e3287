// Reads one row of a file as a call, or says what's wrong with that row.
import time { Date, days_between }
import ./calls { Call, day, hour, minute }
import ./sheet { Sheet }
import ./spellings { Spellings }

pub data Unreadable { reason: Text }

// A start or an end, as a row gives it.
pub data Time { date: Date?, second: Int }
pub data RowTimes { start: Time, end: Time }

pub fn read_times(sheet: Sheet) -> RowTimes {
  row = sheet.row_number()
  (start, end) = (start_in(sheet, row), time_in(sheet, "end", row))
  if start.date is none and end.date is not none { fail undated_start(row) }
  RowTimes { start, end }
}

pub fn undated_start(row: Int) -> Unreadable {
  Unreadable { reason: "The start in row {row} has no date, though the file has dates." }
}

// Its times count from the midnight before its start. A call of no length is none.
pub fn read_call(sheet: Sheet, times: RowTimes, edit spellings: Spellings) -> Call? {
  row = sheet.row_number()
  (start, end) = (times.start.second, end_second(times.start, times.end))
  if start >= day {
    fail Unreadable { reason: "Row {row} starts after the day is over." }
  }

  if end >= 2 * day {
    fail Unreadable { reason: "Row {row} ends later than the date after its start." }
  }

  if end < start {
    fail Unreadable { reason: "Row {row} ends before it starts." }
  }

  if times.start.date is some(date) and date.plus_days(end / day) is none {
    fail Unreadable { reason: "Row {row} ends after the year 9999." }
  }

  if end == start { return none }

  Call {
    office: spellings.settle(:office, required_cell(sheet, "office")),
    department: spellings.settle(:department, required_cell(sheet, "department")),
    kind: spellings.settle(:kind, required_cell(sheet, "type")),
    start,
    end,
  }
}

// It counts from the midnight before the start.
fn end_second(start: Time, end: Time) -> Int {
  if start.date is some(first) and end.date is some(last) {
    return days_between(first, last) * day + end.second
  }

  // A call from 23:58 to 00:03 ran past midnight, but one from 10:05 to 10:00 is a mistake.
  if start.second - end.second > day / 2 { end.second + day } else { end.second }
}

fn required_cell(sheet: Sheet, column: Str) -> Text {
  sheet.cell_under(column) else fail Unreadable { reason: "It has no “{column}” column." }
}

// A start may be dated by itself, by the `date` column, or by both.
fn start_in(sheet: Sheet, row: Int) -> Time {
  start = time_in(sheet, "start", row)
  written = sheet.cell_under("date") else return start
  if written.is_empty() { return start }
  date = Date.parse(written)
    else fail Unreadable { reason: "The date in row {row} isn't a real date such as 2027-03-01." }
  if start.date is some(own) and own != date {
    fail Unreadable { reason: "The start in row {row} disagrees with its date." }
  }

  Time { ..start, date }
}

fn time_in(sheet: Sheet, column: Str, row: Int) -> Time {
  text = required_cell(sheet, column)
  if parse_time(text) is some(second) { return Time { date: none, second } }
  if parse_dated_time(text) is some(dated) { return dated }
  looks_dated = text.bytes.count(byte => byte is '-' | '/' | '.') >= 2
  wanted = if looks_dated {
    "a real date and time such as 2027-03-01 09:30:15, with no time zone"
  } else {
    "a time such as 09:30:15"
  }

  fail Unreadable { reason: "The {column} in row {row} isn't {wanted}." }
}

fn parse_dated_time(text: Str) -> Time? {
  (date_text, some(time_text)) = text.cut(if text.has('T') { 'T' } else { ' ' }) else return none
  Time { date: try Date.parse(date_text), second: try parse_time(time_text) }
}

fn parse_time(text: Str) -> Int? {
  (hour_text, some(rest)) = text.cut(':') else return none
  (minute_text, second_text) = rest.cut(':')
  hours = try number_below(48, hour_text)
  minutes = try number_below(60, minute_text)
  seconds = try number_below(60, second_text else "0")
  hours * hour + minutes * minute + seconds
}

fn number_below(limit: Int, digits: Str) -> Int? {
  number = try digits.parse_digits(10)
  if number < limit { Int(number) } else { none }
}
