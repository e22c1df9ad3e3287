// Reads and writes call records as CSV.
import csv
import time { Date, days_between }
import unicode
import ./calls { Call, day, hour, latest_end, max_dates, minute }
import ./filter { Facet }
import ./sheet { Sheet, guess_separator }
import ./spellings { Spellings }
import ./timeline { Timeline }
import ./words { file_clock }

// Past these limits, the page would stall at every click.
const max_calls = 100_000
const max_calls_at_once = 500

table max_names(facet: Facet) -> Int {
  :office              => 40
  :department or :kind => 1000
}

const column_names: List<Text> = ["office", "department", "type", "start", "end"]

pub data Unreadable { reason: Text }

// `unanswered` counts the rows that were left out because they end as they start.
pub data CallFile { calls: List<Call> = [], first_date: Date? = none, unanswered: Int = 0 }

// A start or an end, as a row gives it.
data Time { date: Date?, second: Int }

// A column whose heading suggests dates, with up to two of its values.
data DateHint { index: Int, heading: Text, values: Set<Text> = Set() }

pub fn read_calls(text: Str) -> CallFile {
  file = read_rows(text) catch csv.ParseError(error) {
    fail Unreadable { reason: "Line {error.line} isn't valid CSV: {error.kind.message()}." }
  }

  if refusal(file.calls) is some(reason) { fail Unreadable { reason } }
  file
}

fn refusal(calls: [Call]) -> Text? {
  if calls.is_empty() { return "It has no calls." }
  if calls.size > max_calls { return "It has more than {max_calls.with_commas()} calls." }
  for facet in Facet.all {
    // `names_in` would be too slow here, where every call may have a name of its own.
    if Set.of(calls.map(call => Text(facet.of(call)))).size > max_names(facet) {
      return "It has more than {max_names(facet).with_commas()} {facet.plural}."
    }
  }

  if Timeline(calls).peak(0, latest_end(calls)).calls > max_calls_at_once {
    return "It has more than {max_calls_at_once} calls in progress at once."
  }

  none
}

fn read_rows(text: Str) -> CallFile {
  separator = guess_separator(text)
  repaired = csv.repair(text, separator)  // A Mac's spreadsheet may end its lines in a lone CR.
  var rows = Sheet(repaired, separator), file = CallFile {}, spellings = Spellings()
  var dates = List<Date>(), has_dates = false, first_undated_row: Int? = none
  var hints = date_hints(rows.headings)
  while rows.next() {
    row = rows.row_number()
    (start, end) = (start_in(rows, row), time_in(rows, "end", row))
    if start.date is none and end.date is not none { fail undated_start(row) }
    if start.date is none {
      first_undated_row = first_undated_row else row
    } else {
      has_dates = true
    }

    if has_dates and first_undated_row is some(undated) { fail undated_start(undated) }
    for edit hint in hints { hint.note(rows.cell(hint.index)) }

    if read_call(rows, start, end, edit spellings) is some(call) {
      file.calls.push(call)
      if start.date is some(date) { dates.push(date) }
    } else {
      file.unanswered += 1
    }
  }

  // Read as one day, several dates' calls would seem to overlap.
  are_undated = not has_dates and not file.calls.is_empty()
  if are_undated and hints.first_where(it => it.values.size > 1) is some(hint) {
    fail Unreadable {
      reason: "Its calls have no dates, but its “{hint.heading}” column has more than one value. "
        + "Head that column “date” if it holds the calls' dates, or else remove it.",
    }
  }

  file.move_to_dates(dates)
  file
}

fn date_hints(headings: [Text]) -> List<DateHint> {
  var hints = List<DateHint>()
  for index, heading in headings {
    name = unicode.name_key(heading)
    if name.contains("date") or name.contains("day") {
      hints.push(DateHint { index, heading: unicode.trim(heading) })
    }
  }

  hints
}

fn DateHint.note(edit self, value: Str) {
  if @values.size < 2 and not value.is_empty() { _ = @values.add(value) }
}

fn undated_start(row: Int) -> Unreadable {
  Unreadable { reason: "The start in row {row} has no date, though the file has dates." }
}

// Each call is read as if its own date were the first, since rows come in any order.
fn CallFile.move_to_dates(edit self, dates: [Date]) {
  first = dates.min() else return
  for index, date in dates {
    days_later = days_between(first, date)
    if days_later >= max_dates {
      fail Unreadable {
        reason: "Its starts span more than {max_dates} dates: one is on {first}, and one on {date}.",
      }
    }

    @calls[index] = @calls[index].days_later(days_later)
  }

  @first_date = first
}

fn read_call(rows: Sheet, from: Time, to: Time, edit spellings: Spellings) -> Call? {
  row = rows.row_number()
  (start, end) = (from.second, end_second(from, to))
  if start >= day {
    fail Unreadable { reason: "Row {row} starts after the day is over." }
  }

  if end >= 2 * day {
    fail Unreadable { reason: "Row {row} ends later than the date after its start." }
  }

  if end < start {
    fail Unreadable { reason: "Row {row} ends before it starts." }
  }

  if from.date is some(date) and date.plus_days(end / day) is none {
    fail Unreadable { reason: "Row {row} ends after the year 9999." }
  }

  if end == start { return none }

  Call {
    office: spellings.settle(:office, cell(rows, "office")),
    department: spellings.settle(:department, cell(rows, "department")),
    kind: spellings.settle(:kind, cell(rows, "type")),
    start,
    end,
  }
}

// It counts from the midnight before the start.
fn end_second(start: Time, end: Time) -> Int {
  if start.date is some(first) and end.date is some(last) {
    return days_between(first, last) * day + end.second
  }

  // A call from 23:58 to 00:03 ran past midnight, but one from 10:05 to 10:00 is a mistake.
  if start.second - end.second > day / 2 { end.second + day } else { end.second }
}

fn cell(rows: Sheet, column: Str) -> Text {
  rows.get(column) else fail Unreadable { reason: "It has no “{column}” column." }
}

// A start may be dated by itself, by the `date` column, or by both.
fn start_in(rows: Sheet, row: Int) -> Time {
  start = time_in(rows, "start", row)
  written = rows.get("date") else return start
  if written.is_empty() { return start }
  date = Date.parse(written)
    else fail Unreadable { reason: "The date in row {row} isn't a real date such as 2027-03-01." }
  if start.date is some(own) and own != date {
    fail Unreadable { reason: "The start in row {row} disagrees with its date." }
  }

  Time { ..start, date }
}

fn time_in(rows: Sheet, column: Str, row: Int) -> Time {
  text = cell(rows, column)
  if parse_time(text) is some(second) { return Time { date: none, second } }
  if parse_dated_time(text) is some(dated) { return dated }
  looks_dated = text.bytes.count(byte => byte is '-' | '/' | '.') >= 2
  wanted = if looks_dated {
    "a real date and time such as 2027-03-01 09:30:15, with no time zone"
  } else {
    "a time such as 09:30:15"
  }

  fail Unreadable { reason: "The {column} in row {row} isn't {wanted}." }
}

fn parse_dated_time(text: Str) -> Time? {
  (date_text, some(time_text)) = text.cut(if text.has('T') { 'T' } else { ' ' }) else return none
  Time { date: try Date.parse(date_text), second: try parse_time(time_text) }
}

fn parse_time(text: Str) -> Int? {
  (hour_text, some(rest)) = text.cut(':') else return none
  (minute_text, second_text) = rest.cut(':')
  hours = try number_below(48, hour_text)
  minutes = try number_below(60, minute_text)
  seconds = try number_below(60, second_text else "0")
  hours * hour + minutes * minute + seconds
}

fn number_below(limit: Int, digits: Str) -> Int? {
  number = try digits.parse_digits(10)
  if number < limit { Int(number) } else { none }
}

pub fn write_calls(calls: [Call], first_date: Date? = none) -> Text {
  var writer = csv.Writer.for_people(',')
  writer.write_row(column_names)
  for call in calls {
    writer.write_row([
      call.office,
      call.department,
      call.kind,
      file_clock(first_date, call.start),
      file_clock(first_date, call.end),
    ])
  }

  // Without a byte-order mark, Excel garbles any letter that isn't ASCII.
  "\u{feff}{writer.take_text()}"
}
