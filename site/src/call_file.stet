// Reads and writes call records as CSV.
import csv
import time { Date, days_between }
import unicode
import ./call_row { Unreadable, read_call, read_times, undated_start }
import ./calls { Call, latest_end, max_dates }
import ./filter { Facet }
import ./sheet { Sheet, guess_separator }
import ./spellings { Spellings }
import ./timeline { Timeline }
import ./words { file_clock }

// Past these limits, the page would stall at every click.
const max_calls = 100_000
const max_calls_at_once = 500

table max_names(facet: Facet) -> Int {
  :office              => 40
  :department or :kind => 1000
}

const column_names: List<Text> = ["office", "department", "type", "start", "end"]

// `unanswered` counts the rows that were left out because they end as they start.
pub data CallFile { calls: List<Call> = [], first_date: Date? = none, unanswered: Int = 0 }

// A column whose heading suggests dates, with up to two of its values.
data DateHint { index: Int, heading: Text, values: Set<Text> = Set() }

pub fn read_calls(text: Str) -> CallFile {
  file = read_rows(text) catch csv.ParseError(error) {
    fail Unreadable { reason: "Line {error.line} isn't valid CSV: {error.kind.message()}." }
  }

  if refusal(file.calls) is some(reason) { fail Unreadable { reason } }
  file
}

fn refusal(calls: [Call]) -> Text? {
  if calls.is_empty() { return "It has no calls." }
  if calls.size > max_calls { return "It has more than {max_calls.with_commas()} calls." }
  for facet in Facet.all {
    // `names_in` would be too slow here, where every call may have a name of its own.
    if Set.of(calls.map(call => Text(facet.of(call)))).size > max_names(facet) {
      return "It has more than {max_names(facet).with_commas()} {facet.plural}."
    }
  }

  if Timeline(calls).peak(0, latest_end(calls)).calls > max_calls_at_once {
    return "It has more than {max_calls_at_once} calls in progress at once."
  }

  none
}

fn read_rows(text: Str) -> CallFile {
  separator = guess_separator(text)
  repaired = csv.repair(text, separator)  // A Mac's spreadsheet may end its lines in a lone CR.
  var rows = Sheet(repaired, separator), file = CallFile {}, spellings = Spellings()
  var dates = List<Date>(), has_dates = false, first_undated_row: Int? = none
  var hints = date_hints(rows.headings)
  while rows.next() {
    row = rows.row_number()
    times = read_times(rows)
    if times.start.date is none {
      first_undated_row = first_undated_row else row
    } else {
      has_dates = true
    }

    if has_dates and first_undated_row is some(undated) { fail undated_start(undated) }
    for edit hint in hints { hint.note(rows.cell_at(hint.index)) }

    if read_call(rows, times, edit spellings) is some(call) {
      file.calls.push(call)
      if times.start.date is some(date) { dates.push(date) }
    } else {
      file.unanswered += 1
    }
  }

  // Read as one day, several dates' calls would seem to overlap.
  are_undated = not has_dates and not file.calls.is_empty()
  if are_undated and hints.first_where(it => it.values.size > 1) is some(hint) {
    fail Unreadable {
      reason: "Its calls have no dates, but its “{hint.heading}” column has more than one value. "
        + "Head that column “date” if it holds the calls' dates, or else remove it.",
    }
  }

  file.move_to_dates(dates)
  file
}

fn date_hints(headings: [Text]) -> List<DateHint> {
  var hints = List<DateHint>()
  for index, heading in headings {
    name = unicode.name_key(heading)
    if name.contains("date") or name.contains("day") {
      hints.push(DateHint { index, heading: unicode.trim(heading) })
    }
  }

  hints
}

fn DateHint.note(edit self, value: Str) {
  if @values.size < 2 and not value.is_empty() { _ = @values.add(value) }
}

// Each call is read as if its own date were the first, since rows come in any order.
fn CallFile.move_to_dates(edit self, dates: [Date]) {
  first = dates.min() else return
  for index, date in dates {
    days_later = days_between(first, date)
    if days_later >= max_dates {
      fail Unreadable {
        reason: "Its starts span more than {max_dates} dates: one is on {first}, and one on {date}.",
      }
    }

    @calls[index] = @calls[index].days_later(days_later)
  }

  @first_date = first
}

pub fn write_calls(calls: [Call], first_date: Date? = none) -> Text {
  var writer = csv.Writer.for_people(',')
  writer.write_row(column_names)
  for call in calls {
    writer.write_row([
      call.office,
      call.department,
      call.kind,
      file_clock(first_date, call.start),
      file_clock(first_date, call.end),
    ])
  }

  // Without a byte-order mark, Excel garbles any letter that isn't ASCII.
  "\u{feff}{writer.take_text()}"
}
