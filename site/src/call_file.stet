// Reads and writes call records as CSV.
import csv
import time { Date, days_between }
import ./call_row { Unreadable, read_call, read_times }
import ./calls { Call, latest_end, max_dates }
import ./dating { Dating }
import ./filter { Facet }
import ./sheet { Sheet, guess_separator }
import ./spellings { Spellings }
import ./timeline { Timeline }
import ./words { file_clock }

// Past these limits, the page would stall at every click.
const max_calls = 100_000
const max_calls_at_once = 500

table max_names(facet: Facet) -> Int {
  :office              => 40
  :department or :kind => 1000
}

const column_names: List<Text> = ["office", "department", "type", "start", "end"]

// `unanswered` counts the rows that were left out because they end as they start.
pub data CallFile { calls: List<Call> = [], first_date: Date? = none, unanswered: Int = 0 }

// Its times count from the midnight that begins its own date, since rows come in any order.
data RowCall { call: Call, date: Date? }

data Rows { calls: List<RowCall> = [], unanswered: Int = 0, dating: Dating = :no_rows }

// A file is refused for its first bad row, or else for the first of the faults below.
pub fn read_calls(text: Str) -> CallFile {
  rows = read_rows(text) catch csv.ParseError(error) {
    fail Unreadable { reason: "Line {error.line} isn't valid CSV: {error.kind.message()}." }
  }

  if rows.calls.is_empty() { fail Unreadable { reason: "It has no calls." } }

  // Read as one day, several dates' calls would seem to overlap.
  if rows.dating.unread_dates() is some(heading) {
    fail Unreadable {
      reason: "Its calls have no dates, but its “{heading}” column has more than one value. "
        + "Head that column “date” if it holds the calls' dates, or else remove it.",
    }
  }

  dates = rows.calls.filter_map(row => row.date)
  first_date = dates.min()
  if first_date is some(first)
      and dates.first_where(date => days_between(first, date) >= max_dates) is some(late) {
    fail Unreadable {
      reason: "Its starts span more than {max_dates} dates: one is on {first}, and one on {late}.",
    }
  }

  calls = rows.calls.map(row => row.counted_from(first_date))
  if over_a_limit(calls) is some(reason) { fail Unreadable { reason } }
  CallFile { calls, first_date, unanswered: rows.unanswered }
}

fn read_rows(text: Str) -> Rows {
  separator = guess_separator(text)
  repaired = csv.repair(text, separator)  // A Mac's spreadsheet may end its lines in a lone CR.
  var sheet = Sheet(repaired, separator), rows = Rows {}, spellings = Spellings()
  while sheet.next() {
    times = read_times(sheet)
    rows.dating.note(sheet, times.start.date is not none)
    match read_call(sheet, times, edit spellings) {
      some(call) => rows.calls.push(RowCall { call, date: times.start.date })
      none => rows.unanswered += 1
    }
  }

  rows
}

fn RowCall.counted_from(self, first_date: Date?) -> Call {
  (some(first), some(own)) = (first_date, @date) else return @call
  @call.days_later(days_between(first, own))
}

fn over_a_limit(calls: [Call]) -> Text? {
  if calls.size > max_calls { return "It has more than {max_calls.with_commas()} calls." }
  for facet in Facet.all {
    // `names_in` would be too slow here, where every call may have a name of its own.
    if Set.of(calls.map(call => Text(facet.of(call)))).size > max_names(facet) {
      return "It has more than {max_names(facet).with_commas()} {facet.plural}."
    }
  }

  if Timeline(calls).peak(0, latest_end(calls)).calls > max_calls_at_once {
    return "It has more than {max_calls_at_once} calls in progress at once."
  }

  none
}

pub fn write_calls(calls: [Call], first_date: Date? = none) -> Text {
  var writer = csv.Writer.for_people(',')
  writer.write_row(column_names)
  for call in calls {
    writer.write_row([
      call.office,
      call.department,
      call.kind,
      file_clock(first_date, call.start),
      file_clock(first_date, call.end),
    ])
  }

  // Without a byte-order mark, Excel garbles any letter that isn't ASCII.
  "\u{feff}{writer.take_text()}"
}
