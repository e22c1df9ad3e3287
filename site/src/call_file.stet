// Reads and writes one day of call records as CSV.
import csv
import unicode
import ./calls { Call, day, hour, minute }
import ./filter { Facet }
import ./hours { whole_day }
import ./spellings { Spellings }
import ./timeline { Timeline }
import ./words { running_clock }

// Past these limits, the page would stall at every click.
const max_calls = 50_000
const max_calls_at_once = 500

table max_names(facet: Facet) -> Int {
  :office              => 40
  :department or :kind => 1000
}

const column_names: List<Text> = ["office", "department", "type", "start", "end"]

pub data Unreadable { reason: Text }

// `unanswered` counts the rows that were left out because they end as they start.
pub data CallFile { calls: List<Call> = [], unanswered: Int = 0 }

pub fn read_calls(text: Str) -> CallFile {
  file = read_rows(with_blank_lines_emptied(text)) catch csv.ParseError(error) {
    fail Unreadable { reason: "Line {error.line} isn't valid CSV: {error.kind.message()}." }
  }

  if refusal(file.calls) is some(reason) { fail Unreadable { reason } }
  file
}

fn refusal(calls: [Call]) -> Text? {
  if calls.is_empty() { return "It has no calls." }
  if calls.size > max_calls { return "It has more than {max_calls.with_commas()} calls." }
  for facet in Facet.all {
    // `names_in` would be too slow here, where every call may have a name of its own.
    if Set.of(calls.map(call => Text(facet.of(call)))).size > max_names(facet) {
      return "It has more than {max_names(facet).with_commas()} {facet.plural}."
    }
  }

  if Timeline(calls).peak(0, whole_day(calls).end()).calls > max_calls_at_once {
    return "It has more than {max_calls_at_once} calls in progress at once."
  }

  none
}

// The CSV reader skips an empty line, but takes a line of spaces for a row with too few cells.
fn with_blank_lines_emptied(text: Str) -> Text {
  body = text.strip_prefix("\u{feff}") else text
  var kept = "", start = 0, is_quoted = false
  for at, byte in body.bytes {
    if byte == '"' { is_quoted = not is_quoted }
    if byte is '\n' | '\r' and not is_quoted {
      if not looks_empty(body[start..at]) { kept.add(body[start..at]) }
      kept.push(byte)
      start = at + 1
    }
  }

  if not looks_empty(body[start..]) { kept.add(body[start..]) }
  kept
}

fn looks_empty(text: Str) -> Bool { unicode.trim(text).is_empty() }

fn read_rows(text: Str) -> CallFile {
  separator = csv.guess_separator(text)
  repaired = csv.repair(text, separator)  // A Mac's spreadsheet may end its lines in a lone CR.
  var reader = csv.named_reader(repaired, separator), file = CallFile {}, spellings = Spellings()
  reader.rename_columns(name => unicode.name_key(name))
  while reader.next() {
    // A spreadsheet saves an empty row as ",,,,".
    if reader.row.all(it => looks_empty(it)) { continue }
    if read_call(reader, edit spellings) is some(call) {
      file.calls.push(call)
    } else {
      file.unanswered += 1
    }
  }

  file
}

fn read_call(reader: csv.Reader, edit spellings: Spellings) -> Call? {
  // Rows are numbered as in a spreadsheet, which counts the columns' names and any empty lines.
  row = reader.row_number
  start = time_in(reader, "start", row)
  var end = time_in(reader, "end", row)
  if start >= day {
    fail Unreadable { reason: "Row {row} starts after the day is over." }
  }

  // A call from 23:58 to 00:03 ran past midnight, but one from 10:05 to 10:00 is a mistake.
  if start - end > day / 2 { end += day }
  if end < start {
    fail Unreadable { reason: "Row {row} ends before it starts." }
  }

  if end == start { return none }

  Call {
    office: spellings.settle(:office, name_in(reader, "office")),
    department: spellings.settle(:department, name_in(reader, "department")),
    kind: spellings.settle(:kind, name_in(reader, "type")),
    start,
    end,
  }
}

fn cell(reader: csv.Reader, column: Str) -> Text {
  text = reader.get(column) else fail Unreadable { reason: "It has no “{column}” column." }
  unicode.trim(text)
}

fn name_in(reader: csv.Reader, column: Str) -> Text {
  // A download puts a ' before a name such as "@Home", so that a spreadsheet won't run it.
  csv.unescape_formula(cell(reader, column))
}

fn time_in(reader: csv.Reader, column: Str, row: Int) -> Int {
  parse_time(cell(reader, column))
    else fail Unreadable { reason: "The {column} in row {row} isn't a time such as 09:30:15." }
}

fn parse_time(text: Str) -> Int? {
  (hour_text, some(rest)) = text.cut(':') else return none
  (minute_text, second_text) = rest.cut(':')
  hours = try number_below(48, hour_text)
  minutes = try number_below(60, minute_text)
  seconds = try number_below(60, second_text else "0")
  hours * hour + minutes * minute + seconds
}

fn number_below(limit: Int, digits: Str) -> Int? {
  number = try digits.parse_digits(10)
  if number < limit { Int(number) } else { none }
}

pub fn write_calls(calls: [Call]) -> Text {
  var writer = csv.Writer.for_people(',')
  writer.write_row(column_names)
  for call in calls {
    writer.write_row([
      call.office,
      call.department,
      call.kind,
      running_clock(call.start),
      running_clock(call.end),
    ])
  }

  // Without a byte-order mark, Excel garbles any letter that isn't ASCII.
  "\u{feff}{writer.take_text()}"
}
