// These go through `read_calls`, since what matters is the calls that come out, or the row that's
// named.
import ./call_file { CallFile, read_calls, write_calls }
import ./file_helpers { header, reason_for }
import ./helpers { at, call }

// A cell that looks empty.
table Blank     | text: Str {
  nothing       | ""
  space         | " "
  spaces        | "   "
  tab           | "\t"
  padded_tab    | " \t "
  no_break      | "\u{a0}"
  wide          | "\u{3000}"
  mixed         | "\u{a0}\u{3000}"
  quoted        | "\"\""
  quoted_spaces | "\" \t\""
  quoted_break  | "\"\n\""
}

type EmptyRow = List<Blank> where it.size <= 8

// A spreadsheet shows each of these as one row.
type Row = answered | unanswered | two_lines | empty(EmptyRow)

table Separator | text: Str {
  comma         | ","
  semicolon     | ";"
  tab           | "\t"
  bar           | "|"
}

table Ending | text: Str {
  unix       | "\n"
  windows    | "\r\n"
  old_mac    | "\r"
}

// If empty rows are repeated, there are more than the twenty by which the separator is guessed.
data Saved {
  above_header: List<EmptyRow>,
  below_header: List<Row>,
  repeats_empty_rows: Bool,
  separator: Separator,
  ending: Ending,
  has_byte_order_mark: Bool,
}

fn Saved.filled(self, cells: Str) -> Text { cells.replace(",", @separator.text) }

fn Saved.empty(self, cells: EmptyRow) -> List<Text> {
  row = cells.map(cell => cell.text).join(@separator.text)
  List.filled(if @repeats_empty_rows { 25 } else { 1 }, row)
}

// The sheet's rows, with one more call that has these times.
fn Saved.rows(self, last_times: Str) -> List<Text> {
  var rows = @above_header.flat_map(cells => @empty(cells)) + [@filled(header.trim())]
  for row in @below_header {
    match row {
      :answered => rows.push(@filled("a,b,c,1:00,2:00"))
      :unanswered => rows.push(@filled("a,b,c,1:00,1:00"))
      :two_lines => rows.push(@filled("\"a\nb\",b,c,1:00,2:00"))
      :empty(cells) => rows.append(@empty(cells))
    }
  }

  rows + [@filled("Leeds,Sales,Inbound,{last_times}")]
}

// The last row has no line ending, unless an empty one follows it.
fn Saved.text(self, rows: [Text], at_end: [EmptyRow]) -> Text {
  mark = if @has_byte_order_mark { "\u{feff}" } else { "" }
  mark + (rows + at_end.flat_map(cells => @empty(cells))).join(@ending.text)
}

// A sheet's calls are all in progress together, and only 500 may be.
fn expect_its_calls(saved: Saved, at_end: [EmptyRow]) {
  var file = CallFile {}
  for row in saved.below_header {
    match row {
      :answered => file.calls.push(call(at(1), at(2), "a", "b", "c"))
      :two_lines => file.calls.push(call(at(1), at(2), "a\nb", "b", "c"))
      :unanswered => file.unanswered += 1
      :empty(_) => continue
    }
  }

  file.calls.push(call(at(1), at(2)))
  text = saved.text(saved.rows("1:00,2:00"), at_end)
  if file.calls.size > 500 {
    expect reason_for(text) == "It has more than 500 calls in progress at once."
  } else {
    expect read_calls(text) == file
  }
}

test "a sheet has the same calls however it's saved, and whatever empty rows it has" (
  saved: Saved,
  at_end: List<EmptyRow>,
) {
  expect_its_calls(saved, at_end)
}

test "only a sheet's calls count toward the limit on calls at once" (saved: Saved) {
  rows: List<Row> = [:answered, :empty([:space, :quoted]), :unanswered, :two_lines]
  below_header = List.filled_by(each(999, 1000), n => rows[n % 4])
  expect_its_calls(Saved { ..saved, below_header, repeats_empty_rows: false }, [])
}

test "a bad time's row is numbered as in a spreadsheet, whatever comes before it" (
  saved: Saved,
  at_end: List<EmptyRow>,
) {
  for (times, reason) in [
    ("10:05,10:00", "Row N ends before it starts."),
    ("24:00,24:05", "Row N starts after the day is over."),
    ("noon,13:00", "The start in row N isn't a time such as 09:30:15."),
  ] {
    rows = saved.rows(times)
    expect reason_for(saved.text(rows, at_end)) == reason.replace("N", "{rows.size}")
  }
}

test "an empty line counts as a row, as it does in a spreadsheet" {
  expect reason_for("{header}a,b,c,1:00,2:00\n\na,b,c,10:05,10:00")
    == "Row 4 ends before it starts."
}

test "a row that a spreadsheet saved as only commas is empty too" {
  expect read_calls("{header}Leeds,Sales,Inbound,0:00,0:01\n,,,,\n")
    == CallFile { calls: [call(0, 60)] }
}

test "a line of only spaces is skipped, and still counts as a row" {
  before = "{header}Leeds,Sales,Inbound,0:00,0:01\n   \nLeeds,Sales,Inbound,"
  expect read_calls("{before}0:01,0:02") == CallFile { calls: [call(0, 60), call(60, 120)] }
  expect reason_for("{before}soon,0:02") == "The start in row 4 isn't a time such as 09:30:15."
}

test "lines may end in a lone CR, as a Mac's spreadsheet can save them" {
  text = "{header}Leeds,Sales,Inbound,0:00,0:01\n".replace("\n", "\r")
  expect read_calls(text) == CallFile { calls: [call(0, 60)] }
}

test "a file of only empty rows has no calls" {
  expect reason_for(each("", ",,,,\n,,\n", " \n;;")) == "It has no calls."
}

test "a row with anything in it needs a cell for each column" {
  row = each("a", ",,b", ",,,,,c", "a,b,c,1:00,2:00,", ",\"\"\"\"", ",;")
  expect reason_for(",,\n{header}a,b,c,1:00,2:00\n,\n{row}")
    == "Line 5 isn't valid CSV: a row has a different number of cells than the header."
}

test "two columns can't have one name, though they may have none" {
  expect reason_for("\n{header.trim()}, START\na,b,c,1:00,2:00,3:00")
    == "Line 2 isn't valid CSV: two columns have the same name."
  expect reason_for(",{header.trim()},, \n,a,b,c,1:00,2:00,x,y") == "It was read."
}

test "a line of spaces inside a quoted name is part of the name" {
  calls = [call(0, 9, office: "\"a\"\n  \nb")]
  expect read_calls(write_calls(calls)).calls == calls
}

test "a row with anything in it isn't skipped" {
  row = each("a,,,,", ",b,,,", ",,c,,", ",,,,2:00")
  expect reason_for("{header}{row}") == "The start in row 2 isn't a time such as 09:30:15."
}

test "LF and CR LF may be mixed" {
  expect reason_for("{header}a,b,c,1:00,2:00\r\n\r\na,b,c,10:05,10:00")
    == "Row 4 ends before it starts."
}
