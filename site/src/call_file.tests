import ./calls { day }
import ./file_helpers { header, reason_for }
import ./helpers { at, call, march_1, on }
import ./samples { Sample }

test "what's written reads back" {
  calls = each(Sample.insurer, Sample.travel).calls()
  expect read_calls(write_calls(calls)) == CallFile { calls }
}

test "a name that looks like a formula is made harmless for a spreadsheet, and still reads back" {
  calls = [call(0, 9, office: "@Home", department: "-", kind: "=1+1")]
  expect write_calls(calls).contains("'=1+1")
  expect read_calls(write_calls(calls)).calls == calls
}

const awkward: List<Text> = [
  "a", "7", "é", " ", ",", ";", "\t", "\n", "\"", "'", "=", "@", "+", "-",
]

test "any name and times read back" (letters: List<u8>, start: u32, length: u32) {
  name = Text((letters.map(n => awkward[Int(n) % awkward.size]).join("") + "z").trim())
  from = Int(start) % day
  calls = [call(from, from + Int(length) % day + 1, office: name, kind: name)]
  expect read_calls(write_calls(calls)) == CallFile { calls }
}

test "columns are found by name, whatever their order, case and separator" {
  text = "End;Start; Office ;Notes;Type;Department\r\n9:05;9:00:30; York ;x;Inbound;\r\n"
  expect read_calls(text).calls
    == [call(at(9, 0, 30), at(9, 5), office: "York", department: "Not given")]
}

test "a call may run past midnight, and one with no length is left out" {
  text = "{header}Leeds,Sales,Inbound,23:58,00:03\nLeeds,Sales,Inbound,10:00,10:00\n"
  expect read_calls(text) == CallFile { calls: [call(at(23, 58), at(24, 3))], unanswered: 1 }
}

test "an end has to be over twelve hours before its start to be after midnight" {
  expect reason_for("{header}a,b,c,13:00:00,1:00") == "Row 2 ends before it starts."
  expect read_calls("{header}Leeds,Sales,Inbound,13:00:01,1:00").calls
    == [call(at(13, 0, 1), at(25))]
}

test "a mistake is explained, with its row" {
  before = "{header}a,b,c,1:00,1:00\na,b,c,"
  expect reason_for("{before}10:05,10:00") == "Row 3 ends before it starts."
  expect reason_for("{before}24:00,24:05") == "Row 3 starts after the day is over."
  expect reason_for("{before}9:00").starts_with("Line 3 isn't valid CSV")
  expect reason_for("office,start,end\na,1:00,2:00") == "It has no “department” column."
  expect reason_for("{before}1:00,2027-01-08 09:00")
    == "The start in row 3 has no date, though the file has dates."
  expect reason_for(header) == "It has no calls."

  time = each("", "9", "9:60", "9:00:60", "-9:00", "48:00", "9:00 PM", "9:00:00:00")
  expect reason_for("{before}1:00,{time}") == "The end in row 3 isn't a time such as 09:30:15."
}

test "a file that would stall the page is refused" {
  expect reason_for(write_calls(List.filled(500, call(0, 9)))) == "It was read."
  expect reason_for(write_calls(List.filled(501, call(0, 9))))
    == "It has more than 500 calls in progress at once."
  expect over_a_limit(List.filled_by(41, n => call(0, 9, office: "{n}")))
    == "It has more than 40 offices."
  expect over_a_limit(List.filled_by(100_000, n => call(n, n + 1))) is none
  expect over_a_limit(List.filled_by(100_001, n => call(n, n + 1)))
    == "It has more than 100,000 calls."
}

test "a file whose type column holds each call's own number is refused" {
  expect over_a_limit(List.filled_by(50_000, n => call(n, n + 5, kind: "Call {n}"))) is not none
}

fn with_names(facet: Facet, count: Int) -> List<Call> {
  List.filled_by(count, n => match facet {
    :office => call(n, n + 5, office: "Name {n}")
    :department => call(n, n + 5, department: "Name {n}")
    :kind => call(n, n + 5, kind: "Name {n}")
  })
}

test "every group of bars has a limit, which a file may reach but not pass" {
  facet = each(Facet.all)
  most = if facet == :office { 40 } else { 1000 }
  expect over_a_limit(with_names(facet, most)) is none
  for count in [most + 1, 50_000] {
    expect over_a_limit(with_names(facet, count))
      == "It has more than {most.with_commas()} {facet.plural}."
  }
}

// Each row is a date, a start and an end.
fn dated(rows: [Text]) -> Text {
  "office,department,type,Date,start,end\n{rows.map(row => "Leeds,Sales,Inbound,{row}\n").join("")}"
}

test "a start may be dated by its column or by itself, and its end may be dated too" {
  start = each(
    "2027-03-01,23:58",
    ",2027-03-01 23:58",
    ",2027-03-01T23:58:00",
    " 2027-03-01 ,2027-03-01 23:58",
  )
  end = each("00:03", "24:03", "2027-03-02 00:03", "2027-03-02T0:03:00")
  expect read_calls(dated(["{start},{end}"]))
    == CallFile { calls: [call(on(1, 23, 58), on(2, 0, 3))], first_date: march_1 }
}

test "the first date is that of the earliest call, in any row" {
  file = read_calls(dated(["2027-03-03,9:00,9:05", "2027-01-01,9:00,9:00", "2027-03-01,8:00,8:05"]))
  calls = [call(on(3, 9), on(3, 9, 5)), call(on(1, 8), on(1, 8, 5))]
  expect file == CallFile { calls, first_date: march_1, unanswered: 1 }
}

test "any month reads back with the same dates" (drawn: List<(u32, u32)>, days_later: u16) {
  first_date = march_1.plus_days(days_later) else panic("it's within two centuries")
  calls = drawn.map(((mark, length)) => {
    start = Int(mark) * 7919 % (31 * day)
    call(start, start + Int(length) * 7919 % day + 1)
  }) + [call(0, day)]

  expect read_calls(write_calls(calls, first_date)) == CallFile { calls, first_date }
}

test "a mistake in a date is explained, with its row" {
  bad_date = "The date in row 3 isn't a real date such as 2027-03-01."
  bad_time = "in row 3 isn't a real date and time such as 2027-03-01 09:30:15, with no time zone."
  mistakes: List<(Text, Text)> = [
    ("2027-02-29,09:00,10:00", bad_date),
    ("01/03/2027,09:00,10:00", bad_date),
    ("2027-3-1,09:00,10:00", bad_date),
    (",2027-02-29 09:00,10:00", "The start {bad_time}"),
    (",01/03/2027 09:00,10:00", "The start {bad_time}"),
    (",2027-03-01T09:00:00Z,10:00", "The start {bad_time}"),
    (",2027-03-01 09:00,2027-03-01 10:00+01:00", "The end {bad_time}"),
    (",2027-03-01 09:00,2027-03-01 10:00 UTC", "The end {bad_time}"),
    ("2027-03-01,09:00-05,10:00", "The start in row 3 isn't a time such as 09:30:15."),
    ("2027-03-01,2027-03-02 09:00,10:00", "The start in row 3 disagrees with its date."),
    (",09:00,10:00", "The start in row 3 has no date, though the file has dates."),
    ("2027-03-01,24:00,24:05", "Row 3 starts after the day is over."),
    ("2027-03-01,10:05,10:00", "Row 3 ends before it starts."),
    (",2027-03-01 23:58,2027-03-01 00:03", "Row 3 ends before it starts."),
    (",2027-03-02 09:00,2027-03-01 10:00", "Row 3 ends before it starts."),
    (",2027-03-01 09:00,2027-03-03 09:00", "Row 3 ends later than the date after its start."),
    (",2027-03-01 09:00,2027-03-03 00:00", "Row 3 ends later than the date after its start."),
    ("9999-12-31,23:58,00:00", "Row 3 ends after the year 9999."),
  ]
  for (row, reason) in mistakes {
    expect reason_for(dated(["2027-03-01,9:00,9:05", row])) == reason
  }
}

test "the first undated start is named, even if the dates come after it" {
  expect reason_for(dated([",9:00,9:05", ",9:00,9:05", "2027-03-01,9:00,9:00"]))
    == "The start in row 2 has no date, though the file has dates."
}

test "a file whose date column is empty has no dates" {
  expect read_calls(dated([",9:00,9:05"])) == CallFile { calls: [call(at(9), at(9, 5))] }
}

test "starts may span 31 dates, and no more" {
  rows: List<Text> = ["2027-03-31,23:58,2027-04-01 23:59:59", "2027-03-01,9:00,9:05"]
  expect reason_for(dated(rows)) == "It was read."
  expect reason_for(dated(rows + ["2027-04-01,0:00,0:05"]))
    == "Its starts span more than 31 dates: one is on 2027-03-01, and one on 2027-04-01."
}

test "the limit on calls at once goes by their dates" {
  calls = List.filled(500, call(on(1, 23), on(2, 1))) + List.filled(500, call(on(2, 23), on(3, 1)))
  expect reason_for(write_calls(calls, march_1)) == "It was read."
  expect reason_for(write_calls(calls + [call(on(3, 0), on(3, 2))], march_1))
    == "It has more than 500 calls in progress at once."
}

table Heading  | text: Str      | hints_at_dates: Bool {
  call_date    | "Call date"    | true
  start_date   | "StartDate"    | true
  date_called  | "DATE_CALLED"  | true
  last_updated | "Last updated" | true
  day_alone    | "DAY"          | true
  weekday      | " Weekday "    | true
  agent        | "Agent"        | false
  data_center  | "Data center"  | false
  unnamed      | ""             | false
}

// Cells with the same number hold the same value, and those with 0 hold none.
table Held | text: Str      | value: Int {
  empty    | ""             | 0
  spaces   | " \u{a0}"      | 0
  first    | "2027-03-01"   | 1
  padded   | " 2027-03-01 " | 1
  second   | "2027-03-02"   | 2
  slashed  | "03/03/2027"   | 3
  named    | "Thu"          | 4
}

table DatedBy  | heading: Str | cells: Str        | gives_dates: Bool {
  no_column    | "start"      | "9:00"            | false
  empty_column | "Date,start" | ",9:00"           | false
  by_column    | "Date,start" | "2027-03-01,9:00" | true
  by_start     | "start"      | "2027-03-01 9:00" | true
}

data FurtherColumn { heading: Heading, cells: (Held, Held, Held) }

test "undated calls are refused just when a further column may hold several dates" (
  drawn: List<FurtherColumn>,
  dated_by: DatedBy,
  place: u8,
) {
  columns = Map.of(drawn, it => (it.heading, [it.cells.0, it.cells.1, it.cells.2]))

  // The last call has no length.
  own: List<Text> = ["office,department,type,{dated_by.heading},end"]
    + ["10:00", "9:30", "9:00"].map(end => "a,b,c,{dated_by.cells},{end}")
  var text = ""
  for row, own_cells in own {
    var cells =
      columns.map((heading, held) => Text(if row == 0 { heading.text } else { held[row - 1].text }))
    cells.insert(Int(place) % (cells.size + 1), own_cells)
    text.add("{cells.join(",")}\n")
  }

  for heading, held in columns {
    values = Set.of(held.map(it => it.value).filter(value => value != 0))
    if not dated_by.gives_dates and heading.hints_at_dates and values.size > 1 {
      expect reason_for(text)
        .starts_with("Its calls have no dates, but its “{heading.text.trim()}” column")
      return
    }
  }

  expect read_calls(text) == read_calls(own.join("\n"))
}

test "a month that's too crowded for one day is told of its dates, and not of the limit" {
  rows = List.filled_by(501, n => "a,b,c,9:00,10:00,{n % 28 + 1} March\n")
  expect reason_for("{header.trim()},Day\n{rows.join("")}").contains("“Day”")
}

test "a bad row is named before any fault of the whole file" {
  hinted = ["9:00,10:00,1 March", "9:00,10:00,2 March", "10:05,10:00,3 March"]
  expect reason_for(with_call_date(hinted)) == "Row 4 ends before it starts."
  spread = dated(["2027-03-01,9:00,10:00", "2027-04-01,9:00,10:00", "2027-03-02,10:05,10:00"])
  expect reason_for(spread) == "Row 4 ends before it starts."
}

test "an undated start is named before a fault in the row that shows the file to have dates" {
  expect reason_for(dated([",9:00,10:00", "2027-03-01,10:05,10:00"]))
    == "The start in row 2 has no date, though the file has dates."
}

test "a file with no calls is told so, and not of its further dates" {
  expect reason_for(with_call_date(["9:00,9:00,1 March", "9:00,9:00,2 March"]))
    == "It has no calls."
}

// Each row is a start, an end and a "Call date".
fn with_call_date(rows: [Str]) -> Text {
  "{header.trim()},Call date\n{rows.map(row => "Leeds,Sales,Inbound,{row}\n").join("")}"
}
