import test_tabs { css, open_tab }
import ./page_helpers { headline, open_file }
import ./small_day { open_small_day }

with test_tabs

test "an opened file takes the place of the sample, and can be returned to" {
  tab = open_small_day()
  expect tab.is_visible("Opened 8 calls.") and tab.count(css("dialog")) == 0
  expect tab.texts(css(".offices li")) == ["Leeds", "York"]
  tab.type("Customer", "Meridian Travel")
  expect tab.count(css(".offices li")) == 5
  tab.type("Customer", "small.csv")
  expect tab.texts(css(".offices li")) == ["Leeds", "York"]
}

test "a bad file changes nothing, and can be mended and tried again" {
  tab = open_small_day()
  open_file(tab, [0xff, 0xd8], name: "photo.png")
  expect tab.is_visible("photo.png wasn't opened. It isn't UTF-8 text.")

  start = "office,department,type,start,end\nHull,a,b,8:00,8:00\nHull,a,b,9:00,"
  open_file(tab, "{start}8:00", name: "hull.csv")
  expect tab.is_visible("hull.csv wasn't opened. Row 3 ends before it starts.")
  expect tab.texts(css(".offices li")) == ["Leeds", "York"]

  open_file(tab, "{start}9:30", name: "hull.csv")
  expect tab.is_visible("Opened 1 call, and left out 1 with no length.")
  expect tab.texts(css(".offices li")) == ["Hull"]
}

test "the example that's offered can be opened" {
  tab = open_small_day()
  tab.click("Open your own")
  tab.click("Download an example")
  open_file(tab, tab.downloads()[0].body)
  expect tab.is_visible("Opened 1,830 calls.")
}

test "one office that's spelled three ways has nobody to share with" {
  tab = open_small_day()
  rows = ["Leeds", "LEEDS", "Leeds\u{a0}"].map(name => "{name},a,b,9:00,10:00\n")
  open_file(tab, "office,department,type,start,end\n{rows.join("")}")
  expect headline(tab) == "Rent 8 lines"
  expect tab.texts(css(".offices li")) == ["Leeds"]
}

test "talk after midnight makes the day longer, until the customer changes" {
  tab = open_small_day()
  rows = ["23:59:59", "00:00", "24:00", "00:00:01", "24:30"].map(end => "a,b,c,23:30,{end}\n")
  open_file(tab, "office,department,type,start,end\n{rows.join("")}")
  expect tab.texts(css(".customer small")) == ["Your file stays in this tab, until it's reloaded."]
  expect tab.texts(css(".period")) == ["00:00 to 01:00 next day"]
  tab.type("Customer", "Harbor Mutual")
  expect tab.texts(css(".period")) == ["00:00–24:00"]
}

// Ten calls from 09:00 to 10:00 for each of these ends of a row.
fn ten_calls_each(headings: Str, cells: [Text]) -> Text {
  rows = cells.map(cell => "Leeds,Sales,Inbound,09:00,10:00,{cell}\n".repeat(10))
  "office,department,type,start,end,{headings}\n{rows.join("")}"
}

test "a week whose dates are under another heading is refused, and not stacked into one day" {
  (heading, date) = each(
    ("Call date", "2027-03-0N"),
    ("call_date", "2027-03-0N"),
    ("StartDate", "2027-03-0N"),
    ("DAY", "2027-03-0N"),
    ("Call date", "0N/03/2027"),
  )
  tab = open_small_day()
  week = ten_calls_each(heading, List.filled_by(5, n => date.replace("N", "{n + 1}")))
  open_file(tab, week, name: "week.csv")
  expect tab.texts(css("dialog .alert")) == [
    "week.csv wasn't opened. Its calls have no dates, but its “{heading}” column has more than one "
      + "value. Head that column “date” if it holds the calls' dates, or else remove it.",
  ]
  expect tab.texts(css(".scope span")) == ["small.csv · All calls, all day"]
  expect headline(tab) == "Rent 9 shared lines instead of 15"
}

test "a further column stops no file whose calls are dated, or could all be on one day" {
  ten = "Leeds,Sales,Inbound,09:00,10:00"
  header = "office,department,type,start,end"
  updated = List.filled_by(50, n => "{ten},2027-03-0{n / 10 + 1},2027-03-08 12:{n.zero_pad(2)}")
  file = each(
    ten_calls_each("date", List.filled_by(5, n => "2027-03-0{n + 1}")),
    ten_calls_each("Call date", ["2027-03-01"]),
    "{header},date,Last updated\n{updated.join("\n")}",
    "{header},Agent\n{List.filled_by(10, n => "{ten},Agent {n}").join("\n")}",
  )
  tab = open_tab("/")
  open_file(tab, file)
  expect headline(tab) == "Rent 18 lines"
}

fn ten_calls_at_each(first: Str, second: Str) -> Text {
  rows = [first, second].map(office => "{office},Sales,Inbound,09:00,10:00\n".repeat(10))
  "office,department,type,start,end\n{rows.join("")}"
}

test "an office that's respelled promises no saving, though another office does" {
  set_time_limit(120s)
  tab = open_tab("/")
  open_file(tab, ten_calls_at_each("Leeds", "Leeds North"))
  expect headline(tab) == "Rent 30 shared lines instead of 36"
  for (first, second) in [
    ("İzmir", "İZMİR"),
    ("Aydın", "AYDIN"),
    ("Orléans", "ORLEANS"),
    ("Βόλος", "ΒΟΛΟΣ"),
    ("St John's", "St John’s"),
  ] {
    open_file(tab, ten_calls_at_each(first, second))
    expect headline(tab) == "Rent 30 lines"
    expect tab.texts(css(".offices li")) == [first]
  }
}

test "empty rows of any length don't stop a good file, and count when a bad row is named" {
  separator = each(",", ";")
  rows = ",,,,\noffice,department,type,start,end\nLeeds,Sales,Inbound,09:00,10:00\n,,,\n, ,,,,\n"
  tab = open_tab("/")
  open_file(tab, rows.replace(",", separator))
  expect headline(tab) == "Rent 5 lines"

  for (sixth, reason) in [
    ("Leeds,Sales,Inbound,soon,10:00", "The start in row 6 isn't a time such as 09:30:15."),
    (
      "Leeds,Sales",
      "Line 6 isn't valid CSV: a row has a different number of cells than the header.",
    ),
  ] {
    open_file(tab, "{rows}{sixth}".replace(",", separator), name: "six.csv")
    expect tab.texts(css("dialog .alert")) == ["six.csv wasn't opened. {reason}"]
  }
}

test "a refusal that quotes a long heading fits a phone" {
  tab = open_tab("/")
  open_file(tab, ten_calls_each("call_date_in_the_local_time_of_the_exchange", ["1", "2"]))
  tab.resize(320, 800)
  expect tab.has_text(css("dialog .alert"), "of_the_exchange")
  expect not tab.overflows_horizontally(css("dialog .alert"))
}
