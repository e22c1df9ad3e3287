// Dated records, in each part of the page.
import test_tabs { becomes_true, css }
import ../calls { Call }
import ../helpers { call, on }
import ./small_day { drop_file, open_march, open_text }

with test_tabs

test "a week isn't stacked into one day, however its file is written" {
  (has_column, is_reversed) = (each(true, false), each(true, false))
  var rows = List.filled_by(5, n => {
    date = "2027-03-0{n + 1}"
    if has_column { "Leeds,a,b,09:00,10:00,{date}" } else { "Leeds,a,b,{date} 09:00,{date}T10:00" }
  })

  if is_reversed { rows.reverse() }
  header = "office,department,type,start,end{if has_column { ",date" } else { "" }}"
  tab = open_text("{header}\n{rows.join("\n")}")
  answers = tab.texts(css(".verdict :is(h2, dd)"))
  expect answers == [
    "Rent 5 lines",
    "09:00–10:00 on Mon 1 Mar",
    "1.00 erlangs",
    "1 call",
    "at 09:00:00 on Mon 1 Mar",
  ]

  tab.click("Records")
  tab.click("Download 5 calls")
  expect tab.downloads()[0].text().lines()[5] == "Leeds,a,b,2027-03-05 09:00:00,2027-03-05 10:00:00"
  tab.click("Close")
  tab.click("Open your own")
  drop_file(tab, "again.csv", tab.downloads()[0].body)
  expect tab.has_text(css(".scope"), "again.csv")
  expect tab.texts(css(".verdict :is(h2, dd)")) == answers
}

fn two_night_desks() -> List<Call> {
  List.filled(10, call(on(1, 23, 30), on(2, 0, 30)))
    + List.filled(10, call(on(2, 0), on(2, 1), office: "York"))
}

test "a call past midnight overlaps the next date's calls" {
  tab = open_march(two_night_desks())
  across = "23:30 on Mon 1 Mar to 00:30 on Tue 2 Mar"
  expect tab.texts(css(".period")) == ["00:00–24:00"]
  expect tab.texts(css(".verdict h2")) == ["Rent 24 shared lines instead of 36"]
  expect tab.texts(css(".verdict dd"))
    == [across, "15.00 erlangs", "20 calls", "at 00:00:00 on Tue 2 Mar"]
  expect tab.texts(css("tbody tr > :nth-child(3)"))[..2] == [across, "00:00–01:00 on Tue 2 Mar"]

  tab.click("Copy advice")
  advice = tab.copied() else panic("the advice was copied")
  expect advice.ends_with("15.00 erlangs in {across}, with a peak of 20 at 00:00:00 on Tue 2 Mar")
}

test "the replay names its dates, and crosses midnight only where both sides are chosen" {
  tab = open_march(two_night_desks())
  tab.click("Around the peak")
  expect tab.texts(css(".switchboard .dates")) == ["23:30 on Mon 1 Mar to 00:30 on Tue 2 Mar"]
  tab.type("Last hour", "22")
  expect tab.texts(css(".switchboard .dates")) == ["00:00–01:00 on Tue 2 Mar"]
  expect tab.texts(css(".times span"))[..2] == ["00:00", "00:15"]

  // The calls from Leeds aren't counted, but they still hold ten lines.
  tab.click("Try 17 lines")
  expect tab.texts(css(".caption p")) == [
    "On 17 lines, 3 of 10 calls that began in 00:00–23:00 on a chosen day "
      + "would have heard a busy signal.",
  ]
}

// Neither the times of day nor the dates' names are in the order of time.
fn three_dates() -> List<Call> {
  [
    call(on(10, 7), on(10, 7, 5)), call(on(1, 23, 30), on(2, 0, 30)),
    call(on(2, 0, 10), on(2, 0, 20)),
  ]
}

test "a table of calls has their dates, and sorts by them" {
  tab = open_march(three_dates())
  tab.click(each("Records", "List these calls"))
  tab.click(css("dialog th button", text: "Start"))
  expect tab.texts(css("dialog tbody tr > :is(:nth-child(4), :nth-child(5))"))[..4] == [
    "23:30:00 on Mon 1 Mar",
    "00:30:00 on Tue 2 Mar",
    "00:10:00 on Tue 2 Mar",
    "00:20:00 on Tue 2 Mar",
  ]
}

test "Records finds a date as it's shown, or as a file has it" {
  tab = open_march(three_dates())
  tab.click("Records")
  tab.type(css("dialog input"), each("Mon 1 Mar", "2027-03-01"))
  expect becomes_true(
    1s,
    () => tab.texts(css("dialog tbody tr > :nth-child(4)")) == ["23:30:00 on Mon 1 Mar"],
  )
}
