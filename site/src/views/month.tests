// Dated records, in each part of the page.
import test_tabs { becomes_true, css, open_tab }
import ../calls { Call }
import ../helpers { call, freak_tuesday, march_1, on, two_night_desks }
import ./page_helpers {
  copy_advice, figures, headline, heights, open_calls, open_file, point_at_time, positions,
}

with test_tabs

test "a week isn't stacked into one day, however its file is written" {
  (has_column, is_reversed) = (each(true, false), each(true, false))
  var rows = List.filled_by(5, n => {
    date = "2027-03-0{n + 1}"
    if has_column { "Leeds,a,b,09:00,10:00,{date}" } else { "Leeds,a,b,{date} 09:00,{date}T10:00" }
  })

  if is_reversed { rows.reverse() }
  header = "office,department,type,start,end{if has_column { ",date" } else { "" }}"
  tab = open_tab("/")
  open_file(tab, "{header}\n{rows.join("\n")}")
  answers = tab.texts(css(".verdict :is(h2, dd)"))
  expect answers == [
    "Rent 5 lines",
    "09:00–10:00 on Mon 1 Mar",
    "1.00 erlangs",
    "1 call",
    "at 09:00:00 on Mon 1 Mar",
  ]

  tab.click("Records")
  tab.click("Download 5 calls")
  expect tab.downloads()[0].text().lines()[5] == "Leeds,a,b,2027-03-05 09:00:00,2027-03-05 10:00:00"
  tab.click("Close")
  open_file(tab, tab.downloads()[0].body, name: "again.csv")
  expect tab.has_text(css(".scope"), "again.csv")
  expect tab.texts(css(".verdict :is(h2, dd)")) == answers
}

test "a call past midnight overlaps the next date's calls" {
  tab = open_calls(two_night_desks(), march_1)
  across = "23:30 on Mon 1 Mar to 00:30 on Tue 2 Mar"
  expect tab.texts(css(".period")) == ["00:00–24:00"]
  expect headline(tab) == "Rent 24 shared lines instead of 36"
  expect figures(tab) == [across, "15.00 erlangs", "20 calls", "at 00:00:00 on Tue 2 Mar"]
  expect tab.texts(css("tbody tr > :nth-child(3)"))[..2] == [across, "00:00–01:00 on Tue 2 Mar"]

  advice = copy_advice(tab)
  expect advice.ends_with("15.00 erlangs in {across}, with a peak of 20 at 00:00:00 on Tue 2 Mar")
}

test "a call that crosses into a chosen day counts for the part that's inside" {
  tab = open_calls(two_night_desks(), march_1)
  expect tab.texts(css(".day b")) == ["11", "24"]
  tab.click("Mon 1 Mar")
  expect headline(tab) == "Rent 24 shared lines instead of 29"
  expect figures(tab)[2] == "20 calls"
  expect tab.texts(css(".facet-office .count")) == ["10", "10"]
  expect tab.texts(css(".caption b")) == ["0 of 10 calls"]
  tab.click("Records")
  expect tab.is_visible("Download 20 calls")
  tab.click("Close")

  // The replay runs through the day that's left out, so the calls from Leeds hold ten lines.
  tab.click("Try 17 lines")
  expect tab.texts(css(".caption b")) == ["3 of 10 calls"]

  tab.click("Only Mon 1 Mar")
  expect tab.texts(css(".facet-office .count")) == ["10", "0"]
  tab.click("Records")
  expect tab.is_visible("Download 10 calls")
}

test "the replay names its dates, and crosses midnight only where both sides are chosen" {
  tab = open_calls(two_night_desks(), march_1)
  tab.click("Around the peak")
  expect tab.texts(css(".switchboard .dates")) == ["23:30 on Mon 1 Mar to 00:30 on Tue 2 Mar"]
  tab.type("Last hour", "22")
  expect tab.texts(css(".switchboard .dates")) == ["00:00–01:00 on Tue 2 Mar"]
  expect tab.texts(css(".times span"))[..2] == ["00:00", "00:15"]

  // The calls from Leeds aren't counted, but they still hold ten lines.
  tab.click("Try 17 lines")
  expect tab.texts(css(".caption p")) == [
    "On 17 lines, 3 of 10 calls that began in 00:00–23:00 on a chosen day "
      + "would have heard a busy signal.",
  ]
}

// Neither the times of day nor the dates' names are in the order of time.
fn three_dates() -> List<Call> {
  [
    call(on(10, 7), on(10, 7, 5)), call(on(1, 23, 30), on(2, 0, 30)),
    call(on(2, 0, 10), on(2, 0, 20)),
  ]
}

test "a table of calls has their dates, and sorts by them" {
  tab = open_calls(three_dates(), march_1)
  tab.click(each("Records", "List these calls"))
  tab.click(css("dialog th button", text: "Start"))
  expect tab.texts(css("dialog tbody tr > :is(:nth-child(4), :nth-child(5))"))[..4] == [
    "23:30:00 on Mon 1 Mar",
    "00:30:00 on Tue 2 Mar",
    "00:10:00 on Tue 2 Mar",
    "00:20:00 on Tue 2 Mar",
  ]
}

test "Records finds a date as it's shown, or as a file has it" {
  tab = open_calls(three_dates(), march_1)
  tab.click("Records")
  tab.type(css("dialog input"), each("Mon 1 Mar", "2027-03-01"))
  expect becomes_true(
    1s,
    () => tab.texts(css("dialog tbody tr > :nth-child(4)")) == ["23:30:00 on Mon 1 Mar"],
  )
}

test "the chart opens on the busiest hour's date, and looking at another changes no advice" {
  tab = open_calls(freak_tuesday(), march_1)
  expect tab.value("Date to show") == "1"
  expect heights(tab, ".layer").join(" ") == "0 20 20 0 0 0 0"
  expect tab.texts(css(".plot :is(.busy-hour, .level, .peak)"))
    == ["Busiest hour", "30 lines to rent", "Peak 20"]
  advice = copy_advice(tab)

  tab.click("Next date")
  expect heights(tab, ".layer").join(" ") == "0 0 0 0 5 5 0"
  expect tab.texts(css(".plot :is(.busy-hour, .level, .peak)")) == ["30 lines to rent"]
  tab.focus("Time to read on the chart")
  expect tab.texts(css(".readout li")) == ["5 calls at 14:00:00 on Wed 3 Mar", "5 in Leeds"]
  tab.type("Date to show", "Mon 1 Mar")
  expect heights(tab, ".layer").join(" ") == "0 10 10 0 0 0 0"
  expect copy_advice(tab) == advice

  tab.click("Previous date")
  expect tab.value("Date to show") == "2"
  tab.click("Busiest date")
  expect tab.value("Date to show") == "1"
}

test "each date marks its own part of a busiest hour that crosses midnight" {
  tab = open_calls(two_night_desks(), march_1)
  expect positions(tab, ".plot :is(.busy-hour, .peak)", ".plot", 96.0) == ["95.0"]
  tab.click("Next date")
  expect positions(tab, ".plot :is(.busy-hour, .peak)", ".plot", 96.0) == ["1.0", "0.0"]
}

test "the chart keeps its date until a drag ends" {
  tab = open_calls(freak_tuesday(), march_1)
  point_at_time(tab, 13.5)
  tab.pointer_down()
  point_at_time(tab, 15.5)
  expect headline(tab) == "Rent 11 lines" and tab.value("Date to show") == "1"
  tab.pointer_up()
  expect tab.value("Date to show") == "2"
}

test "each row of the table draws the day of its own busiest hour" {
  tab = open_calls(freak_tuesday() + [call(on(3, 14), on(3, 15), office: "York")], march_1)
  drawn = [1, 2].map(row => heights(tab, "tr:nth-child({row}) .sparkline path").join(" "))
  expect drawn == ["0 20 20 0 0 0 0", "0 0 0 0 1 1 0"]
  expect positions(tab, ".sparkline span", ".sparkline", 24.0) == ["9.5", "14.5", "9.5"]
}

test "the peak's date stays on one line" {
  tab = open_tab("/")
  open_file(tab, "office,department,type,date,start,end\na,b,c,2027-12-31,9:00,10:00")
  expect tab.texts(css(".peak-date")) == ["on Fri 31 Dec"]
  for width in [320, 390, 800, 1280] {
    tab.resize(width, 800)
    one_line = tab.bounding_boxes(css(".verdict dt"))[0].height
    expect tab.bounding_box(css(".peak-date")).height <= one_line
    expect not tab.overflows_horizontally(css(".verdict .figures"))
  }
}
