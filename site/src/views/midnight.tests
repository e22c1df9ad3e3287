// A day that runs on past 24:00, in each part of the page.
import test_tabs { becomes_true, css }
import ../calls { Call }
import ../helpers { at, call }
import ./small_day { open_calls }

with test_tabs

fn night_desk() -> List<Call> { List.filled(10, call(at(23, 30), at(24, 30))) }

test "ten calls across midnight need as many lines as at noon" {
  tab = open_calls(night_desk())
  expect tab.texts(css(".verdict h2")) == ["Rent 18 lines"]
  expect tab.texts(css(".period")) == ["00:00 to 01:00 next day"]
  expect tab.texts(css(".verdict dd"))
    == ["23:30 to 00:30 next day", "10.00 erlangs", "10 calls", "at 23:30:00"]

  tab.type("First hour", "24")
  expect tab.texts(css(".verdict h2")) == ["Rent 11 lines"]
  expect tab.texts(css(".verdict dd"))
    == ["24:00 to 01:00 next day", "5.00 erlangs", "10 calls", "at 24:00:00"]
  expect tab.texts(css(".caption p")) == ["No call began in 24:00 to 01:00 next day."]
}

test "the day doesn't wrap around to its own morning, and no filter shortens it" {
  tab = open_calls(night_desk() + List.filled(10, call(0, at(1), office: "York")))
  expect tab.texts(css(".verdict h2")) == ["Rent 18 shared lines instead of 36"]
  expect tab.texts(css(".verdict dd"))
    == ["00:00–01:00", "10.00 erlangs", "10 calls", "at 00:00:00"]
  tab.click("York")
  expect tab.texts(css(".period")) == ["00:00 to 01:00 next day"]
}

test "a table shows an end on the next day as such, and sorts it last" {
  tab = open_calls([call(at(23, 30), at(24, 30)), call(at(23, 40), at(23, 50))])
  tab.click(each("Records", "List these calls"))
  tab.click(css("dialog th button", text: "End"))
  expect tab.texts(css("dialog tbody tr > :nth-child(5)")) == ["23:50:00", "00:30:00 next day"]
}

test "Records finds an end as it's shown, and downloads it as a file has it" {
  tab = open_calls([call(at(23, 30), at(24, 30)), call(at(23, 40), at(23, 50))])
  tab.click("Records")
  tab.type(css("dialog input"), "00:30:00 next day")
  expect becomes_true(1s, () => tab.texts(css("dialog tbody tr > :nth-child(4)")) == ["23:30:00"])
  tab.click("Download 2 calls")
  expect tab.downloads()[0].text().lines()[1] == "Leeds,Sales,Inbound,23:30:00,24:30:00"
}
