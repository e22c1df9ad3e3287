import test_tabs { css }
import ../helpers { at, call }
import ./page_helpers { open_calls, open_file }
import ./small_day { open_small_day }

with test_tabs

test "the records are those of the selection, in the order that they start" {
  tab = open_small_day()
  tab.click("Inbound")
  tab.type("First hour", "10")
  tab.click("Records")
  expect tab.texts(css("dialog tbody tr > :nth-child(4)"))
    == ["10:00:00", "14:00:00", "14:00:00", "14:00:00", "14:30:00"]
  expect tab.texts(css("dialog tbody tr:first-child > *"))
    == ["York", "Sales", "Inbound", "10:00:00", "10:20:00", "1200"]
}

test "the seconds sort as numbers" {
  tab = open_calls([call(at(9), at(9) + 100), call(at(10), at(10) + 9), call(at(11), at(11) + 20)])
  tab.click("Records")
  tab.click(css("dialog th button", text: "Seconds"))
  expect tab.texts(css("dialog tbody tr > :last-child")) == ["9", "20", "100"]
}

test "the selection can be downloaded" {
  tab = open_small_day()
  tab.click("Outbound")
  tab.click("Records")
  tab.click("Download 1 call")
  expect tab.downloads()[0].text().lines()[1..] == ["Leeds,Sales,Outbound,09:00:00,10:00:00"]
}

test "a download has the byte-order mark that Excel needs to show accents, and opens again" {
  tab = open_small_day()
  open_file(tab, "office,department,type,start,end\nZürich,a,b,9:00,9:05")
  tab.click("Records")
  tab.click("Download 1 call")
  expect tab.downloads()[0].body.starts_with("\u{feff}office,")
  tab.click("Close")
  open_file(tab, tab.downloads()[0].body, name: "again.csv")
  expect tab.texts(css(".scope span, .offices li")) == ["again.csv · All calls, all day", "Zürich"]
}
