import test_tabs { css }
import ./small_day { open_small_day }

with test_tabs

test "the records are those of the selection, in the order that they start" {
  tab = open_small_day()
  tab.click("Inbound")
  tab.type("First hour", "10")
  tab.click("Records")
  expect tab.texts(css("dialog tbody tr > :nth-child(4)"))
    == ["10:00:00", "14:00:00", "14:00:00", "14:00:00", "14:30:00"]
  expect tab.texts(css("dialog tbody tr:first-child > *"))
    == ["York", "Sales", "Inbound", "10:00:00", "10:20:00", "1200"]
}

test "the selection can be downloaded" {
  tab = open_small_day()
  tab.click("Outbound")
  tab.click("Records")
  tab.click("Download 1 call")
  expect tab.downloads()[0].text().lines()[1..] == ["Leeds,Sales,Outbound,09:00:00,10:00:00"]
}
