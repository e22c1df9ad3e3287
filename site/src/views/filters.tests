import test_tabs { BrowserTab, css }
import ./page_helpers { figures, headline }
import ./small_day { open_small_day }

with test_tabs

// The counts for Leeds, York, Sales, Support, Inbound and Outbound.
fn counts(tab: BrowserTab) -> Text { tab.texts(css(".choice .count")).join(" ") }

test "clicking an office sizes it alone, and clicking it again lets it go" {
  tab = open_small_day()
  expect counts(tab) == "4 4 3 5 7 1"
  tab.click("Leeds")
  expect headline(tab) == "Rent 7 lines"
  expect figures(tab) == ["09:00–10:00", "2.50 erlangs", "3 calls", "at 09:30:00"]
  expect counts(tab) == "4 4 2 2 3 1"
  tab.click("Leeds")
  expect headline(tab) == "Rent 9 shared lines instead of 15"
}

test "a department's peak is recounted, with no overlap where one call ends as another starts" {
  tab = open_small_day()
  tab.click("Sales")
  expect figures(tab) == ["09:00–10:00", "2.00 erlangs", "2 calls", "at 09:00:00"]
  expect headline(tab) == "Rent 7 shared lines instead of 10"
}

test "an office keeps its color when it's the only one left" {
  tab = open_small_day()
  tab.click("York")
  expect tab.count(css(".layer")) == 1 and tab.count(css(".layer.office-1")) == 1
}

test "a selection with no calls says so, and one facet can be cleared alone" {
  tab = open_small_day()
  tab.click("York")
  tab.click("Outbound")
  expect headline(tab) == "No calls, so no lines"
  expect tab.count(css(".plot .peak")) == 0
  tab.click("All offices")
  expect tab.texts(css(".choice[aria-pressed=true] .name")) == ["Outbound"]
  expect headline(tab) == "Rent 5 lines"
}

test "another customer starts with nothing picked" {
  tab = open_small_day()
  tab.click("York")
  tab.type("Customer", "Harbor Mutual")
  expect tab.count(css(".layer")) == 5
}

test "a bar's length follows its count" {
  tab = open_small_day()
  bars = tab.bounding_boxes(css(".facet-kind .bar"))
  expect (bars[0].width / bars[1].width).to_fixed(1) == "7.0"
}
