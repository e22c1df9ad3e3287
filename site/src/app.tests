import test_tabs { css, open_tab }

with test_tabs

test "each customer's chart has a layer for each of its offices" {
  tab = open_tab("/")
  expect tab.texts(css(".offices li")) == ["Boston", "Atlanta", "Chicago", "Denver", "Seattle"]
  expect tab.count(css(".layer")) == 5
  tab.type("Customer", "Elm Valley Clinics")
  expect tab.count(css(".layer")) == 7
}
