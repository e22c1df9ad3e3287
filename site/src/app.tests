import test_tabs { css, open_tab }

with test_tabs

test "each customer's chart has a layer for each of its offices" {
  tab = open_tab("/")
  expect tab.texts(css(".offices li")) == ["Boston", "Atlanta", "Chicago", "Denver", "Seattle"]
  expect tab.count(css(".layer")) == 5
  tab.type("Customer", "Elm Valley Clinics")
  expect tab.count(css(".layer")) == 7
}

test "a phone has room for the page, and keeps its filters behind a button" {
  tab = open_tab("/")
  tab.resize(360, 740)
  expect not tab.is_visible("Claims")
  tab.click("Filter the calls")
  expect tab.is_visible("Claims")
  expect not tab.overflows_horizontally(css("html"))
}

test "clicking about at random breaks nothing" {
  set_time_limit(120s)
  open_tab("/").run_random_steps(60)
}
