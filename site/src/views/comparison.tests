import test_tabs { BrowserTab, css }
import ./small_day { heights, open_small_day, positions }

with test_tabs

fn column(tab: BrowserTab, number: Int) -> List<Text> {
  tab.texts(css("tbody tr > :nth-child({number})"))
}

test "each office has its own busiest hour, and the pool's peak isn't the sum of theirs" {
  tab = open_small_day()
  expect column(tab, 1) == ["Leeds", "York", "Separate total", "One shared pool"]
  expect column(tab, 3) == ["09:00–10:00", "14:00–15:00", "", "14:00–15:00"]
  expect column(tab, 4) == ["2.50", "3.00", "", "3.25"]
  expect column(tab, 5) == ["3", "3", "", "4"]
  expect column(tab, 6) == ["7", "8", "15", "9"]
}

test "each row draws its own day" {
  tab = open_small_day()
  drawn = [1, 2, 4].map(row => heights(tab, "tr:nth-child({row}) .sparkline path").join(" "))
  expect drawn == ["0 2 3 0 0 1 0", "0 0 0 1 3 3 0", "0 2 3 1 3 4 0"]
  expect positions(tab, ".sparkline span", ".sparkline", 24.0) == ["9.5", "14.5", "14.5"]
}

test "an office with no selected calls needs no lines" {
  tab = open_small_day()
  tab.click("Outbound")
  expect column(tab, 3) == ["09:00–10:00", "None", "", "09:00–10:00"]
  expect column(tab, 6) == ["5", "0", "5", "5"]
}

// If both offices were busiest at once, their 5.5 erlangs would take 12 lines at 1%, and 8 at 10%.
test "the saving is split by its cause, and priced" {
  tab = open_small_day()
  expect tab.texts(css(".saving dt + dd")) == ["3 lines", "3 lines", "$1,800.00"]
  tab.click("10%")
  tab.type("Monthly price of a line", "9.99")
  expect tab.texts(css(".saving dt + dd")) == ["2 lines", "3 lines", "$599.40"]
  for mistake in ["", "-4", "lots"] {
    tab.type("Monthly price of a line", mistake)
    expect tab.is_visible("Enter a price")
  }
}

test "on a phone, each figure is still under its own heading" {
  tab = open_small_day()
  tab.resize(390, 800)
  expect tab.texts(css("thead th")) == ["Office", "Busiest hour", "Peak", "Lines"]
  expect tab.texts(css("tbody tr:first-child > *")) == ["Leeds", "09:00–10:00", "3", "7"]
}
