import test_tabs { css }
import ./page_helpers { figures }
import ./small_day { open_small_day }

with test_tabs

test "the recommendation comes with its reasons" {
  tab = open_small_day()
  expect page_helpers.headline(tab) == "Rent 9 shared lines instead of 15"
  expect tab.has_text(
    css(".verdict p"),
    "a 0.44% chance of a busy signal. One line fewer makes that 1.21%",
  )
  expect figures(tab) == ["14:00–15:00", "3.25 erlangs", "4 calls", "at 14:30:00"]
  expect tab.texts(css(".line-bars b")) == ["15 lines", "9 lines, 6 saved"]
  marks = ["office-0", "office-1", "shared", "saved"].map(name => tab.count(css(".marks .{name}")))
  expect marks == [7, 8, 9, 6]
}

test "a stricter target takes more lines" {
  tab = open_small_day()
  tab.click("0.1%")
  expect page_helpers.headline(tab) == "Rent 11 shared lines instead of 19"
  tab.click("10%")
  expect page_helpers.headline(tab) == "Rent 6 shared lines instead of 11"
  expect tab.texts(css(".target [aria-pressed=true]")) == ["10%"]
}

test "the recommendation says which calls it's for" {
  tab = open_small_day()
  for name in ["Sales", "Leeds", "York"] { tab.click(name) }
  tab.type("First hour", "9")
  expect tab.texts(css(".scope span")) == ["small.csv · Only Leeds, York · Sales · 09:00–24:00"]
  tab.click("Show all")
  expect tab.texts(css(".scope span")) == ["small.csv · All calls, all day"]
}

test "the advice can be copied for the customer" {
  tab = open_small_day()
  tab.click("Copy advice")
  expect tab.copied() == """
    small.csv · All calls, all day
    Rent 9 shared lines instead of 15.
    In the busiest hour, Erlang B gives a 0.44% chance of a busy signal. One line fewer makes that 1.21%, which misses the 1% target.

    Leeds alone: 7 lines for 2.50 erlangs in 09:00–10:00, with a peak of 3 at 09:30:00
    York alone: 8 lines for 3.00 erlangs in 14:00–15:00, with a peak of 3 at 14:00:00
    One shared pool: 9 lines for 3.25 erlangs in 14:00–15:00, with a peak of 4 at 14:30:00
    """
}
