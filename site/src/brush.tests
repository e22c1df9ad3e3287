import test_tabs { BrowserTab, css }
import ./views/page_helpers { figures, headline, point_at_time }
import ./views/small_day { open_small_day }

with test_tabs

fn start_drag(tab: BrowserTab, from: F64, to: F64) {
  point_at_time(tab, from)
  tab.pointer_down()
  point_at_time(tab, to)
}

fn drag_across(tab: BrowserTab, from: F64, to: F64) {
  start_drag(tab, from, to)
  tab.pointer_up()
}

fn shown_hours(tab: BrowserTab) -> Text { tab.texts(css(".period")).join("") }

test "brushing finds the busiest hour and the peak of just those hours" {
  tab = open_small_day()
  drag_across(tab, 8.5, 11.5)
  point_at_time(tab, 20.0)
  expect shown_hours(tab) == "08:00–12:00"
  expect figures(tab) == ["09:00–10:00", "2.50 erlangs", "3 calls", "at 09:30:00"]
  expect headline(tab) == "Rent 7 shared lines instead of 10"
  tab.click("Whole day")
  expect headline(tab) == "Rent 9 shared lines instead of 15"
}

test "calls that only touch the ends of the hours aren't counted" {
  tab = open_small_day()
  drag_across(tab, 13.5, 10.5)
  expect shown_hours(tab) == "10:00–14:00"
  expect tab.texts(css(".facet-office .count")) == ["0", "1"]
}

test "a drag may leave the chart, or come back to where it began" {
  tab = open_small_day()
  start_drag(tab, 20.5, 24.5)
  expect shown_hours(tab) == "20:00–24:00"
  point_at_time(tab, -0.5)
  expect shown_hours(tab) == "00:00–21:00"
  point_at_time(tab, 20.5)
  expect shown_hours(tab) == "20:00–21:00"
}

test "a click chooses an hour, and a second click lets it go" {
  tab = open_small_day()
  drag_across(tab, 9.5, 9.6)
  expect shown_hours(tab) == "09:00–10:00"
  drag_across(tab, 9.5, 9.6)
  expect shown_hours(tab) == "00:00–24:00"
}

test "Escape abandons a drag, and so does a touch that the browser takes over" {
  tab = open_small_day()
  drag_across(tab, 8.5, 11.5)
  start_drag(tab, 13.5, 15.5)
  tab.press("escape")
  point_at_time(tab, 17.5)
  tab.pointer_up()
  expect shown_hours(tab) == "08:00–12:00"

  tab.finger_down(css(".plot"), 5.0, 60.0)
  tab.finger_move(css(".plot"), 200.0, 60.0)
  expect shown_hours(tab).starts_with("00:00")
  tab.cancel_touch()
  expect shown_hours(tab) == "08:00–12:00"
}

test "the slider chooses hours from the keyboard, until the customer changes" {
  tab = open_small_day()
  tab.type("First hour", "9")
  tab.press_in("Last hour", "left")
  expect shown_hours(tab) == "09:00–23:00"
  tab.type("Customer", "Harbor Mutual")
  expect shown_hours(tab) == "00:00–24:00"
}

test "a second finger takes over the drag, and the first is then ignored" {
  tab = open_small_day()
  hour_width = tab.bounding_box(css(".plot")).width / 24.0
  tab.finger_down(css(".plot"), 2.5 * hour_width, 60.0)
  tab.finger_down(css(".plot"), 10.5 * hour_width, 60.0, finger: 2)
  tab.finger_move(css(".plot"), 12.5 * hour_width, 60.0, finger: 2)
  tab.finger_move(css(".plot"), 4.5 * hour_width, 60.0)
  expect shown_hours(tab) == "10:00–13:00"
}
