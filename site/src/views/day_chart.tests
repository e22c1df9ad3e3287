import test_tabs { BrowserTab, css }
import ./page_helpers { heights, point_at_time, positions }
import ./small_day { open_small_day }

with test_tabs

test "the chart draws each office's calls, and marks what was found" {
  tab = open_small_day()
  expect heights(tab, ".layer.office-0").join(" ") == "0 2 3 0 0 1 0"
  expect heights(tab, ".layer.office-1").join(" ") == "0 2 3 1 3 4 0"
  expect tab.texts(css(".plot .peak")) == ["Peak 4"]
  expect tab.texts(css(".plot .level")) == ["9 lines to rent"]
}

test "the marks follow the hours, the target and the filter" {
  tab = open_small_day()
  tab.type("Last hour", "11")
  expect tab.texts(css(".plot :is(.level, .peak)")) == ["7 lines to rent", "Peak 3"]
  tab.click("10%")
  expect tab.texts(css(".plot :is(.level, .peak)")) == ["5 lines to rent", "Peak 3"]
  tab.click("Outbound")
  expect tab.texts(css(".plot :is(.level, .peak)")) == ["3 lines to rent", "Peak 1"]
}

// The times at an element's left and right edges, to a tenth of an hour.
fn times_covered(tab: BrowserTab, selector: Str) -> Text {
  (plot, box) = (tab.bounding_box(css(".plot")), tab.bounding_box(css(selector)))
  [box.x, box.x + box.width].map(x => ((x - plot.x) / plot.width * 24.0).to_fixed(1)).join(" to ")
}

test "the marks are drawn at their times and heights" {
  tab = open_small_day()
  tab.type("First hour", "6")
  tab.type("Last hour", "17")
  expect times_covered(tab, ".shade.before") == "0.0 to 6.0"
  expect times_covered(tab, ".shade.after") == "18.0 to 24.0"
  expect times_covered(tab, ".plot .busy-hour") == "14.0 to 15.0"
  expect positions(tab, ".plot .peak", ".plot", 24.0) == ["14.5"]

  // The stack is four calls high at its peak, and nine lines are recommended.
  (stack, dot) = (tab.bounding_box(css(".layer.office-1")), tab.bounding_box(css(".plot .peak")))
  expect (dot.y + dot.height / 2.0 - stack.y).abs() < 1.0
  level = tab.bounding_box(css(".level"))
  expect ((stack.y + stack.height - level.y) / stack.height * 4.0).round() == 9.0
}

test "pointing at the chart reads out each office's calls at one second" {
  tab = open_small_day()
  point_at_time(tab, 14.625)
  expect tab.texts(css(".readout li")) == ["4 calls at 14:35:00", "1 in Leeds", "3 in York"]
  tab.hover(css("h1"))
  expect tab.count(css(".readout")) == 0
}

test "the readout follows the offices while the pointer rests" {
  tab = open_small_day()
  point_at_time(tab, 14.625)
  tab.press_in("York", "enter")
  expect tab.texts(css(".readout li")) == ["3 calls at 14:35:00", "3 in York"]
  tab.press_in("York", "enter")
  expect tab.texts(css(".readout li")) == ["4 calls at 14:35:00", "1 in Leeds", "3 in York"]
}

test "Tab reaches the chart's readout, which starts at the peak" {
  tab = open_small_day()
  tab.press_in("Growth in", "tab")
  expect tab.texts(css(".readout li")) == ["4 calls at 14:30:00", "1 in Leeds", "3 in York"]
  tab.press("tab")
  expect tab.count(css(".readout")) == 0
}

fn readout_under_pointer(tab: BrowserTab, column: Int) -> List<Text> {
  point_at_time(tab, (F64(column) + 0.5) / 12.0)
  tab.texts(css(".readout li"))
}

test "the keys read out all that the pointer does" {
  set_time_limit(120s)
  tab = open_small_day()

  // These go back from the peak to before the first call, and then to each end of the day.
  moves: List<(Text, Int)> =
    List.filled_by(67, n => (Text("left"), 173 - n)) + [("home", 0), ("end", 287)]
  pointed = moves.map(((_, column)) => readout_under_pointer(tab, column))

  // The pointer is left resting on the chart, where it mustn't hold the readout.
  tab.press_in("Growth in", "tab")
  for index, readout in pointed {
    tab.press(moves[index].0)
    expect not readout.is_empty() and tab.texts(css(".readout li")) == readout
  }
}
