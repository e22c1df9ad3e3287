import test_tabs { BrowserTab, css }
import ./small_day { open_small_day }

with test_tabs

// The heights of a layer's top edge at 08:55, 09:00, 09:30, 10:00, 14:00, 14:30 and 15:00.
fn heights(tab: BrowserTab, selector: Str) -> List<Text> {
  path = tab.attribute(css(selector), "d") else panic("a layer has a path")
  bars = path.replace("h1", "").split('V').list().map(bar => Text(bar))
  [107, 108, 114, 120, 168, 174, 180].map(column => bars[column + 1])
}

test "the chart draws each office's calls, and marks what was found" {
  tab = open_small_day()
  expect heights(tab, ".layer.office-0").join(" ") == "0 2 3 0 0 1 0"
  expect heights(tab, ".layer.office-1").join(" ") == "0 2 3 1 3 4 0"
  expect tab.texts(css(".plot .peak")) == ["Peak 4"]
  expect tab.texts(css(".plot .level")) == ["9 lines to rent"]
}
