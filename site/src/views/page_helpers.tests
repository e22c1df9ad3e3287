// What the page tests share: ways to open a file, and to read the page back.
import test_tabs { BrowserTab, css, open_tab }
import time { Date }
import ../call_file { write_calls }
import ../calls { Call }

// Drops a file on "Open your own". That dialog is still open if the last file was refused.
pub fn open_file(tab: BrowserTab, contents: [u8], name: Str = "calls.csv") {
  if tab.count(css(".drop-zone")) == 0 { tab.click("Open your own") }
  tab.add_file(name, "text/csv", contents)
  tab.drop_files(css(".drop-zone"), [name])
}

// A new tab that shows these calls.
pub fn open_calls(calls: [Call], first_date: Date? = none) -> BrowserTab {
  tab = open_tab("/")
  open_file(tab, write_calls(calls, first_date))
  tab
}

pub fn headline(tab: BrowserTab) -> Text {
  [only] = tab.texts(css(".verdict h2")) else panic("the page has one headline")
  only
}

// The pool's busiest hour, its erlangs, its peak and the peak's time.
pub fn figures(tab: BrowserTab) -> List<Text> { tab.texts(css(".verdict dd")) }

pub fn copy_advice(tab: BrowserTab) -> Text {
  tab.click("Copy advice")
  tab.copied() else panic("the advice was copied")
}

// Moves the pointer to a time on the chart, which is given in hours.
pub fn point_at_time(tab: BrowserTab, hours: F64, day_hours: F64 = 24.0) {
  tab.point_at(css(".plot"), tab.bounding_box(css(".plot")).width * hours / day_hours, 60.0)
}

// The heights of an outline's top edge at 08:55, 09:00, 09:30, 10:00, 14:00, 14:30 and 15:00.
pub fn heights(tab: BrowserTab, selector: Str) -> List<Text> {
  path = tab.attribute(css(selector), "d") else panic("an outline has a path")
  bars = path.replace("h1", "").split('V').list().map(bar => Text(bar))
  [107, 108, 114, 120, 168, 174, 180].map(column => bars[column + 1])
}

// Where the middle of each mark lies across a drawing whose width stands for `span`.
pub fn positions(tab: BrowserTab, marks: Str, drawing: Str, span: F64) -> List<Text> {
  frame = tab.bounding_boxes(css(drawing))[0]
  tab.bounding_boxes(css(marks))
    .map(mark => ((mark.x + mark.width / 2.0 - frame.x) / frame.width * span).to_fixed(1))
}
