// A day that's small enough to work out by hand, for the page tests.
//
// Leeds has 2.5 erlangs from 09:00, and peaks at 3. York has 3 erlangs from 14:00, and peaks at 3.
// Together they're busiest from 14:00, with 3.25 erlangs, and peak at 4 at 14:30. York's morning
// call starts just as three in Leeds end.
import test_tabs { BrowserTab, css, open_tab }
import ../call_file { write_calls }
import ../calls { Call }
import ../helpers { march_1 }

const small_day = """
  office,department,type,start,end
  Leeds,Sales,Inbound,09:00,10:00
  Leeds,Sales,Outbound,09:00,10:00
  Leeds,Support,Inbound,09:30,10:00
  Leeds,Support,Inbound,14:30,14:45
  York,Sales,Inbound,10:00,10:20
  York,Support,Inbound,14:00,15:00
  York,Support,Inbound,14:00,15:00
  York,Support,Inbound,14:00,15:00
  """

pub fn drop_file(tab: BrowserTab, name: Str, bytes: [u8]) {
  tab.add_file(name, "text/csv", bytes)
  tab.drop_files(css(".drop-zone"), [name])
}

pub fn upload_calls(tab: BrowserTab, calls: [Call]) {
  tab.click("Open your own")
  drop_file(tab, "calls.csv", write_calls(calls).bytes)
}

pub fn open_calls(calls: [Call]) -> BrowserTab {
  tab = open_tab("/")
  upload_calls(tab, calls)
  tab
}

pub fn open_text(text: Str) -> BrowserTab {
  tab = open_tab("/")
  tab.click("Open your own")
  drop_file(tab, "calls.csv", text.bytes)
  tab
}

pub fn open_march(calls: [Call]) -> BrowserTab { open_text(write_calls(calls, march_1)) }

pub fn open_small_day() -> BrowserTab {
  tab = open_tab("/")
  tab.click("Open your own")
  drop_file(tab, "small.csv", small_day.bytes)
  tab
}

// Moves the pointer to a time on the chart, which is given in hours.
pub fn point_at_time(tab: BrowserTab, hours: F64, day_hours: F64 = 24.0) {
  tab.point_at(css(".plot"), tab.bounding_box(css(".plot")).width * hours / day_hours, 60.0)
}

// The heights of an outline's top edge at 08:55, 09:00, 09:30, 10:00, 14:00, 14:30 and 15:00.
pub fn heights(tab: BrowserTab, selector: Str) -> List<Text> {
  path = tab.attribute(css(selector), "d") else panic("an outline has a path")
  bars = path.replace("h1", "").split('V').list().map(bar => Text(bar))
  [107, 108, 114, 120, 168, 174, 180].map(column => bars[column + 1])
}

// Where the middle of each mark lies across a drawing whose width stands for `span`.
pub fn positions(tab: BrowserTab, marks: Str, drawing: Str, span: F64) -> List<Text> {
  frame = tab.bounding_boxes(css(drawing))[0]
  tab.bounding_boxes(css(marks))
    .map(mark => ((mark.x + mark.width / 2.0 - frame.x) / frame.width * span).to_fixed(1))
}
