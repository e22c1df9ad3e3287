import test_tabs { BrowserTab, css, open_tab }
import ../call_file { write_calls }
import ../helpers { at, call, march_1, on }
import ./page_helpers { headline, heights, open_calls, open_file, positions }
import ./small_day { open_small_day }

with test_tabs

fn column(tab: BrowserTab, number: Int) -> List<Text> {
  tab.texts(css("tbody tr > :nth-child({number})"))
}

test "each office has its own busiest hour, and the pool's peak isn't the sum of theirs" {
  tab = open_small_day()
  expect column(tab, 1) == ["Leeds", "York", "Separate total", "One shared pool"]
  expect column(tab, 3) == ["09:00–10:00", "14:00–15:00", "", "14:00–15:00"]
  expect column(tab, 4) == ["2.50", "3.00", "", "3.25"]
  expect column(tab, 5) == ["3", "3", "", "4"]
  expect column(tab, 6) == ["7", "8", "15", "9"]
}

test "each row draws its own day" {
  tab = open_small_day()
  drawn = [1, 2, 4].map(row => heights(tab, "tr:nth-child({row}) .sparkline path").join(" "))
  expect drawn == ["0 2 3 0 0 1 0", "0 0 0 1 3 3 0", "0 2 3 1 3 4 0"]
  expect positions(tab, ".sparkline span", ".sparkline", 24.0) == ["9.5", "14.5", "14.5"]
}

test "an office with no selected calls needs no lines" {
  tab = open_small_day()
  tab.click("Outbound")
  expect column(tab, 3) == ["09:00–10:00", "None", "", "09:00–10:00"]
  expect column(tab, 6) == ["5", "0", "5", "5"]
}

test "an office isn't taken for the total or the pool, though it has the same name" {
  tab = open_calls(
    List.filled(10, call(at(9), at(10), office: "One shared pool"))
      + List.filled(2, call(at(14), at(15), office: "Separate total"))
  )
  expect headline(tab) == "Rent 18 shared lines instead of 25"
  expect column(tab, 6) == ["18", "7", "25", "18"]
  expect tab.texts(css("tbody tr:nth-child(2) > *"))
    == ["Separate total", "", "14:00–15:00", "2.00", "2", "7"]
  expect tab.texts(css("tbody tr:nth-child(3) > *")) == ["Separate total", "", "", "", "", "25"]
  expect [1, 2, 3, 4].map(row => tab.count(css("tr:nth-child({row}) .sparkline"))) == [1, 1, 0, 1]
  expect [1, 4].map(row => tab.count(css("tr:nth-child({row}) .keyed.pool"))) == [0, 1]
}

// If both offices were busiest at once, their 5.5 erlangs would take 12 lines at 1%, and 8 at 10%.
test "the saving is split by its cause, and priced" {
  tab = open_small_day()
  expect tab.texts(css(".saving dt + dd")) == ["3 lines", "3 lines", "$1,800.00"]
  tab.click("10%")
  tab.type("Monthly price of a line", "9.99")
  expect tab.texts(css(".saving dt + dd")) == ["2 lines", "3 lines", "$599.40"]
  for mistake in ["", "-4", "lots"] {
    tab.type("Monthly price of a line", mistake)
    expect tab.is_visible("Enter a price")
  }
}

test "on a phone, each figure is still under its own heading" {
  tab = open_small_day()
  tab.resize(390, 800)
  expect tab.texts(css("thead th")) == ["Office", "Busiest hour", "Peak", "Lines"]
  expect tab.texts(css("tbody tr:first-child > *")) == ["Leeds", "09:00–10:00", "3", "7"]
}

const names_and_lines = ".comparison tbody tr > :is(:first-child, :last-child)"

// Each name and its lines are whole, and inside the panel, with nothing to scroll sideways.
fn expect_lines_in_sight(tab: BrowserTab, width: Int) {
  tab.resize(width, 800)
  panel = tab.bounding_box(css(".comparison"))
  expect panel.x + panel.width <= F64(width)
  for cell in tab.bounding_boxes(css(names_and_lines)) {
    expect panel.x <= cell.x and cell.x + cell.width <= panel.x + panel.width
  }

  expect not tab.overflows_horizontally(css("html, .comparison :has(> table), {names_and_lines}"))
}

fn expect_rows_in_sight(tab: BrowserTab, rows: [Text]) {
  for width in [320, 390, 960, 1024, 1170, 1280] {
    expect_lines_in_sight(tab, width)
    expect tab.texts(css(names_and_lines)).join(" ") == rows.join(" ")
  }
}

test "each row's lines are in sight beside its name, on a phone and on a laptop" {
  set_time_limit(120s)
  tab = open_tab("/")
  offices: List<Text> = ["Boston 25", "Atlanta 15", "Chicago 19", "Denver 11", "Seattle 21"]
  expect_rows_in_sight(tab, offices + ["Separate total 91", "One shared pool 42"])

  tab.type("Customer", "Calder Water")
  expect_rows_in_sight(tab, [
    "Halifax 21", "Brighouse 17", "Todmorden 11", "Night desk 8", "Separate total 57",
    "One shared pool 37",
  ])

  long = "Manchester Customer Service Centre"
  calls = [long, "York"].flat_map(name => List.filled(10, call(at(9), at(10), office: name)))
  open_file(tab, write_calls(calls))
  expect_rows_in_sight(tab, ["{long} 18", "York 18", "Separate total 36", "One shared pool 30"])
}

// The busiest hour is written in each of its four ways, beside the widest figures that there can
// be.
test "any name and its lines are in sight at any width" {
  set_time_limit(240s)
  names: List<Text> = [
    "A",
    "Leeds Regional Customer Contact Centre, Second Floor",
    "EMEA_UK_Yorkshire_Leeds_WellingtonPlace_Building4_Floor2".repeat(3),
    "東京都千代田区丸の内カスタマーサービスセンター",
  ]
  (is_dated, start) =
    each((false, at(9)), (false, at(23, 30)), (true, on(24, 9)), (true, on(24, 23, 30)))
  calls = List.filled(500, call(start, start + at(1), office: names[1]))
    + List.filled_by(names.size, n => call(at(n), at(n, 5), office: names[n]))
  tab = open_calls(calls, if is_dated { march_1 } else { none })
  tab.type("Growth", "100")
  expect tab.texts(css(names_and_lines)).last() == "1029"

  // The layout changes at 640 and at 960.
  for width in [639, 959] + List.filled_by(31, n => 320 + 40 * n) {
    expect_lines_in_sight(tab, width)
  }
}
