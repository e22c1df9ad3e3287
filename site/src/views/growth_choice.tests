import test_tabs { BrowserTab, css, open_blank_tab }
import ../call_file { write_calls }
import ../calls { Call }
import ../helpers { at, call, freak_tuesday, march_1 }
import ./page_helpers { copy_advice, figures, headline, heights, open_calls, open_file }

with test_tabs

fn ten_calls(office: Str) -> List<Call> { List.filled(10, call(at(9), at(10), office: office)) }

fn setting(tab: BrowserTab) -> (Text, Text) { (tab.value("Growth"), tab.value("Growth in")) }

fn problem(tab: BrowserTab) -> Text { tab.texts(css("#growth-problem")).join("") }

test "the erlangs, the lines and their chances follow growth" {
  tab = open_calls(ten_calls("Leeds"))
  expect setting(tab) == ("0", "") and headline(tab) == "Rent 18 lines"
  tab.type("Growth", "20")
  expect headline(tab) == "Rent 20 lines" and figures(tab)[1] == "12.00 erlangs"
  expect tab.has_text(
    css(".verdict p"),
    "a 0.98% chance of a busy signal. One line fewer makes that 1.65%",
  )
  tab.click("Try 18 lines")
  expect tab.texts(css(".chances [aria-pressed=true] small")) == ["2.66%"]
  tab.type("Growth", "100")
  expect headline(tab) == "Rent 30 lines"

  // The chart's scale has room for the lines.
  expect tab.texts(css(".level")) == ["30 lines to rent"] and tab.texts(css(".gridline")).has("30")
}

test "the peak, the chart's calls, the bars and the download stay as recorded" {
  tab = open_calls(ten_calls("Leeds"))
  for index, percent in ["0", "20", "100"] {
    tab.type("Growth", percent)
    expect figures(tab)[2] == "10 calls"
    expect heights(tab, ".layer").join(" ") == "0 10 10 0 0 0 0"
    expect tab.texts(css(".choice .count")) == ["10", "10", "10"]
    for label in ["Records", "Download 10 calls", "Close"] { tab.click(label) }
    expect tab.downloads()[index].body == tab.downloads()[0].body
  }
}

test "one office can grow, and its setting outlasts a filter but not the customer" {
  tab = open_calls(ten_calls("Leeds") + ten_calls("York"))
  expect headline(tab) == "Rent 30 shared lines instead of 36"
  tab.type("Growth", "50")
  expect headline(tab) == "Rent 42 shared lines instead of 48"
  tab.type("Growth in", "York")
  expect headline(tab) == "Rent 36 shared lines instead of 42"
  expect tab.texts(css(".comparison tbody tr > :nth-child(n+4)"))
    == ["10.00", "10", "18", "15.00", "10", "24", "", "", "42", "25.00", "20", "36"]

  tab.click("Leeds")
  expect setting(tab) == ("50", "York") and headline(tab) == "Rent 18 lines"
  tab.click("Show all")
  expect headline(tab) == "Rent 36 shared lines instead of 42"
  tab.type("Customer", "Harbor Mutual")
  expect setting(tab) == ("0", "") and headline(tab) == "Rent 42 shared lines instead of 91"
}

// What's said of growth beside the headline. The copied advice has to say just that too.
fn allowance(tab: BrowserTab) -> Text {
  shown = tab.texts(css(".allowance")).join("")
  letter = copy_advice(tab)
  if shown.is_empty() {
    expect not letter.contains("growth")
  } else {
    expect letter.lines()[2] == "{shown}."
  }

  shown
}

test "the page and the copied advice state any growth above 0%" {
  tab = open_calls(ten_calls("Leeds") + ten_calls("York"))
  expect allowance(tab) == ""
  tab.type("Growth", "50")
  expect allowance(tab) == "Allows for 50% growth"
  tab.type("Growth in", "York")
  expect allowance(tab) == "Allows for 50% growth in York"
  expect copy_advice(tab).contains("York alone: 24 lines for 15.00 erlangs")
  tab.click("Leeds")
  expect allowance(tab) == "Allows for 50% growth in York, which the filter leaves out"
  tab.type("Growth", "0")
  expect allowance(tab) == ""
}

test "the replay and the caution of a rush leave growth out, and say so" {
  tab = open_calls(List.filled(2, call(at(9), at(10))) + List.filled(20, call(at(14), at(14, 3))))
  expect not tab.texts(css(".cautions, .trial")).join("").contains("growth")
  tab.type("Growth", "50")
  caution = "There was a rush. On 8 lines, 12 of 22 calls all day would have heard a busy signal. "
    + "20 lines would have met the target. This leaves growth out."
  expect headline(tab) == "Rent 8 lines" and tab.texts(css(".cautions li")) == [caution]
  expect copy_advice(tab).contains("\n{caution}\n")

  expect tab.texts(css(".caption b")) == ["12 of 22 calls"]
  tab.click("Try 20 lines")
  expect tab.texts(css(".caption b")) == ["0 of 22 calls"]
  expect tab.is_visible("The replay uses the recorded calls, and leaves growth out.")
}

test "opening the same file again clears growth, and a refused entry with it" {
  tab = open_calls(ten_calls("Leeds"))
  tab.type("Growth in", "Leeds")
  tab.type("Growth", each("0", "20"))
  tab.type("Growth", "lots")
  open_file(tab, write_calls(ten_calls("Leeds")))
  expect setting(tab) == ("0", "") and problem(tab) == "" and headline(tab) == "Rent 18 lines"
}

test "each day's figure and the caution for days left out follow growth" {
  tab = open_calls(freak_tuesday(), march_1)
  tab.type("Growth", "20")
  expect headline(tab) == "Rent 35 lines" and tab.texts(css(".day b")) == ["20", "35", "13"]
  tab.click("Tue 2 Mar")
  expect headline(tab) == "Rent 20 lines"
  expect tab.texts(css(".cautions li")) == [
    "With no day left out, it would take 35 lines, for a busiest hour that starts on Tue 2 Mar.",
  ]
  expect tab.is_visible("Try 35 lines")
}

// `type` goes key by key, and so passes through other figures.
fn replace_in_one_go(tab: BrowserTab, entry: Str) {
  tab.press_in("Growth", "ctrl+a")
  if entry.is_empty() { tab.press("backspace") } else { tab.paste("Growth", entry) }
}

test "any other entry gets the range, and the last good figure stays in use" {
  tab = open_calls(ten_calls("Leeds"))
  for entry in ["101", "-5", "2.5", "lots", ""] {
    tab.type("Growth", "20")
    expect problem(tab) == ""
    replace_in_one_go(tab, entry)
    tab.press("tab")
    expect problem(tab) == "Enter a whole percent from 0 to 100. Still using 20%."
    expect tab.value("Growth") == entry and tab.attribute("Growth", "aria-invalid") == "true"
    expect headline(tab) == "Rent 20 lines" and tab.is_visible("Allows for 20% growth")
  }

  tab.type("Growth", "0")
  expect problem(tab) == "" and headline(tab) == "Rent 18 lines"
}

test "each key counts as it's typed, so the message names the figure in use" {
  tab = open_calls(ten_calls("Leeds"))
  tab.type("Growth", "200")
  expect problem(tab).ends_with("Still using 20%.") and headline(tab) == "Rent 20 lines"
}

test "the keyboard reaches growth straight after the target" {
  tab = open_calls(ten_calls("Leeds") + ten_calls("York"))
  tab.press_in("10%", "tab")
  for key in ["5", "0", "tab", "down", "down"] { tab.press(key) }
  expect setting(tab) == ("50", "York") and headline(tab) == "Rent 36 shared lines instead of 42"
}

test "a phone has room for a finger on each control, however long an office's name is" {
  name = "Wellington Place ".repeat(5) + "Leeds"
  tab = open_blank_tab()
  tab.add_touch_screen()
  tab.resize(360, 740)
  tab.visit("/")
  open_file(tab, write_calls(ten_calls(name)))
  tab.type("Growth", "100")
  tab.type("Growth in", name)
  expect tab.attribute("Growth", "inputmode") == "numeric"
  boxes = tab.bounding_boxes(css(".growth :is(.input, select)"))
  expect boxes.size == 2 and boxes.all(box => box.width >= 60.0 and box.height >= 40.0)
  expect not tab.overflows_horizontally("Growth") and not tab.overflows_horizontally(css("html"))
}

test "the most lines that growth can call for don't run together on a phone" {
  set_time_limit(120s)
  tab = open_calls(List.filled(500, call(at(9), at(10))))
  tab.resize(360, 740)
  tab.type("Growth", "100")
  expect headline(tab) == "Rent 1,029 lines"
  numbers = tab.bounding_boxes(css(".chances b"))
  expect numbers[0].x + numbers[0].width < numbers[1].x
}
