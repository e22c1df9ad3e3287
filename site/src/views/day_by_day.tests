import random
import test_tabs { BrowserTab, css, open_tab }
import ../calls { Call }
import ../helpers { call, freak_tuesday, march_1, on }
import ../slow_model { figures_on_days }
import ./page_helpers { figures, headline, open_calls, open_file }

with test_tabs

fn needs(tab: BrowserTab) -> Text { tab.texts(css(".day b")).join(" ") }

fn left_out(tab: BrowserTab) -> List<Text> {
  tab.texts(css(".day[aria-pressed=false] .day-of-month"))
}

test "every date has a day, whatever the filter, and each office is sized for its own" {
  tab = open_calls(
    List.filled(10, call(on(1, 9), on(1, 10)))
      + List.filled(10, call(on(3, 9), on(3, 10), office: "York")),
    march_1,
  )
  expect headline(tab) == "Rent 18 shared lines instead of 36"
  expect tab.texts(css(".saving dt + dd"))[..2] == ["12 lines", "6 lines"]
  expect needs(tab) == "18 0 18"
  expect tab.texts(css(".day :is(small, .day-of-month)")).join(" ")
    == "Mon 1 Mar Tue 2 Mar Wed 3 Mar"

  tab.click("Mon 1 Mar")
  expect headline(tab) == "Rent 18 lines" and tab.count(css(".cautions li")) == 0
  expect needs(tab) == "18 0 18" and left_out(tab) == ["1 Mar"]
  tab.click("Mon 1 Mar")
  expect headline(tab) == "Rent 18 shared lines instead of 36"
  tab.click("York")
  expect needs(tab) == "0 0 18"
  tab.click("Leeds")
  tab.click("York")
  tab.click("10%")
  expect needs(tab) == "13 0 0"
}

test "two days together can need more than either does alone" {
  tab = open_calls(
    List.filled(10, call(on(1, 23, 30), on(2, 0))) + List.filled(10, call(on(2, 0), on(2, 0, 30))),
    march_1,
  )
  expect headline(tab) == "Rent 18 lines" and needs(tab) == "11 11"
  expect figures(tab)[2] == "10 calls"
}

test "leaving a day out doesn't join the days on either side" {
  tab = open_calls(
    List.filled(10, call(on(1, 23, 30), on(2, 0))) + List.filled(10, call(on(3, 0), on(3, 0, 30))),
    march_1,
  )
  expect headline(tab) == "Rent 11 lines"
  tab.click("Tue 2 Mar")
  expect headline(tab) == "Rent 11 lines" and left_out(tab) == ["2 Mar"]
}

test "a day can be chosen alone, and then can't be left out" {
  tab = open_calls(freak_tuesday(), march_1)
  tab.click("Previous date")
  tab.click("Only Wed 3 Mar")
  expect headline(tab) == "Rent 11 lines" and tab.value("Date to show") == "2"
  tab.click("Wed 3 Mar")
  expect left_out(tab) == ["1 Mar", "2 Mar"]
  expect tab.is_visible("At least one day has to stay chosen.")

  expect not tab.is_visible("This day is left out")
  tab.type("Date to show", "Tue 2 Mar (left out)")
  expect tab.is_visible("This day is left out") and headline(tab) == "Rent 11 lines"
}

test "all the days come back on request, or with another customer" {
  tab = open_calls(freak_tuesday(), march_1)
  for label in ["All days", "Show all"] {
    tab.click("Only Mon 1 Mar")
    tab.click(label)
    expect left_out(tab) == [] and headline(tab) == "Rent 30 lines"
  }

  tab.click("Tue 2 Mar")
  tab.click("Previous date")
  tab.type("Customer", "Meridian Travel")
  expect tab.count(css(".day-by-day, .date-choice")) == 0
  tab.type("Customer", "calls.csv")
  expect tab.count(css(".day-by-day, .date-choice")) == 2
  expect left_out(tab) == [] and tab.value("Date to show") == "1"
}

test "the last day is the last date with talk" {
  file =
    "office,department,type,date,start,end\na,b,c,2027-03-01,9:00,9:05\na,b,c,2027-03-31,23:58,"
  tab = open_tab("/")
  open_file(tab, "{file}00:03")
  expect tab.count(css(".day")) == 32
  expect tab.attribute(css(".days li:last-child .day"), "aria-label") == "Thu 1 Apr"
  tab.click("Thu 1 Apr")
  open_file(tab, "{file}00:00")
  expect tab.count(css(".day")) == 31 and tab.count(css(".day[tabindex='0']")) == 1
}

test "after any run of clicks, the lines are the slow model's for the days that look chosen" {
  set_time_limit(120s)
  var rng = random.new(1), kept: List<Int> = [0, 1, 2, 3, 4], from = 0
  calls = List.filled_by(80, n => {
    start = on(n % 4 + 1, 22, rng.below(240))
    call(start, start + 1 + rng.below(5400), office: "{n % 3}")
  })

  tab = open_calls(calls, march_1)
  for _ in 0..40 {
    index = rng.below(5)
    match rng.below(8) {
      0 => {
        tab.click(css(".days li:nth-child({index + 1}) .only"))
        kept = [index]
      }
      1 => {
        from = 1 - from
        tab.type("First hour", "{from}")
      }
      else => {
        tab.click(css(".days li:nth-child({index + 1}) .day"))
        if kept != [index] {
          kept = [0, 1, 2, 3, 4].filter(it => kept.has(it) != (it == index))
        }
      }
    }

    pool = figures_on_days(calls, kept, from, 24, 100).lines
    separate = ["0", "1", "2"].sum(
      name => figures_on_days(calls.filter(it => it.office == name), kept, from, 24, 100).lines
    )
    expect tab.texts(css(".line-bars b"))
      == ["{separate} lines", "{pool} lines, {separate - pool} saved"]
    expect tab.texts(css(".day b"))
      == List.filled_by(5, n => "{figures_on_days(calls, [n], from, 24, 100).lines}")
    expect tab.texts(css(".day[aria-pressed=true] .day-of-month")) == kept.map(n => "{n + 1} Mar")
  }
}

fn longest_month() -> List<Call> { List.filled_by(31, n => call(on(n + 1, 23), on(n + 2, 1))) }

test "a month takes two presses of Tab, and the arrow keys reach every day" {
  tab = open_calls(longest_month(), march_1)
  tab.press_in("Growth in", "tab")
  for key in ["left", "up", "down", "right", "space", "end", "down", "up", "enter"] {
    tab.press(key)
  }

  expect left_out(tab) == ["9 Mar", "25 Mar"]
  for key in ["tab", "left", "enter"] { tab.press(key) }
  expect tab.texts(css(".day[aria-pressed=true] .day-of-month")) == ["24 Mar"]
  tab.press("tab")
  expect tab.is_focused("Previous date")
}

test "a phone has a week to a row, with room for a finger" {
  tab = open_calls(longest_month()[2..], march_1)
  tab.resize(360, 740)
  boxes = tab.bounding_boxes(css(".day"))

  // The first is a Wednesday.
  expect boxes[4].y == boxes[0].y and boxes[5].y > boxes[0].y and boxes[7].x == boxes[0].x
  expect tab.bounding_boxes(css(".days button"))
    .all(box => box.width >= 40.0 and box.height >= 28.0)
  expect tab.bounding_boxes(css(".day b"))[1].y >= boxes[1].y
  expect not tab.overflows_horizontally(css("html"))
}
