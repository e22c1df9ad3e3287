import random
import test_tabs { BrowserTab, css }
import ../call_file { write_calls }
import ../helpers { at, call, random_bursts }
import ../slow_model { figures_for }
import ./page_helpers { headline, open_calls, open_file, positions }
import ./small_day { open_small_day }

with test_tabs

fn caption(tab: BrowserTab) -> Text { tab.texts(css(".caption p")).join("") }

test "the first number of lines that meets the target is the recommendation" {
  tab = open_small_day()
  expect tab.texts(css(".chances small"))[5..9] == ["3.01%", "1.21%", "0.44%", "0.15%"]
  expect tab.texts(css(".chances b"))[5..9] == ["7", "8", "9", "10"]
  expect tab.texts(css(".chances .meets b"))[0] == "9"
  expect tab.texts(css(".chances [aria-pressed=true] b")) == ["9"]

  // The first column is for two lines, at 55.4%, and the third is for four, at 23.4%.
  columns = tab.bounding_boxes(css(".chances .column"))
  expect (columns[2].height / columns[0].height).to_fixed(2) == "0.42"
}

test "too few lines turn calls away, until a new recommendation ends the trial" {
  tab = open_small_day()
  tab.click("Try 2 lines")
  expect caption(tab)
    == "On 2 lines, 3 of 8 calls that began in 00:00–24:00 would have heard a busy signal."
  expect tab.texts(css(".busy-label")) == ["2 busy"]
  expect tab.count(css(".refused")) == 2 and tab.count(css(".call")) == 2
  expect positions(tab, ".refused", ".lines", 60.0) == ["0.0", "30.0"]
  tab.type("First hour", "10")
  expect caption(tab).starts_with("On 2 lines, 2 of 5 calls")
  tab.click("10%")
  expect caption(tab).starts_with("On 6 lines, 0 of 5 calls")
}

test "the lines that miss the target follow it" {
  tab = open_small_day()
  tab.click("10%")
  expect tab.texts(css(".chances .misses b")) == ["1", "2", "3", "4", "5"]
  expect tab.texts(css(".chances .meets b"))[0] == "6"
}

test "only the selected calls are replayed" {
  tab = open_small_day()
  tab.click("Leeds")
  tab.click("Try 2 lines")
  expect caption(tab).starts_with("On 2 lines, 1 of 4 calls")
}

test "it says so when no call began in the busiest hour, or in the chosen hours" {
  // The busiest hour starts on the first whole minute of the long call.
  tab = open_calls([call(at(9, 0, 30), at(12))])
  expect tab.texts(css(".caption :is(p, small)")) == [
    "On 5 lines, 0 of 1 call that began in 00:00–24:00 would have heard a busy signal.",
    "No call began in the busiest hour.",
  ]
  tab.type("First hour", "10")
  expect tab.texts(css(".caption :is(p, small)")) == ["No call began in 10:00–24:00."]
}

test "in any hours, the replay counts the calls that began then, or says that none did" {
  set_time_limit(120s)
  calls = [call(at(1, 0, 30), at(4)), call(at(3), at(3, 5)), call(at(3, 59, 59), at(6))]
  tab = open_calls(calls)
  for from in 1..6 {
    for to in from + 1..=6 {
      tab.type("First hour", "{from}")
      tab.type("Last hour", "{to - 1}")
      busy_start = figures_for(calls, from, to, 100).busy_start
      in_all = calls.count(it => at(from) <= it.start < at(to))
      when_busiest = calls.count(it => busy_start <= it.start < busy_start + at(1))
      counts: List<Int> = if in_all == 0 { [0] } else { [in_all, when_busiest] }
      sentences = tab.texts(css(".caption :is(p, small)"))
      expect sentences.size == counts.size
      for index, began in counts {
        expect sentences[index].starts_with("No call began in") == (began == 0)
        expect sentences[index].contains(" of {began} call") == (began > 0)
      }
    }
  }
}

// The minutes at which the call from Leeds starts and ends, and the line that it's on, out of nine.
fn leeds_bar(tab: BrowserTab) -> List<F64> {
  (board, bar) = (tab.bounding_box(css(".lines")), tab.bounding_box(css(".call.office-0")))
  minutes = [bar.x, bar.x + bar.width].map(x => ((x - board.x) / board.width * 60.0).round())
  minutes + [((board.y + board.height - bar.y) / board.height * 9.0).ceil()]
}

test "a call is drawn on its line, from its start to its end" {
  tab = open_small_day()
  expect leeds_bar(tab) == [30.0, 45.0, 4.0]
  expect tab.attribute(css(".call.office-0"), "data-tip")
    == "Leeds, Support, Inbound, 14:30:00–14:45:00"
}

test "the hour around the peak stays inside the chosen hours" {
  tab = open_small_day()
  tab.click("York")
  tab.click("Around the peak")
  expect tab.texts(css(".times span")) == ["13:30", "13:45", "14:00", "14:15", "14:30"]
  tab.type("First hour", "14")
  expect tab.texts(css(".times span"))[0] == "14:00"
}

test "it warns when the real calls bunch up too much for the recommendation" {
  tab = open_small_day()
  expect tab.count(css(".caption .alert")) == 0

  // These are one erlang, for which five lines are recommended, but all six come at once.
  open_file(
    tab,
    "office,department,type,start,end\n{"a,b,c,9:00,9:10\n".repeat(6)}a,b,c,15:00,15:01",
  )
  expect tab.is_visible("In the busiest hour alone, it's 1 of 6 calls.")
  expect tab.count(css(".caption .alert")) == 1
  tab.click("Try 6 lines")
  expect tab.count(css(".caption .alert")) == 0
}

// Five lines suit the one erlang at nine. The twenty calls at three are only a third of an erlang.
test "it warns of a rush that comes outside the busiest hour" {
  tab = open_small_day()
  calls = List.filled(20, call(at(15), at(15, 1))) + [call(at(9), at(10))]
  open_file(tab, write_calls(calls))
  expect caption(tab).starts_with("On 5 lines, 15 of 21 calls")
  expect tab.is_visible("In the busiest hour alone, it's 0 of 1 call.")
  expect tab.count(css(".caption .alert")) == 1
}

// Whether the share in a sentence such as "It's 2 of 90 calls" is over 1%.
fn shows_a_miss(tab: BrowserTab, selector: Str) -> Bool {
  sentence = tab.texts(css(selector))[0]
  [refused, made] =
    sentence.words().list().filter_map(word => word.to_int()) else panic("{sentence}")
  refused * 100 > made
}

test "on the recommended lines, there's a warning just when a loss that's shown is over the target" {
  set_time_limit(120s)
  var rng = random.new(1), seen = Set<(Bool, Bool)>()
  tab = open_small_day()
  for _ in 0..12 {
    open_file(tab, write_calls(random_bursts(edit rng, 23) + [call(at(23), at(23, 40))]))
    for first_hour in [0, 8, 16] {
      tab.type("First hour", "{first_hour}")
      misses = (shows_a_miss(tab, ".caption b"), shows_a_miss(tab, ".caption small"))
      expect tab.is_visible(css(".caption .alert")) == (misses != (false, false))
      _ = seen.add(misses)
    }
  }

  expect seen.size == 4
}

// These are just under an erlang, which takes five lines at 1% and four at 5%. Six come at once.
test "the warning goes by the chosen target" {
  tab = open_small_day()
  rush = List.filled(6, call(at(9), at(9, 1)))
  steady = List.filled_by(50, n => call(at(9, n + 1), at(9, n + 2)))
  open_file(tab, write_calls(rush + steady))
  expect caption(tab).starts_with("On 5 lines, 1 of 56 calls")
  expect tab.count(css(".caption .alert")) == 1
  tab.click("5%")
  expect caption(tab).starts_with("On 4 lines, 2 of 56 calls")
  expect tab.count(css(".caption .alert")) == 0
}

test "a chance that equals the target is shown as meeting it" {
  tab = open_small_day()
  tab.click("10%")
  open_file(tab, "office,department,type,start,end\na,b,c,9:00,9:06:40")
  expect headline(tab) == "Rent 1 line"
  expect tab.texts(css(".chances .meets small"))[0] == "10%"
}

test "the keyboard can find out who was turned away" {
  tab = open_small_day()
  tab.press_in("Try 3 lines", "enter")
  tab.press_in("Around the peak", "tab")
  tab.press("enter")
  expect tab.texts(css("dialog tbody tr:first-child > *"))
    == ["Leeds", "Support", "Inbound", "14:30:00", "14:45:00", "Busy signal"]
  expect tab.texts(css("dialog tbody tr > :last-child")) == ["Busy signal", "1", "2", "3"]
}

test "the listed calls sort by the number of their line" {
  tab = open_calls(List.filled(12, call(at(9), at(10))))
  tab.click("List these calls")
  in_order = List.filled_by(12, n => "{n + 1}")
  for expected in [in_order, in_order.reversed()] {
    tab.click(css("dialog th button", text: "Line"))
    expect tab.texts(css("dialog tbody tr > :last-child")) == expected
  }
}

test "the keyboard can list just the calls that have tooltips, and the same ones as turned away" {
  tab = open_small_day()
  for (lines, close_up) in [("1 line", "Busiest hour"), ("2 lines", "Around the peak")] {
    for office in ["Leeds", "York", "Leeds", "York"] {
      for control in [office, "10%", "Try {lines}", close_up] { tab.press_in(control, "enter") }
      tips = tab.count(css(".switchboard [data-tip]"))
      tab.press_in("Around the peak", "tab")
      tab.press("enter")
      cells = tab.texts(css("dialog tbody tr > *"))
      expect tips > 0 and cells.size == 6 * tips
      for row in cells.chunks(6) {
        prefix = if row[5] == "Busy signal" { "Busy signal: " } else { "" }
        expect tab.count(css("[data-tip='{prefix}{row[..4].join(", ")}–{row[4]}']")) > 0
      }

      tab.press("escape")
    }
  }
}
