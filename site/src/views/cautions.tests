// The cautions beside the headline, and in the copied advice.
import random
import test_tabs { BrowserTab, css, open_tab }
import ../call_file { write_calls }
import ../calls { Call }
import ../helpers {
  at, call, freak_tuesday, march_1, numbers_in, on, random_bursts, two_night_desks,
}
import ../slow_model { day_end, rush_numbers }
import ./page_helpers { copy_advice, headline, open_calls, open_file, point_at_time }

with test_tabs

// The headline and its cautions. The copied advice has to have just those cautions too.
fn advice(tab: BrowserTab) -> List<Text> {
  letter = copy_advice(tab)
  opening = letter.cut_text("\n\n").0.lines().filter(line => not line.starts_with("Allows for"))
  copied = opening[3..].map(line => Text(line))
  expect tab.texts(css(".cautions li")) == copied
  [headline(tab)] + copied
}

test "a rush gets a caution, which follows the target but not the lines that are tried" {
  tab = open_calls(List.filled(20, call(at(9), at(9, 3))))
  expect advice(tab) == [
    "Rent 5 lines",
    "There was a rush. On 5 lines, 15 of 20 calls in the busiest hour and 15 of 20 calls all day "
      + "would have heard a busy signal. 20 lines would have met the target.",
  ]

  tab.click("10%")
  easier = advice(tab)
  expect easier == [
    "Rent 3 lines",
    "There was a rush. On 3 lines, 17 of 20 calls in the busiest hour and 17 of 20 calls all day "
      + "would have heard a busy signal. 18 lines would have met the target.",
  ]
  tab.click("Try 7 lines")
  expect advice(tab) == easier
}

test "the clinics are told of their rush, and the insurer has none" {
  tab = open_tab("/")
  expect advice(tab) == ["Rent 42 shared lines instead of 91"]
  tab.type("Customer", "Elm Valley Clinics")
  expect advice(tab) == [
    "Rent 32 shared lines instead of 59",
    "There was a rush. On 32 lines, 15 of 507 calls in the busiest hour "
      + "would have heard a busy signal. 37 lines would have met the target.",
  ]
}

test "on any day, the advice tells of a rush just when the slow model finds one, in its numbers" {
  set_time_limit(120s)
  var rng = random.new(1), seen = Set<(Bool, Bool)>()
  tab = open_tab("/")
  for _ in 0..10 {
    calls = random_bursts(edit rng, 24) + [call(at(23, 40), at(24, 20))]
    open_file(tab, write_calls(calls))
    for from in [0, 12] {
      tab.type("First hour", "{from}")
      said = advice(tab)[1..].join(" ")
      expect numbers_in(said) == rush_numbers(calls, from, day_end(calls), 100)
      in_all = if from == 0 { "all day" } else { "in the chosen hours" }
      _ = seen.add((said.contains("in the busiest hour"), said.contains(in_all)))
    }
  }

  expect seen.size == 4
}

test "a call with no office gets a caution while it's sized beside a named office" {
  tab = open_calls(List.filled(10, call(at(9), at(10))) + [call(at(12), at(12, 1), office: "")])
  expect advice(tab) == [
    "Rent 18 shared lines instead of 20",
    "1 call has no office. Sizing it as an office of its own may overstate the saving.",
  ]
  tab.click("Leeds")
  expect advice(tab) == ["Rent 18 lines"]
  tab.click("Show all")
  tab.click("Not given")
  expect advice(tab) == ["Rent 2 lines"]
  tab.click("Show all")
  tab.type("First hour", "9")
  tab.type("Last hour", "9")
  expect advice(tab) == ["Rent 18 lines"]
}

test "a very long call counts in full, and gets a caution while it's selected" {
  tab = open_tab("/")
  rows = "Leeds,a,b,09:00,13:00\nYork,a,b,13:00,00:00"
  open_file(tab, "office,department,type,start,end\n{rows}")
  expect tab.texts(css(".period")) == ["00:00–24:00"]
  expect advice(tab) == [
    "Rent 5 shared lines instead of 10",
    "1 call lasts over four hours. Its end is worth checking.",
  ]
  tab.click("Leeds")
  expect advice(tab) == ["Rent 5 lines"]
}

// The morning has no caution, and the afternoon has all three.
fn open_doubtful_day() -> BrowserTab {
  rush = List.filled(20, call(at(15), at(15, 3), office: ""))
  open_calls(rush + [call(at(2), at(3)), call(at(14), at(20))])
}

test "the chart holds still under a drag, as cautions come and go" {
  tab = open_doubtful_day()
  tab.type("Last hour", each("5", "23"))
  tab.resize(each(1280, 360), 2000)
  point_at_time(tab, 1.5)
  top = tab.bounding_box(css(".plot")).y
  tab.pointer_down()
  for (reached, cautions) in [(16.5, 3), (4.5, 0)] {
    point_at_time(tab, reached)
    expect tab.count(css(".cautions li")) == cautions
    expect tab.bounding_box(css(".plot")).y == top
  }

  // Once it's let go, nothing is cut off.
  point_at_time(tab, 16.5)
  tab.pointer_up()
  (panel, evidence) = (tab.bounding_box(css(".verdict")), tab.bounding_box(css(".evidence")))
  expect evidence.y + evidence.height < panel.y + panel.height
}

test "a phone's first screen has the headline, and then all three cautions" {
  tab = open_doubtful_day()
  tab.resize(360, 740)
  expect advice(tab).size == 4
  cautions = tab.bounding_box(css(".cautions"))
  expect tab.bounding_box(css(".verdict h2")).y < cautions.y
    and cautions.y + cautions.height < 740.0
  expect not tab.overflows_horizontally(css("html"))
}

test "leaving out the busiest day gets a caution, until the hours make it harmless" {
  tab = open_calls(freak_tuesday(), march_1)
  covered = "The records cover Mon 1 Mar 2027 to Wed 3 Mar 2027."
  expect advice(tab) == ["Rent 30 lines"] and tab.texts(css(".day b")) == ["18", "30", "11"]
  expect tab.texts(css(".coverage")) == ["{covered} No day is left out."]

  tab.click("Tue 2 Mar")
  expect advice(tab) == [
    "Rent 18 lines",
    "With no day left out, it would take 30 lines, for a busiest hour that starts on Tue 2 Mar.",
  ]
  expect tab.texts(css(".coverage")) == ["{covered} Left out: Tue 2 Mar."]
  letter = copy_advice(tab)
  expect letter.starts_with("calls.csv · Only 2 of 3 days\n")
  expect letter.contains("\n{covered} Left out: Tue 2 Mar.\n")

  tab.type("First hour", "14")
  tab.type("Last hour", "14")
  expect advice(tab) == ["Rent 11 lines"] and tab.texts(css(".day b")) == ["0", "0", "11"]
}

test "that caution names the date on which the busiest hour starts, even if it's chosen" {
  tab = open_calls(two_night_desks(), march_1)
  tab.click("Tue 2 Mar")
  expect tab.texts(css(".scope span")) == ["calls.csv · Only Mon 1 Mar"]
  expect advice(tab) == [
    "Rent 11 lines",
    "With no day left out, it would take 24 lines, for a busiest hour that starts on Mon 1 Mar.",
  ]
}

test "the lines that a rush's caution names can be tried, until its day is left out" {
  tab = open_calls(
    List.filled(2, call(on(1, 9), on(1, 10))) + List.filled(20, call(on(2, 9), on(2, 9, 3))),
    march_1,
  )
  expect advice(tab) == [
    "Rent 7 lines",
    "There was a rush. On 7 lines, 13 of 22 calls in the chosen time and 13 of 20 calls on Tue 2 Mar "
      + "would have heard a busy signal. 20 lines would have met the target.",
  ]
  tab.click("Try 20 lines")
  expect tab.has_text(css(".caption p"), "On 20 lines, 0 of 22 calls")
  tab.click("Tue 2 Mar")
  expect advice(tab) == ["Rent 7 lines"]
  expect tab.has_text(css(".caption p"), "On 7 lines, 0 of 2 calls")
}

// The first day's rush is one erlang. The second day's twenty erlangs take 30 lines.
test "each number that the cautions name is offered once, in order" {
  (rush, last_three) = each((20, "15 20 30"), (30, "14 15 30"), (60, "15 30 60"))
  tab = open_calls(
    List.filled(rush, call(at(9), at(9) + 3600 / rush))
      + List.filled(20, call(on(2, 9), on(2, 10))),
    march_1,
  )
  tab.click("Tue 2 Mar")
  offered = tab.texts(css(".chances b"))
  expect offered[offered.size - 3..].join(" ") == last_three
  tab.click("Try 30 lines")
  expect tab.has_text(css(".caption p"), "On 30 lines, {max(0, rush - 30)} of {rush} calls")
}

// Each day has 62 calls, and needs 7 lines. Over the month, 13 lost calls are within 1%.
fn steady_month() -> List<Call> {
  List.filled_by(28, n => n + 1).flat_map(date => {
    List.filled(2, call(on(date, 9), on(date, 10)))
      + List.filled_by(60, n => call(on(date, 11, n), on(date, 11, n) + 20))
  })
}

fn rush_on_7_lines(counts: Str, enough: Int) -> Text {
  "There was a rush. On 7 lines, {counts} would have heard a busy signal. "
    + "{enough} lines would have met the target."
}

test "a month doesn't hide one day's rush" {
  tab = open_calls(steady_month() + List.filled(20, call(on(2, 14), on(2, 14, 3))), march_1)
  expect advice(tab) == ["Rent 7 lines", rush_on_7_lines("13 of 82 calls on Tue 2 Mar", 20)]
  tab.click("Try 20 lines")
  expect tab.has_text(css(".caption p"), "On 20 lines, 0 of 1,756 calls")
  tab.click("Tue 2 Mar")
  expect advice(tab) == ["Rent 7 lines"]
  tab.click("Only Tue 2 Mar")
  expect advice(tab) == ["Rent 7 lines", rush_on_7_lines("13 of 82 calls in the chosen time", 20)]
}

test "of two days with a rush, the caution gives the worse that's chosen" {
  tab = open_calls(
    steady_month()
      + List.filled(20, call(on(2, 14), on(2, 14, 3)))
      + List.filled(10, call(on(4, 14), on(4, 14, 3))),
    march_1,
  )
  expect advice(tab) == ["Rent 7 lines", rush_on_7_lines("13 of 82 calls on Tue 2 Mar", 20)]
  tab.click("Tue 2 Mar")
  expect advice(tab) == ["Rent 7 lines", rush_on_7_lines("3 of 72 calls on Thu 4 Mar", 10)]
}

test "growth that moves the busiest hour to another office doesn't hide a day's rush" {
  tab = open_calls(
    steady_month()
      + List.filled(20, call(on(2, 14), on(2, 14, 7)))
      + List.filled(2, call(on(3, 16), on(3, 17), office: "York")),
    march_1,
  )
  (rent, on_the_2nd) = ("Rent 7 shared lines instead of 14", "13 of 82 calls on Tue 2 Mar")
  expect advice(tab)
    == [rent, rush_on_7_lines("13 of 20 calls in the busiest hour and {on_the_2nd}", 20)]

  tab.type("Growth in", "York")
  tab.type("Growth", "20")
  expect advice(tab) == [rent, "{rush_on_7_lines(on_the_2nd, 20)} This leaves growth out."]
}

test "all four cautions can show at once, in one order" {
  tab = open_calls(
    [call(on(1, 8), on(1, 13))]
      + List.filled(20, call(on(1, 15), on(1, 15, 3), office: ""))
      + List.filled(10, call(on(2, 9), on(2, 10))),
    march_1,
  )
  tab.click("Tue 2 Mar")
  expect advice(tab) == [
    "Rent 5 shared lines instead of 10",
    "With no day left out, it would take 18 lines, for a busiest hour that starts on Tue 2 Mar.",
    "There was a rush. On 5 lines, 15 of 21 calls in the chosen time "
      + "would have heard a busy signal. 20 lines would have met the target.",
    "20 calls have no office. Sizing them as an office of their own may overstate the saving.",
    "1 call lasts over four hours. Its end is worth checking.",
  ]
}

test "a rush on one day of several gets the caution, but no warning beside the replay's counts" {
  tab = open_calls(steady_month() + List.filled(20, call(on(2, 14), on(2, 14, 3))), march_1)
  expect tab.has_text(css(".cautions"), "13 of 82 calls on Tue 2 Mar")
  expect tab.has_text(css(".caption p"), "On 7 lines, 13 of 1,756 calls")
  expect tab.count(css(".caption .alert")) == 0
  tab.click("Only Tue 2 Mar")
  expect tab.has_text(css(".caption p"), "On 7 lines, 13 of 82 calls")
  expect tab.has_text(css(".caption .alert"), "That's over the 1% target.")
}

test "a rush that runs past midnight can turn away the next day's only call" {
  tab = open_calls(
    List.filled(2, call(on(1, 9), on(1, 10)))
      + List.filled(20, call(on(1, 23, 59), on(2, 0, 2)))
      + [call(on(2, 0), on(2, 0, 1))],
    march_1,
  )
  counts = "14 of 23 calls in the chosen time and 1 of 1 call on Tue 2 Mar"
  expect advice(tab) == ["Rent 7 lines", rush_on_7_lines(counts, 21)]
}

test "a chosen day with no calls gets the caution for the days left out, and no lines to try" {
  tab = open_calls(
    List.filled(10, call(on(1, 9), on(1, 10))) + [call(on(3, 9), on(3, 10))],
    march_1,
  )
  expect tab.count(css(".chances")) == 1
  tab.click("Only Tue 2 Mar")
  expect advice(tab) == [
    "No calls, so no lines",
    "With no day left out, it would take 18 lines, for a busiest hour that starts on Mon 1 Mar.",
  ]
  expect tab.texts(css(".verdict p"))
    == ["No call matches this selection. Clear a filter, or choose more days or hours."]
  expect tab.count(css(".chances")) == 0

  letter = copy_advice(tab)
  expect letter.ends_with(
    " Left out: Mon 1 Mar, Wed 3 Mar.\nLeeds alone: no calls\nOne shared pool: no calls"
  )
}
