import test_tabs { css, open_tab }
import ./call_file { write_calls }
import ./helpers { at, call, march_1 }
import ./views/page_helpers { figures, headline, open_calls, open_file }

with test_tabs

test "each customer's chart has a layer for each of its offices" {
  tab = open_tab("/")
  expect tab.texts(css(".offices li")) == ["Boston", "Atlanta", "Chicago", "Denver", "Seattle"]
  expect tab.count(css(".layer")) == 5
  tab.type("Customer", "Elm Valley Clinics")
  expect tab.count(css(".layer")) == 7
}

test "a laptop's first screen has the clinics' Hours slider, and all their bars" {
  tab = open_tab("/")
  tab.resize(1280, 800)
  tab.type("Customer", "Elm Valley Clinics")
  for part in ["[aria-label=Hours]", ".filters"] {
    box = tab.bounding_box(css(part))
    expect box.y > 0.0 and box.y + box.height <= 800.0
  }
}

test "a phone has room for the page, and keeps its filters behind a button" {
  tab = open_tab("/")
  tab.resize(360, 740)
  expect not tab.is_visible("Claims")
  tab.click("Filter the calls")
  expect tab.is_visible("Claims")
  expect not tab.overflows_horizontally(css("html"))
}

test "long names with no spaces don't push a phone's page sideways" {
  name = "EMEA_UK_Yorkshire_Leeds_WellingtonPlace_Building4_Floor2"
  tab = open_tab("/")
  tab.resize(360, 740)
  open_file(
    tab,
    write_calls([call(0, 60, office: name, department: name, kind: name)]),
    name: "{name}.csv",
  )
  tab.click("Filter the calls")
  expect tab.texts(css(".offices li")) == [name]
  expect not tab.overflows_horizontally(css("html"))
}

test "clicking about at random breaks nothing" {
  set_time_limit(120s)
  open_tab("/").run_random_steps(60)
}

test "clicking about a month at random breaks nothing" {
  set_time_limit(240s)
  tab = open_tab("/")
  tab.type("Customer", "Calder Water")
  expect tab.count(css(".day")) == 28
  tab.run_random_steps(40)
}

// A call starts every second and lasts for 500. The tables give 527 lines for 500 erlangs at 1%.
test "a day that's full of calls can be studied" {
  set_time_limit(120s)
  largest = List.filled_by(50_000, n => call(n, n + 500, office: "Office {n % 40}"))
  tab = open_tab("/")
  open_file(tab, write_calls(largest))
  expect headline(tab).starts_with("Rent 527 shared lines")
  expect tab.count(css(".comparison tbody tr")) == 42
  tab.click("Sales")
  expect tab.texts(css(".plot .peak")) == ["Peak 500"]
}

// A call starts every 26 seconds, into the 31st, and lasts until 500 more have started.
test "the largest file that's allowed can be studied" {
  set_time_limit(240s)
  tab = open_calls(
    List.filled_by(100_000, n => call(n * 26, (n + 500) * 26, office: "Office {n % 40}")),
    march_1,
  )
  expect headline(tab).starts_with("Rent 527 shared lines")
  expect tab.texts(css(".day b")) == List.filled(31, Text("527"))
  tab.click("Mon 1 Mar")
  expect figures(tab)
    == ["00:00–01:00 on Tue 2 Mar", "500.00 erlangs", "500 calls", "at 00:00:00 on Tue 2 Mar"]

  // The tables give 1,029 lines for 1,000 erlangs.
  tab.type("Growth", "100")
  expect headline(tab).starts_with("Rent 1,029 shared lines")
  expect tab.texts(css(".day b")) == List.filled(31, Text("1029"))
}

// One call lasts into the next day's last second. The rest come 499 at a time, for a second each.
test "a large file can have the longest day and the sharpest rush" {
  set_time_limit(120s)
  rushes =
    List.filled_by(49_999, n => call(n / 499 * 850, n / 499 * 850 + 1, office: "Office {n % 40}"))
  tab = open_calls([call(0, at(47, 59, 59), office: "Office 0")] + rushes)
  expect tab.texts(css(".period")) == ["00:00 to 24:00 next day"]

  // On 496 lines, a rush loses 4 of its 499 calls. Five would be over 1%.
  expect tab.has_text(css(".cautions"), " 496 lines would have met the target.")
}

test "a file with the most names that are allowed has a bar for each" {
  set_time_limit(120s)
  calls =
    List.filled_by(1000, n => call(n, n + 5, office: "O{n % 40}", department: "D{n}", kind: "T{n}"))
  tab = open_tab("/")
  open_file(tab, write_calls(calls))
  expect tab.count(css(".choice")) == 2040
  tab.click("D999")
  expect headline(tab) == "Rent 1 line"
}
