// The cautions beside the headline, and in the copied advice.
import test_tabs { BrowserTab, css, open_tab }
import ../helpers { at, call }
import ./small_day { open_calls }

with test_tabs

// The headline and its cautions. The copied advice has to have just those cautions too.
fn advice(tab: BrowserTab) -> List<Text> {
  tab.click("Copy advice")
  letter = tab.copied() else panic("the advice was copied")
  copied = letter.cut_text("\n\n").0.lines()[3..].map(line => Text(line))
  expect tab.texts(css(".cautions li")) == copied
  tab.texts(css(".verdict h2")) + copied
}

test "a rush gets a caution, which follows the target but not the lines that are tried" {
  tab = open_calls(List.filled(20, call(at(9), at(9, 3))))
  expect advice(tab) == [
    "Rent 5 lines",
    "There was a rush. On 5 lines, 15 of 20 calls in the busiest hour and 15 of 20 calls all day "
      + "would have heard a busy signal. 20 lines would have met the target.",
  ]

  tab.click("10%")
  easier = advice(tab)
  expect easier == [
    "Rent 3 lines",
    "There was a rush. On 3 lines, 17 of 20 calls in the busiest hour and 17 of 20 calls all day "
      + "would have heard a busy signal. 18 lines would have met the target.",
  ]
  tab.click("Try 7 lines")
  expect advice(tab) == easier
}

test "the clinics are told of their rush, and the insurer has none" {
  tab = open_tab("/")
  expect advice(tab) == ["Rent 42 shared lines instead of 91"]
  tab.type("Customer", "Elm Valley Clinics")
  expect advice(tab) == [
    "Rent 32 shared lines instead of 59",
    "There was a rush. On 32 lines, 15 of 507 calls in the busiest hour "
      + "would have heard a busy signal. 37 lines would have met the target.",
  ]
}
