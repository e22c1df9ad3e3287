// A day that runs on past 24:00, in each part of the page.
import test_tabs { becomes_true, css }
import ../calls { Call }
import ../helpers { at, call }
import ./page_helpers { copy_advice, figures, headline, open_calls, point_at_time, positions }

with test_tabs

fn night_desk() -> List<Call> { List.filled(10, call(at(23, 30), at(24, 30))) }

test "ten calls across midnight need as many lines as at noon" {
  tab = open_calls(night_desk())
  expect headline(tab) == "Rent 18 lines"
  expect tab.texts(css(".period")) == ["00:00 to 01:00 next day"]
  expect figures(tab) == ["23:30 to 00:30 next day", "10.00 erlangs", "10 calls", "at 23:30:00"]

  tab.type("First hour", "24")
  expect headline(tab) == "Rent 11 lines"
  expect figures(tab) == ["24:00 to 01:00 next day", "5.00 erlangs", "10 calls", "at 24:00:00"]
  expect tab.texts(css(".caption p")) == ["No call began in 24:00 to 01:00 next day."]
}

test "the day doesn't wrap around to its own morning, and no filter shortens it" {
  tab = open_calls(night_desk() + List.filled(10, call(0, at(1), office: "York")))
  expect headline(tab) == "Rent 18 shared lines instead of 36"
  expect figures(tab) == ["00:00–01:00", "10.00 erlangs", "10 calls", "at 00:00:00"]
  tab.click("York")
  expect tab.texts(css(".period")) == ["00:00 to 01:00 next day"]
}

test "a table shows an end on the next day as such, and sorts it last" {
  tab = open_calls([call(at(23, 30), at(24, 30)), call(at(23, 40), at(23, 50))])
  tab.click(each("Records", "List these calls"))
  tab.click(css("dialog th button", text: "End"))
  expect tab.texts(css("dialog tbody tr > :nth-child(5)")) == ["23:50:00", "00:30:00 next day"]
}

test "Records finds an end as it's shown, and downloads it as a file has it" {
  tab = open_calls([call(at(23, 30), at(24, 30)), call(at(23, 40), at(23, 50))])
  tab.click("Records")
  tab.type(css("dialog input"), "00:30:00 next day")
  expect becomes_true(1s, () => tab.texts(css("dialog tbody tr > :nth-child(4)")) == ["23:30:00"])
  tab.click("Download 2 calls")
  expect tab.downloads()[0].text().lines()[1] == "Leeds,Sales,Inbound,23:30:00,24:30:00"
}

// The day is 30 hours long, and only York has a call after 01:00.
fn long_night() -> List<Call> {
  night_desk() + [call(at(23, 45), at(29, 30), office: "York")]
}

test "the chart and its readout cover the hours after midnight" {
  tab = open_calls(long_night())
  expect tab.texts(css(".tick"))[8..] == ["24:00", "03:00⁺¹", "06:00⁺¹"]
  expect positions(tab, ".tick", ".plot", 30.0)[8..] == ["24.0", "27.0", "30.0"]
  expect positions(tab, ".plot .busy-hour", ".plot", 30.0) == ["24.0"]
  expect positions(tab, ".sparkline.pool span", ".sparkline", 30.0) == ["24.0"]
  for outline in [".layer.office-1", ".sparkline.pool path"] {
    path = tab.attribute(css(outline), "d") else panic("an outline has a path")
    expect path.ends_with("V11h1{"V1h1".repeat(60)}{"V0h1".repeat(6)}V0Z")
  }

  point_at_time(tab, 24.29, day_hours: 30.0)
  expect tab.texts(css(".readout li"))
    == ["11 calls at 00:15:00 next day", "10 in Leeds", "1 in York"]
  tab.press_in("Time to read on the chart", "end")
  expect tab.texts(css(".readout li")) == ["0 calls at 05:55:00 next day"]
}

test "hours after midnight can be dragged over, and the rest of the page follows" {
  tab = open_calls(long_night())
  point_at_time(tab, 25.5, day_hours: 30.0)
  tab.pointer_down()
  point_at_time(tab, 27.5, day_hours: 30.0)
  tab.pointer_up()
  expect positions(tab, ".shade", ".plot", 30.0) == ["12.5", "29.0"]
  expect tab.texts(css(".facet-office .count")) == ["0", "1"]
  expect tab.texts(css(".times span"))[..2] == ["01:00⁺¹", "01:15⁺¹"]

  advice = copy_advice(tab)
  expect advice.starts_with("calls.csv · Only 01:00 next day to 04:00 next day\nRent 5 lines.")
  expect advice.ends_with(
    "1.00 erlangs in 01:00 next day to 02:00 next day, with a peak of 1 at 01:00:00 next day"
  )

  tab.click("Records")
  expect tab.texts(css("dialog tbody tr > :first-child")) == ["York"]
}

test "the hours and the readout stay inside the day as the customer changes" {
  tab = open_calls(long_night())
  tab.type("First hour", "27")
  point_at_time(tab, 29.0, day_hours: 30.0)
  for (customer, last) in [
    ("Harbor Mutual", "23"), ("Meridian Travel", "24"), ("calls.csv", "29"),
  ] {
    tab.type("Customer", customer)
    expect tab.value("First hour") == "0" and tab.value("Last hour") == last
    expect tab.texts(css(".scope span")) == ["{customer} · All calls, all day"]
    expect tab.count(css(".plot .peak")) == 1
  }
}

test "the longer times push nothing out of sight" {
  tab = open_calls([call(at(23), at(47, 30))])
  tab.type("First hour", "25")
  for width in [1280, 360] {
    tab.resize(width, 740)
    point_at_time(tab, 24.5, day_hours: 48.0)
    expect tab.bounding_box(css(".readout ul")).x >= 0.0
    expect tab.bounding_box(css(".comparison table")).width
      < tab.bounding_box(css(".comparison")).width - 20.0
    expect not tab.overflows_horizontally(css("html"))
  }
}
