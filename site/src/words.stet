// How times and amounts are written on the page.
import ./calls { hour, minute }

pub fn clock(second: Int) -> Text {
  "{(second / hour).zero_pad(2)}:{(second / minute % 60).zero_pad(2)}"
}

pub fn exact_clock(second: Int) -> Text { "{clock(second)}:{(second % minute).zero_pad(2)}" }

pub fn period(from: Int, to: Int) -> Text { "{clock(from)}–{clock(to)}" }

expect exact_clock(9 * hour + 5 * minute + 7) == "09:05:07"
expect period(0, 24 * hour) == "00:00–24:00"
