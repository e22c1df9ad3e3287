// How times and amounts are written on the page.
import ./calls { hour, minute }

pub fn clock(second: Int) -> Text {
  "{(second / hour).zero_pad(2)}:{(second / minute % 60).zero_pad(2)}"
}

pub fn exact_clock(second: Int) -> Text { "{clock(second)}:{(second % minute).zero_pad(2)}" }

pub fn period(from: Int, to: Int) -> Text { "{clock(from)}–{clock(to)}" }

// A chance is in hundredths of a percent.
pub fn percent(chance: Int) -> Text {
  if chance % 100 == 0 { return "{chance / 100}%" }
  "{(F64(chance) / 100.0).to_fixed(if chance % 10 == 0 { 1 } else { 2 })}%"
}

// The traffic of an hour that has this many seconds of talk.
pub fn erlangs(talk: Int) -> Text { (F64(talk) / F64(hour)).to_fixed(2) }

expect [0, 7, 50, 100, 101].map(percent) == ["0%", "0.07%", "0.5%", "1%", "1.01%"]
expect erlangs(5400) == "1.50"
expect exact_clock(9 * hour + 5 * minute + 7) == "09:05:07"
expect period(0, 24 * hour) == "00:00–24:00"
