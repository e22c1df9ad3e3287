// How much more talk a customer expects than was recorded.
import ./calls { Call, hour, talk_time }

pub type Percent = Int where 0 <= it <= 100

pub fn read_percent(entry: Str) -> Percent? {
  figure = entry.trim().strip_suffix("%") else entry
  Percent.of(try figure.trim().parse_digits(10))
}

// With no office, they all grow.
pub data Growth { percent: Percent = 0, office: Text? = none }

pub fn Growth.applies_to(self, office: Str) -> Bool {
  if @office is some(growing) { growing == office } else { true }
}

pub spec fn growing_calls(calls: [Call], growth: Growth) -> [Call] {
  calls.filter(call => growth.office is none or growth.office == call.office)
}

// An hour's talk in hundredths of a second. At 20%, a growing office's second counts for 120.
pub spec fn hour_load(calls: [Call], growth: Growth, start: Int) -> Int {
  100 * talk_time(calls, start, start + hour)
    + growth.percent * talk_time(growing_calls(calls, growth), start, start + hour)
}
