// How much more talk a customer expects than was recorded.
import ./calls { Call, hour, talk_time }

pub type Percent = Int where 0 <= it <= 100

pub fn read_percent(entry: Str) -> Percent? {
  figure = entry.trim().strip_suffix("%") else entry
  Percent.of(try figure.trim().parse_digits(10))
}

// With no office, they all grow.
pub data Growth { percent: Percent = 0, office: Text? = none }

pub fn Growth.applies_to(self, office: Str) -> Bool {
  if @office is some(growing) { growing == office } else { true }
}

pub spec fn growing_calls(calls: [Call], growth: Growth) -> [Call] {
  calls.filter(call => growth.office is none or growth.office == call.office)
}

// An hour's talk in hundredths of a second. At 20%, a growing office's second counts for 120.
pub spec fn hour_load(calls: [Call], growth: Growth, start: Int) -> Int {
  100 * talk_time(calls, start, start + hour)
    + growth.percent * talk_time(growing_calls(calls, growth), start, start + hour)
}

// No office grows by more under the first than under the second.
pub spec fn is_no_more_growth(less: Growth, more: Growth) -> Bool {
  less.percent == 0
    or (less.percent <= more.percent and (more.office is none or more.office == less.office))
}

pub proof fn more_growth_is_more_load(calls: [Call], less: Growth, more: Growth, start: Int) {
  require is_no_more_growth(less, more)
  claim hour_load(calls, less, start) <= hour_load(calls, more, start)
}

pub proof fn growth_at_most_doubles_the_load(calls: [Call], growth: Growth, start: Int) {
  spec recorded = talk_time(calls, start, start + hour)
  claim 100 * recorded <= hour_load(calls, growth, start) <= 200 * recorded
}

// All of a growing office's talk grows, and none of another's.
pub proof fn an_office_grows_whole_or_not_at_all(
  calls: [Call],
  office: Text,
  growth: Growth,
  start: Int,
) {
  require every call in calls { call.office == office }
  claim hour_load(calls, growth, start)
    == talk_time(calls, start, start + hour)
      * (if growth.applies_to(office) { 100 + growth.percent } else { 100 })
}

pub spec fn has_no_effect(growth: Growth, calls: [Call]) -> Bool {
  growth.percent == 0
    or (growth.office is some(name) and every call in calls { call.office != name })
}

pub proof fn with_no_effect_the_load_is_as_recorded(calls: [Call], growth: Growth, start: Int) {
  require has_no_effect(growth, calls)
  claim hour_load(calls, growth, start) == 100 * talk_time(calls, start, start + hour)
}
