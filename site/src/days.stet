// A customer's days: which are chosen, and which one a second falls on. The first is day 0, and
// undated records have only that.
import ./calls { Call, day, latest_end }

// Dated records run to the last date with talk. A call that ends at midnight has none after it.
pub spec fn is_day_count(calls: [Call], count: Int) -> Bool {
  count >= 1
    and (every call in calls { call.end <= count * day })
    and (count == 1 or any call in calls { call.end > (count - 1) * day })
}

pub fn count_days(calls: [Call]) -> Int {
  claim is_day_count(calls, result)

  max(1, latest_end(calls).ceil_div(day))
}

// The second at which a day begins.
pub fn midnight_of(day_index: Int) -> Int { day_index * day }

pub type Days { pub readonly is_chosen: List<Bool> }
  // At least one stays chosen.
  claim @is_chosen.has(true)

pub fn Days.all(count: Int) -> Days {
  require count >= 1
  claim result.is_chosen.size == count and every is_chosen in result.is_chosen { is_chosen }

  Days { is_chosen: List.filled(count, true) }
}

pub fn Days.alone(wanted: Int, count: Int) -> Days {
  require 0 <= wanted < count
  claim result.is_chosen.size == count
  claim every index, is_chosen in result.is_chosen { is_chosen == (index == wanted) }

  Days { is_chosen: List.filled_by(count, index => index == wanted) }
}

// How many days there are, chosen or not.
pub fn Days.count(self) -> Int { @is_chosen.size }

pub fn Days.are_all_chosen(self) -> Bool { not @is_chosen.has(false) }

// The index of the day that a second falls on. The last day has all that comes after it, since an
// undated day runs on past midnight.
pub fn Days.day_of(self, second: Int) -> Int {
  require second >= 0
  claim 0 <= result < @is_chosen.size and result * day <= second
  claim second < (result + 1) * day or result == @is_chosen.size - 1

  min(second / day, @count() - 1)
}

// How long after its day's midnight a second comes. In an undated day, that may be over 24 hours.
pub fn Days.time_of_day(self, second: Int) -> Int { second - midnight_of(@day_of(second)) }

// Leaves a day out, or puts it back. It returns false if that's the only chosen day, which stays.
pub fn Days.toggle(edit self, wanted: Int) -> Bool {
  require 0 <= wanted < @is_chosen.size
  claim result == any index, is_chosen in old @is_chosen { is_chosen and index != wanted }
  claim @is_chosen.size == old @is_chosen.size
  claim every index, is_chosen in @is_chosen {
    (is_chosen != (old @is_chosen)[index]) == (result and index == wanted)
  }

  for index in 0..@is_chosen.size {
    if @is_chosen[index] and index != wanted {
      @is_chosen[wanted] = not @is_chosen[wanted]
      return true
    }
  }

  false
}
