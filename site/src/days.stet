// Which of a customer's days are chosen. The first is day 0, and undated records have only that.
import ./calls { Call, day, latest_end }

// Dated records run to the last date with talk. A call that ends at midnight has none after it.
pub spec fn is_day_count(calls: [Call], count: Int) -> Bool {
  count >= 1
    and (every call in calls { call.end <= count * day })
    and (count == 1 or any call in calls { call.end > (count - 1) * day })
}

pub fn count_days(calls: [Call]) -> Int {
  claim is_day_count(calls, result)

  max(1, latest_end(calls).ceil_div(day))
}

pub type Days { pub readonly chosen: List<Bool> }
  // At least one stays chosen.
  claim @chosen.has(true)

pub fn Days.all(count: Int) -> Days {
  require count >= 1
  claim result.chosen.size == count and every is_chosen in result.chosen { is_chosen }

  Days { chosen: List.filled(count, true) }
}

pub fn Days.alone(wanted: Int, count: Int) -> Days {
  require 0 <= wanted < count
  claim result.chosen.size == count
  claim every index, is_chosen in result.chosen { is_chosen == (index == wanted) }

  Days { chosen: List.filled_by(count, index => index == wanted) }
}

// How many days there are, chosen or not.
pub fn Days.count(self) -> Int { @chosen.size }

pub fn Days.are_all_chosen(self) -> Bool { not @chosen.has(false) }

// Leaves a day out, or puts it back. It returns false if that's the only chosen day, which stays.
pub fn Days.toggle(edit self, wanted: Int) -> Bool {
  require 0 <= wanted < @chosen.size
  claim result == any index, is_chosen in old @chosen { is_chosen and index != wanted }
  claim @chosen.size == old @chosen.size
  claim every index, is_chosen in @chosen {
    (is_chosen != (old @chosen)[index]) == (result and index == wanted)
  }

  for index in 0..@chosen.size {
    if @chosen[index] and index != wanted {
      @chosen[wanted] = not @chosen[wanted]
      return true
    }
  }

  false
}
