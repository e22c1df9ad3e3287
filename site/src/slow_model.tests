// The brief, worked out in the slowest and plainest way. It calls none of the code that it checks,
// and none of the spec functions that the proofs rest on, so keep it that way.
import ./calls { Call }

// `load` is the busiest hour's talk, in hundredths of a second.
pub data Figures { peak: Int, peak_at: Int, busy_start: Int, load: Int, lines: Int }

// The hour at which the day ends, which is 25 for 01:00 next day.
pub fn day_end(calls: [Call]) -> Int {
  var end = 24
  while calls.any(call => call.end > end * 3600) { end += 1 }
  end
}

// The unbroken stretches of chosen time, in seconds. The days are in order, and the first is day 0.
fn stretches(days: [Int], from: Int, to: Int) -> List<(Int, Int)> {
  var found = List<(Int, Int)>()
  for day in days {
    (start, end) = ((day * 24 + from) * 3600, (day * 24 + to) * 3600)
    if found.size > 0 and found[found.size - 1].1 == start {
      found[found.size - 1].1 = end
    } else {
      found.push((start, end))
    }
  }

  found
}

// The hours run from one o'clock up to a later one, and the target is in hundredths of a percent.
// Talk grows by `percent` in the `growing` office, or in all of them if there's none.
pub fn figures_for(
  calls: [Call],
  from: Int,
  to: Int,
  target: Int,
  percent: Int = 0,
  growing: Text? = none,
) -> Figures {
  figures_on_days(calls, [0], from, to, target, percent, growing)
}

pub fn figures_on_days(
  calls: [Call],
  days: [Int],
  from: Int,
  to: Int,
  target: Int,
  percent: Int = 0,
  growing: Text? = none,
) -> Figures {
  weighted = calls.map(call => {
    weight = if (growing else call.office) == call.office { 100 + percent } else { 100 }
    (Int(call.start), Int(call.end), weight)
  })

  chosen = stretches(days, from, to)
  var peak = 0, peak_at = chosen[0].0, load = 0, busy_start = chosen[0].0
  for (opens, closes) in chosen {
    // The count only rises as a call starts.
    for second in calls.map(call => max(Int(call.start), opens)).sorted() {
      count = calls.count(call => call.start <= second and second < call.end)
      if second < closes and count > peak { (peak, peak_at) = (count, second) }
    }

    for start in opens..=closes - 3600 by 60 {
      counted = weighted.sum(
        ((begins, ends, weight)) => weight * max(0, min(ends, start + 3600) - max(begins, start))
      )
      if counted > load { (load, busy_start) = (counted, start) }
    }
  }

  Figures { peak, peak_at, busy_start, load, lines: lines_for(load, target) }
}

// The textbook's recurrence. The margin lets a chance that equals the target survive rounding.
pub fn lines_for(load: Int, target: Int) -> Int {
  erlangs = F64(load) / 360_000.0
  var lines = 0, chance = 1.0
  while load > 0 and chance > F64(target) / 10_000.0 + 1e-13 {
    lines += 1
    chance = erlangs * chance / (F64(lines) + erlangs * chance)
  }

  lines
}

// Of the calls that begin in some stretches, how many find every line busy, and how many there
// are. Calls that begin together are tried in the file's order.
pub fn turned_away(calls: [Call], lines: Int, counted: [(Int, Int)]) -> (Int, Int) {
  var ends = List<Int>(), refused = 0, made = 0
  for call in calls.sorted_by(it => it.start) {
    ends.retain(end => end > call.start)
    is_busy = ends.size == lines
    if not is_busy { ends.push(call.end) }
    if counted.any(((from, to)) => from <= call.start and call.start < to) {
      made += 1
      if is_busy { refused += 1 }
    }
  }

  (refused, made)
}

// The numbers in the caution of a rush, or none if there's no rush. They're the recommended lines,
// each count that's over the target, and the fewest lines on which none is. Of several days, only
// the worst is counted, and its date follows, where the first day is the 1st.
pub fn rush_numbers(
  calls: [Call],
  from: Int,
  to: Int,
  target: Int,
  days: [Int] = [0],
  percent: Int = 0,
  growing: Text? = none,
) -> List<Int> {
  pool = figures_on_days(calls, days, from, to, target, percent, growing)
  periods: List<List<(Int, Int)>> = [
    [(pool.busy_start, pool.busy_start + 3600)],
    stretches(days, from, to),
  ]
  each_day: List<List<(Int, Int)>> = if days.size > 1 {
    days.map(day => stretches([day], from, to))
  } else {
    []
  }

  var worst = List<Int>(), worst_share = 0.0
  for place, counted in each_day {
    [refused, made] = counts_over(calls, pool.lines, [counted], target) else continue
    if F64(refused) / F64(made) > worst_share {
      (worst, worst_share) = ([refused, made, days[place] + 1], F64(refused) / F64(made))
    }
  }

  over = counts_over(calls, pool.lines, periods, target) + worst
  if over.is_empty() { return [] }

  var enough = 0
  while not counts_over(calls, enough, periods + each_day, target).is_empty() { enough += 1 }
  [pool.lines] + over + [enough]
}

fn counts_over(calls: [Call], lines: Int, periods: [List<(Int, Int)>], target: Int) -> List<Int> {
  var over = List<Int>()
  for counted in periods {
    (refused, made) = turned_away(calls, lines, counted)
    if refused * 10_000 > made * target { over.append([refused, made]) }
  }

  over
}
