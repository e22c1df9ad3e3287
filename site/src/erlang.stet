// The Erlang B formula gives the chance that a caller finds every line busy. For A erlangs offered
// to n lines, that's (A^n / n!) / (1 + A + A^2 / 2! + … + A^n / n!).
//
// Here A is talk / 3600. Multiplying the top and the bottom by n! × 3600^n leaves two whole
// numbers, so the chance is an exact fraction, and no rounding can tip a recommendation.
import big { Integer }
import ./calls { hour }

part proofs/erlang

// Chances are in hundredths of a percent.
pub const certain = 10_000

// No number of lines makes a busy signal impossible, so a target can't be zero.
pub type Target = Int where 1 <= it < certain

spec fn numerator(talk: Int, lines: Int) -> Int {
  claim if talk >= 0 { result >= 0 }

  if lines <= 0 { 1 } else { numerator(talk, lines - 1) * talk }
}

spec fn denominator(talk: Int, lines: Int) -> Int {
  claim if talk >= 0 { result >= 1 }

  if lines <= 0 {
    1
  } else {
    denominator(talk, lines - 1) * (lines * hour) + numerator(talk, lines)
  }
}

// With no calls, nobody hears a busy signal, even on no lines.
pub spec fn meets(talk: Int, lines: Int, target: Int) -> Bool {
  talk == 0 or numerator(talk, lines) * certain <= denominator(talk, lines) * target
}

pub spec fn is_fewest(talk: Int, lines: Int, target: Int) -> Bool {
  lines >= 0
    and meets(talk, lines, target)
    and every fewer in 0..lines { not meets(talk, fewer, target) }
}

// The formula's value for one number of lines.
type Blocking { talk: Int, lines: Int, top: Integer, bottom: Integer }
  claim @talk >= 0 and @lines >= 0
  claim @top.value() == numerator(@talk, @lines) and @bottom.value() == denominator(@talk, @lines)

fn Blocking.new(talk: Int) -> Blocking {
  require talk >= 0

  Blocking { talk, lines: 0, top: Integer.from_int(1), bottom: Integer.from_int(1) }
}

fn Blocking.add_line(edit self) {
  @lines += 1
  @top = @top.mul_int(@talk)
  @bottom = @bottom.mul_int(@lines * hour).add(@top)
}

fn Blocking.is_within(self, target: Target) -> Bool {
  claim result == meets(@talk, @lines, target)

  @talk == 0 or @top.mul_int(certain).compare(@bottom.mul_int(target)) <= 0
}

// A chance is rounded up, so that lines which miss a target by a hair never seem to meet it.
pub spec fn is_chance(talk: Int, lines: Int, chance: Int) -> Bool {
  chance >= 0 and meets(talk, lines, chance) and (chance == 0 or not meets(talk, lines, chance - 1))
}

fn Blocking.chance(self) -> Int {
  claim is_chance(@talk, @lines, result)

  if @talk == 0 { return 0 }
  division = @top.mul_int(certain).div_rem_floor(@bottom) else panic("the bottom is at least 1")
  whole = division.quotient.to_int() else panic("a chance is at most certain")
  if division.remainder.is_zero() { whole } else { whole + 1 }
}

// The chance of a busy signal on each number of lines from `fewest` to `most`.
pub fn busy_chances(talk: Int, fewest: Int, most: Int) -> List<Int> {
  require talk >= 0 and 0 <= fewest <= most
  claim result.size == most - fewest + 1
  claim every extra, chance in result { is_chance(talk, fewest + extra, chance) }

  var blocking = Blocking(talk), chances = List<Int>()
  while blocking.lines < fewest { blocking.add_line() }
  while blocking.lines <= most {
    chances.push(blocking.chance())
    blocking.add_line()
  }

  chances
}

pub fn busy_chance(talk: Int, lines: Int) -> Int {
  require talk >= 0 and lines >= 0
  claim is_chance(talk, lines, result)

  busy_chances(talk, lines, lines)[0]
}

pub fn lines_needed(talk: Int, target: Target) -> Int {
  require talk >= 0
  claim is_fewest(talk, result, target)

  // Nobody who makes calls is left without a line, and nobody who makes none is sold one.
  claim (result == 0) == (talk == 0)

  if lines_by_bounds(talk, target) is some(lines) { return lines }

  var blocking = Blocking(talk)
  while not blocking.is_within(target) { blocking.add_line() }
  blocking.lines
}

const bounds_scale: i128 = 1_000_000_000_000_000_000

// The exact fraction gains digits with each line, which is slow for thousands of them. So this
// keeps just a lower and an upper bound on one over the chance, to 18 decimal places. It gives none
// if they leave any doubt, as when a chance equals the target.
fn lines_by_bounds(talk: Int, target: Target) -> Int? {
  require talk >= 0
  claim if result is some(fewest) { is_fewest(talk, fewest, target) }

  if talk == 0 { return 0 }
  var lines = 0, low = bounds_scale, high = bounds_scale
  while high * target < bounds_scale * certain {
    // One over the chance is at least `low`.
    invariant low * numerator(talk, lines) <= bounds_scale * denominator(talk, lines)

    // And it's at most `high`.
    invariant bounds_scale * denominator(talk, lines) <= high * numerator(talk, lines)

    proof rounding_down_stays_below(talk, lines, low)
    proof rounding_up_stays_above(talk, lines, high)
    proof a_small_upper_bound_misses(talk, lines, high, target)
    lines += 1
    low = bounds_scale + low * (lines * hour) / talk
    high = bounds_scale + high * (lines * hour) / talk + 1
  }

  if low * target >= bounds_scale * certain { lines } else { none }
}

// Lines that meet a target have the time to carry all the talk but the target's share of it.
pub proof fn the_talk_fits(talk: Size, lines: Size, target: Target) {
  claim if meets(talk, lines, target) { talk * (certain - target) <= lines * hour * certain }
}

// Renting a spare line never makes things worse.
pub proof fn another_line_never_hurts(talk: Size, lines: Size, target: Target) {
  claim if meets(talk, lines, target) { meets(talk, lines + 1, target) }

  denominator_outgrows_numerator(talk, lines)
}

// Lines that meet a target for some traffic meet it for less.
pub proof fn less_talk_never_hurts(less: Int, talk: Int, lines: Int, target: Target) {
  require 0 <= less <= talk and lines >= 0
  claim if meets(talk, lines, target) { meets(less, lines, target) }

  chance_grows_with_talk(less, talk, lines)
  fractions_chain(
    numerator(less, lines),
    denominator(less, lines),
    numerator(talk, lines),
    denominator(talk, lines),
    target,
  )
}

// Two groups that each meet a target still meet it when they pool their talk and their lines.
pub proof fn sharing_never_hurts(a: Int, n: Int, b: Int, m: Int, target: Target) {
  require a >= 0 and n >= 0 and b >= 0 and m >= 0
  require meets(a, n, target) and meets(b, m, target)
  claim meets(a + b, n + m, target)

  if a + b > 0 { the_pool_is_within(a, n, b, m, target) }
}
