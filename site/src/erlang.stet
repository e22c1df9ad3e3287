// The Erlang B formula gives the chance that a caller finds every line busy. For A erlangs offered
// to n lines, that's (A^n / n!) / (1 + A + A^2 / 2! + … + A^n / n!).
//
// Here A is load / 360,000. Multiplying the top and the bottom by n! × 360,000^n leaves two whole
// numbers, so the chance is an exact fraction, and no rounding can tip a recommendation.
import big { Integer }
import ./calls { hour }

part proofs/erlang

// A load is an hour's talk in hundredths of a second, so that any whole percent of it is exact.
pub const one_erlang = 100 * hour

// Chances are in hundredths of a percent.
pub const certain = 10_000

// No number of lines makes a busy signal impossible, so a target can't be zero.
pub type Target = Int where 1 <= it < certain

spec fn numerator(load: Int, lines: Int) -> Int {
  claim if load >= 0 { result >= 0 }

  if lines <= 0 { 1 } else { numerator(load, lines - 1) * load }
}

spec fn denominator(load: Int, lines: Int) -> Int {
  claim if load >= 0 { result >= 1 }

  if lines <= 0 {
    1
  } else {
    denominator(load, lines - 1) * (lines * one_erlang) + numerator(load, lines)
  }
}

// With no calls, nobody hears a busy signal, even on no lines.
pub spec fn meets(load: Int, lines: Int, target: Int) -> Bool {
  load == 0 or numerator(load, lines) * certain <= denominator(load, lines) * target
}

pub spec fn is_fewest(load: Int, lines: Int, target: Int) -> Bool {
  lines >= 0
    and meets(load, lines, target)
    and every fewer in 0..lines { not meets(load, fewer, target) }
}

// The formula's value for one number of lines.
type Blocking { load: Int, lines: Int, top: Integer, bottom: Integer }
  claim @load >= 0 and @lines >= 0
  claim @top.value() == numerator(@load, @lines) and @bottom.value() == denominator(@load, @lines)

fn Blocking.new(load: Int) -> Blocking {
  require load >= 0

  Blocking { load, lines: 0, top: Integer.from_int(1), bottom: Integer.from_int(1) }
}

fn Blocking.add_line(edit self) {
  @lines += 1
  @top = @top.mul_int(@load)
  @bottom = @bottom.mul_int(@lines * one_erlang).add(@top)
}

fn Blocking.is_within(self, target: Target) -> Bool {
  claim result == meets(@load, @lines, target)

  @load == 0 or @top.mul_int(certain).compare(@bottom.mul_int(target)) <= 0
}

// A chance is rounded up, so that lines which miss a target by a hair never seem to meet it.
pub spec fn is_chance(load: Int, lines: Int, chance: Int) -> Bool {
  chance >= 0 and meets(load, lines, chance) and (chance == 0 or not meets(load, lines, chance - 1))
}

fn Blocking.chance(self) -> Int {
  claim is_chance(@load, @lines, result)

  if @load == 0 { return 0 }
  division = @top.mul_int(certain).div_rem_floor(@bottom) else panic("the bottom is at least 1")
  whole = division.quotient.to_int() else panic("a chance is at most certain")
  if division.remainder.is_zero() { whole } else { whole + 1 }
}

// The chance of a busy signal on each number of lines from `fewest` to `most`.
pub fn busy_chances(load: Int, fewest: Int, most: Int) -> List<Int> {
  require load >= 0 and 0 <= fewest <= most
  claim result.size == most - fewest + 1
  claim every extra, chance in result { is_chance(load, fewest + extra, chance) }

  var blocking = Blocking(load), chances = List<Int>()
  while blocking.lines < fewest { blocking.add_line() }
  while blocking.lines <= most {
    chances.push(blocking.chance())
    blocking.add_line()
  }

  chances
}

pub fn busy_chance(load: Int, lines: Int) -> Int {
  require load >= 0 and lines >= 0
  claim is_chance(load, lines, result)

  busy_chances(load, lines, lines)[0]
}

pub fn lines_needed(load: Int, target: Target) -> Int {
  require load >= 0
  claim is_fewest(load, result, target)

  // Nobody who makes calls is left without a line, and nobody who makes none is sold one.
  claim (result == 0) == (load == 0)

  if lines_by_bounds(load, target) is some(lines) { return lines }

  var blocking = Blocking(load)
  while not blocking.is_within(target) { blocking.add_line() }
  blocking.lines
}

const bounds_scale: i128 = 1_000_000_000_000_000_000

// The exact fraction gains digits with each line, which is slow for thousands of them. So this
// keeps just a lower and an upper bound on one over the chance, to 18 decimal places. It gives none
// if they leave any doubt, as when a chance equals the target.
fn lines_by_bounds(load: Int, target: Target) -> Int? {
  require load >= 0
  claim if result is some(fewest) { is_fewest(load, fewest, target) }

  if load == 0 { return 0 }
  var lines = 0, low = bounds_scale, high = bounds_scale
  while high * target < bounds_scale * certain {
    // One over the chance is at least `low`.
    invariant low * numerator(load, lines) <= bounds_scale * denominator(load, lines)

    // And it's at most `high`.
    invariant bounds_scale * denominator(load, lines) <= high * numerator(load, lines)

    proof rounding_down_stays_below(load, lines, low)
    proof rounding_up_stays_above(load, lines, high)
    proof a_small_upper_bound_misses(load, lines, high, target)
    lines += 1
    low = bounds_scale + low * (lines * one_erlang) / load
    high = bounds_scale + high * (lines * one_erlang) / load + 1
  }

  if low * target >= bounds_scale * certain { lines } else { none }
}

// Lines that meet a target have the time to carry all the load but the target's share of it.
pub proof fn the_load_fits(load: Size, lines: Size, target: Target) {
  claim if meets(load, lines, target) { load * (certain - target) <= lines * one_erlang * certain }
}

// Renting a spare line never makes things worse.
pub proof fn another_line_never_hurts(load: Size, lines: Size, target: Target) {
  claim if meets(load, lines, target) { meets(load, lines + 1, target) }

  denominator_outgrows_numerator(load, lines)
}

// Lines that meet a target for some load meet it for less.
pub proof fn less_load_never_hurts(less: Int, load: Int, lines: Int, target: Target) {
  require 0 <= less <= load and lines >= 0
  claim if meets(load, lines, target) { meets(less, lines, target) }

  chance_grows_with_load(less, load, lines)
  fractions_chain(
    numerator(less, lines),
    denominator(less, lines),
    numerator(load, lines),
    denominator(load, lines),
    target,
  )
}

// Two groups that each meet a target still meet it when they pool their load and their lines.
pub proof fn sharing_never_hurts(a: Int, n: Int, b: Int, m: Int, target: Target) {
  require a >= 0 and n >= 0 and b >= 0 and m >= 0
  require meets(a, n, target) and meets(b, m, target)
  claim meets(a + b, n + m, target)

  if a + b > 0 { the_pool_is_within(a, n, b, m, target) }
}
