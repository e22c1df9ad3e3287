// The algebra behind erlang.stet's rules, with each fraction multiplied out.
part of erlang

proof fn denominator_outgrows_numerator(load: Int, lines: Int) {
  require load >= 0 and lines >= 0
  claim denominator(load, lines) * load <= denominator(load, lines + 1)

  if lines > 0 { denominator_outgrows_numerator(load, lines - 1) }
}

// One over the chance on a line more is 1 + lines / erlangs times what it was. These two carry
// `lines_by_bounds` through that step.
proof fn rounding_down_stays_below(load: Int, lines: Int, low: Int) {
  require load > 0 and lines >= 0 and low >= 0
  require low * numerator(load, lines) <= bounds_scale * denominator(load, lines)
  claim (bounds_scale + low * ((lines + 1) * one_erlang) / load) * numerator(load, lines + 1)
    <= bounds_scale * denominator(load, lines + 1)

  time = (lines + 1) * one_erlang
  prove low * time / load * load * numerator(load, lines) <= low * time * numerator(load, lines)
}

proof fn rounding_up_stays_above(load: Int, lines: Int, high: Int) {
  require load > 0 and lines >= 0 and high >= 0
  require bounds_scale * denominator(load, lines) <= high * numerator(load, lines)
  claim bounds_scale * denominator(load, lines + 1)
    <= (bounds_scale + high * ((lines + 1) * one_erlang) / load + 1) * numerator(load, lines + 1)

  time = (lines + 1) * one_erlang
  prove high * time <= (high * time / load + 1) * load
  prove bounds_scale * denominator(load, lines) * time <= high * time * numerator(load, lines)
}

proof fn a_small_upper_bound_misses(load: Int, lines: Int, high: Int, target: Target) {
  require load > 0 and lines >= 0 and high * target < bounds_scale * certain
  require bounds_scale * denominator(load, lines) <= high * numerator(load, lines)
  claim not meets(load, lines, target)
}

// A fraction that's at most one which is within a target is within it too.
proof fn fractions_chain(top: Int, bottom: Int, next_top: Int, next_bottom: Int, target: Target) {
  require bottom > 0 and next_bottom > 0 and top * next_bottom <= next_top * bottom
  claim if next_top * certain <= next_bottom * target { top * certain <= bottom * target }
}

proof fn chance_grows_with_load(less: Int, load: Int, lines: Int) {
  require 0 <= less <= load and lines >= 0
  claim numerator(less, lines) * denominator(load, lines)
    <= numerator(load, lines) * denominator(less, lines)

  if lines > 0 {
    chance_grows_with_load(less, load, lines - 1)
    prove numerator(less, lines) * denominator(load, lines - 1)
      <= numerator(load, lines) * denominator(less, lines - 1)
  }
}

// A group loses its load times its chance of a busy signal. This is what's lost in all by load a on
// n lines and load b on m others, times both of their denominators.
spec fn lost_apart(a: Int, n: Int, b: Int, m: Int) -> Int {
  a * numerator(a, n) * denominator(b, m) + b * numerator(b, m) * denominator(a, n)
}

spec fn pool_loses_no_more(a: Int, n: Int, b: Int, m: Int) -> Bool {
  (a + b) * numerator(a + b, n + m) * denominator(a, n) * denominator(b, m)
    <= lost_apart(a, n, b, m) * denominator(a + b, n + m)
}

proof fn the_pool_is_within(a: Int, n: Int, b: Int, m: Int, target: Target) {
  require a >= 0 and n >= 0 and b >= 0 and m >= 0 and a + b > 0
  require meets(a, n, target) and meets(b, m, target)
  claim numerator(a + b, n + m) * certain <= denominator(a + b, n + m) * target

  // The first group loses at most the target's share of its load.
  prove a * numerator(a, n) * denominator(b, m) * certain
    <= a * denominator(a, n) * denominator(b, m) * target

  // So does the second, and the pool loses no more than the two together.
  prove b * numerator(b, m) * denominator(a, n) * certain
    <= b * denominator(a, n) * denominator(b, m) * target

  a_pool_loses_no_more(a, n, b, m)
  fractions_chain(
    numerator(a + b, n + m),
    denominator(a + b, n + m),
    lost_apart(a, n, b, m),
    (a + b) * denominator(a, n) * denominator(b, m),
    target,
  )
}

// By induction on the lines. Taking one from each group in turn gives two bounds, which add up to
// this.
proof fn a_pool_loses_no_more(a: Int, n: Int, b: Int, m: Int) {
  require a >= 0 and n >= 0 and b >= 0 and m >= 0
  claim pool_loses_no_more(a, n, b, m)
  decreases n + m

  if n > 0 { a_pool_loses_no_more(a, n - 1, b, m) }
  if m > 0 { a_pool_loses_no_more(b, m - 1, a, n) }
  if n + m > 0 {
    one_groups_bound(a, n, b, m)
    one_groups_bound(b, m, a, n)
  }
}

// With a line fewer, the pool's loss times the load that this group carries is at most the group's
// time on its lines times what the two groups lose apart.
proof fn one_groups_bound(a: Int, n: Int, b: Int, m: Int) {
  require a >= 0 and n >= 0 and b >= 0 and m >= 0
  require n == 0 or pool_loses_no_more(a, n - 1, b, m)
  claim numerator(a + b, n + m) * a * (denominator(a, n) - numerator(a, n)) * denominator(b, m)
    <= n * one_erlang * lost_apart(a, n, b, m) * denominator(a + b, n + m - 1)

  if n > 0 {
    denominator_outgrows_numerator(a, n - 1)
    prove a * lost_apart(a, n - 1, b, m) <= lost_apart(a, n, b, m)
    prove numerator(a + b, n + m) * denominator(a, n - 1) * denominator(b, m)
      <= lost_apart(a, n - 1, b, m) * denominator(a + b, n + m - 1)
    prove a * numerator(a + b, n + m) * denominator(a, n - 1) * denominator(b, m)
      <= lost_apart(a, n, b, m) * denominator(a + b, n + m - 1)
  }
}
