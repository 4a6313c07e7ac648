// How large arithmetic on points can make them. The prover only follows ranges that are under 1e60
// by itself, so these rest on the fact that rounding keeps numbers in order.
part of geometry

proof fn sum_is_between(a: F64, b: F64, low: F64, high: F64) {
  require low.is_finite(), high.is_finite(), low <= a <= high, low <= b <= high
  claim low + low <= a + b <= high + high
  claim low - high <= a - b <= high - low

  prove low + low <= low + b <= a + b <= high + b <= high + high
  prove low - high <= low - b <= a - b <= high - b <= high - low
}

// Whether a sum or a difference of numbers that are within `limit` of 0 is within `wider` of it.
pub spec fn has_room(limit: F64, wider: F64) -> Bool {
  (limit.is_finite() and wider.is_finite() and limit <= wider)
    and (-wider <= -limit + -limit and limit + limit <= wider)
    and (-wider <= -limit - limit and limit - -limit <= wider)
}

pub proof fn sum_is_within(a: Point, b: Point, limit: F64, wider: F64) {
  require has_room(limit, wider), is_within(a, limit), is_within(b, limit)
  claim is_within(a + b, wider) and is_within(a - b, wider)

  sum_is_between(a.x, b.x, -limit, limit)
  sum_is_between(a.y, b.y, -limit, limit)
}

pub proof fn mix_is_within(from: Point, to: Point, fraction: F64, limit: F64) {
  require has_room(limit, 2.0 * limit), has_room(2.0 * limit, 4.0 * limit)
  require is_within(from, limit), is_within(to, limit), 0.0 <= fraction <= 1.0
  claim is_within(mix(from, to, fraction), 4.0 * limit)

  sum_is_within(to, from, limit, 2.0 * limit)
  prove is_within((to - from) * fraction, 2.0 * limit)
  sum_is_within(from, (to - from) * fraction, 2.0 * limit, 4.0 * limit)
}
