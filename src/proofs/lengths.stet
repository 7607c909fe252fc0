// Lemmas about the lengths of moves in the plane. They compare squares, so they need no roots.

// Whether a move that goes so far across and down is no longer than `limit`.
pub spec fn is_within(across: Int, down: Int, limit: Int) -> Bool {
  opaque

  limit >= 0 and across * across + down * down <= limit * limit
}

// The triangle inequality.
pub proof fn moves_add(a_x: Int, a_y: Int, a: Int, b_x: Int, b_y: Int, b: Int) {
  require is_within(a_x, a_y, a), is_within(b_x, b_y, b)
  claim is_within(a_x + b_x, a_y + b_y, a + b)

  spec along = a_x * b_x + a_y * b_y
  spec aside = a_x * b_y - a_y * b_x

  // Lagrange's identity, which limits how far one move can go along the other.
  prove along * along + aside * aside == (a_x * a_x + a_y * a_y) * (b_x * b_x + b_y * b_y)
  products_grow(a_x * a_x + a_y * a_y, a * a, b_x * b_x + b_y * b_y, b * b)
  square_is_not_negative(aside)
  roots_keep_order(along, a * b)
}

pub proof fn move_scales(across: Int, down: Int, limit: Int, factor: Int, most: Int) {
  require is_within(across, down, limit), -most <= factor <= most
  claim is_within(across * factor, down * factor, limit * most)

  products_grow(factor.abs(), most, factor.abs(), most)
}

pub proof fn limit_grows(across: Int, down: Int, limit: Int, larger: Int) {
  require is_within(across, down, limit), limit <= larger
  claim is_within(across, down, larger)
}

pub proof fn within_each_axis(across: Int, down: Int, limit: Int) {
  require is_within(across, down, limit)
  claim -limit <= across <= limit and -limit <= down <= limit
}

// A move that is at most 2 along each axis is at most 3 long.
pub proof fn within_a_square(across: Int, down: Int, third: Int) {
  require -2 * third <= across <= 2 * third, -2 * third <= down <= 2 * third
  claim is_within(across, down, 3 * third)
}

pub proof fn products_grow(a: Int, larger_a: Int, b: Int, larger_b: Int) {
  require 0 <= a <= larger_a, 0 <= b <= larger_b
  claim 0 <= a * b <= larger_a * larger_b
}

proof fn square_is_not_negative(n: Int) { claim n * n >= 0 }

proof fn roots_keep_order(n: Int, limit: Int) {
  require limit >= 0, n * n <= limit * limit
  claim -limit <= n <= limit
}
