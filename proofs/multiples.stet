// Why the least common multiple is the least, and other facts about what divides what.

part of multiples

internal proof fn divides_in_turn(a: Int, b: Int, c: Int) {
  require a >= 1, b >= 1, c >= 0, b % a == 0, c % b == 0
  claim c % a == 0
}

proof fn is_least_factor(n: Int, size: Int, alignment: Int, multiple: Int, product: Size) {
  require n >= 0, size >= 1, alignment >= 1, multiple >= 1, multiple % size == 0
  require every m: Size {
    (m % multiple == 0) == (m % size == 0 and m % alignment == 0)
  }

  require product == n * size
  claim multiple / size >= 1 and (n % (multiple / size) == 0) == (product % alignment == 0)

  factor = multiple / size
  division_is_unique(product, multiple, n / factor, n % factor * size)
}

internal proof fn lower_power_divides(a: Positive, b: Positive) {
  require a.is_power_of_two(), b.is_power_of_two(), a <= b
  claim b % a == 0
}

proof fn is_common_multiple(a: Int, b: Int, common: Int, multiple: Int) {
  require a >= 1, b >= 1, common >= 1, a % common == 0, b % common == 0
  require multiple == a / common * b
  claim multiple >= 1 and multiple % a == 0 and multiple % b == 0
  claim multiple == b / common * a
}

// If a smaller common multiple went into this one k times, k * common would divide both numbers.
proof fn is_least(a: Positive, b: Positive, common: Int, multiple: Int, other: Int) {
  require common == a.gcd(b), multiple == a / common * b, multiple == b / common * a
  require multiple >= 1, other >= 1, other % a == 0, other % b == 0, multiple % other == 0
  claim other == multiple

  k = multiple / other
  has_larger_divisor(a, b, common, other, k)
  has_larger_divisor(b, a, common, other, k)
  larger: Positive = common * k

  // A number that divides both also divides their greatest common divisor.
  prove common % larger == 0
  prove k == 1  // No common divisor is greater than the greatest.
}

proof fn has_larger_divisor(a: Int, b: Int, common: Int, other: Int, k: Int) {
  require a >= 1, b >= 1, common >= 1, other >= 1, k >= 1
  require a % common == 0, other % b == 0, a / common * b == other * k
  claim a % (common * k) == 0 and common * k <= a

  multiply_both_sides(other, other / b * b, k)
}
