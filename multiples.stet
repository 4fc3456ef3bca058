// The arithmetic of alignments, which needn't be powers of two.

part proofs/multiples

must not panic

type Positive = Int where 1 <= it < 1 << 31

// Small enough that any Positive times it is a Size.
type Small = Int where 1 <= it <= 1 << 24

internal fn least_common_multiple(a: Positive, b: Positive) -> Int {
  claim a <= result <= a * b and result % a == 0 and result % b == 0
  claim every n: Size { (n % result == 0) == (n % a == 0 and n % b == 0) }

  common = a.gcd(b)
  multiple = b.ceil_div(common) * a  // It divides exactly, but this way it's plainly at least `a`.

  // Both numbers divide it, and then it's shown to divide every other such number.
  proof is_common_multiple(a, b, common, multiple)
  prove every n: Size {
    if n % a == 0 and n % b == 0 { n % multiple == 0 }
  } by {
    is_least(a, b, common, multiple, n.gcd(multiple))
  }

  multiple
}

// Returns the least number that `size` has to be multiplied by to give a multiple of the alignment.
internal fn least_factor(size: Small, alignment: Positive) -> Positive {
  claim every n: Positive { (n % result == 0) == (n * size % alignment == 0) }

  multiple = least_common_multiple(size, alignment)
  prove every n: Positive { (n % (multiple / size) == 0) == (n * size % alignment == 0) } by {
    is_least_factor(n, size, alignment, multiple, n * size)
  }

  multiple / size
}
