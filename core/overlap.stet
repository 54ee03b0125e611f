// How the blocks of tables of different sizes line up.
//
// A key's block is chosen by its hash as a fraction of the table. So block i of n has the keys from
// i / n up to (i + 1) / n, and two blocks can only share keys if those ranges overlap.

// Returns the range of another table's blocks that overlap one block of this one.
pub fn overlapping(index: Size, count: Size, other_count: Size) -> (Size, Size) {
  proved require index < count
  claim result.1 <= other_count
  claim every other in 0..other_count {
    overlaps(index, count, other, other_count) == (result.0 <= other < result.1)
  }

  from = other_count.mul_div(index, count, :floor) else never
  to = other_count.mul_div(index + 1, count, :ceiling) else never
  (from, to)
}

// Whether block i of n overlaps block j of m.
pub spec fn overlaps(i: Int, n: Int, j: Int, m: Int) -> Bool {
  opaque
  i * m < (j + 1) * n and j * n < (i + 1) * m
}

pub spec fn divides(part: Int, whole: Int) -> Bool {
  opaque

  claim if part == whole > 0 { result }

  part > 0 and whole % part == 0
}

pub proof fn at_one_size(n: Int) {
  require n > 0
  claim every i in 0..n {
    every j in 0..n { overlaps(i, n, j, n) == (i == j) }
  }
}

// Returns the block of m that has a fraction.
pub spec fn block_at(numerator: Int, denominator: Int, m: Int) -> Int {
  opaque

  require 0 <= numerator < denominator, m > 0
  claim 0 <= result < m
  claim result * denominator <= numerator * m < (result + 1) * denominator

  numerator * m / denominator
}

// The blocks that have one fraction overlap.
pub proof fn sharing_a_fraction(numerator: Int, denominator: Int, i: Int, n: Int, j: Int, m: Int) {
  require denominator > 0, n > 0, m > 0
  require i * denominator <= numerator * n < (i + 1) * denominator
  require j * denominator <= numerator * m < (j + 1) * denominator
  claim overlaps(i, n, j, m)
}

// Where two blocks overlap, a table of any size has a block that overlaps both.
pub proof fn one_between(i: Int, n: Int, j: Int, m: Int, count: Int) {
  require 0 <= i < n, 0 <= j < m, count > 0, overlaps(i, n, j, m)
  claim any k in 0..count { overlaps(i, n, k, count) and overlaps(k, count, j, m) }

  if i * m >= j * n {
    spec k = block_at(i, n, count)
    sharing_a_fraction(i, n, i, n, k, count)
  } else {
    spec k = block_at(j, m, count)
    sharing_a_fraction(j, m, i, n, k, count)
  }
}

// If one of the other two counts divides the middle one, block k lies inside that table's block.
pub proof fn through_a_multiple(i: Int, n: Int, k: Int, count: Int, j: Int, m: Int) {
  require n > 0, count > 0, m > 0, divides(n, count) or divides(m, count)
  require overlaps(i, n, k, count), overlaps(k, count, j, m)
  claim overlaps(i, n, j, m)

  if divides(n, count) {
    lying_inside(i, n, k, count, j, m)
  } else {
    lying_inside(j, m, k, count, i, n)
  }
}

proof fn lying_inside(i: Int, n: Int, k: Int, count: Int, j: Int, m: Int) {
  require count > 0, m > 0, divides(n, count)
  require overlaps(i, n, k, count), overlaps(k, count, j, m)
  claim overlaps(i, n, j, m)

  spec times = count / n
  prove count == times * n and times > 0
  if k < i * times { mul_monotonic(k + 1, i * times, n) }
  if k >= (i + 1) * times { mul_monotonic((i + 1) * times, k, n) }
  mul_monotonic(i * times, k, m)
  mul_monotonic(k + 1, (i + 1) * times, m)
  if i * m >= (j + 1) * n { mul_monotonic((j + 1) * n, i * m, times) }
  if j * n >= (i + 1) * m { mul_monotonic((i + 1) * m, j * n, times) }
}

pub proof fn in_bytes(n: Int, m: Int) {
  require n > 0, m > 0
  claim divides(n, m) == ((m * 64) % (n * 64) == 0)
}

pub proof fn inside_just_one(i: Int, n: Int, k: Int, count: Int) {
  require 0 <= i < n, count > 0, divides(n, count), overlaps(i, n, k, count)
  claim every other in 0..n {
    if overlaps(other, n, k, count) { other == i }
  } by {
    lying_inside(other, n, k, count, i, n)
  }
}

// If each block has at least as much as every block that it overlaps, its table's mean is as high.
pub proof fn mean_is_as_high(ours: [Int], theirs: [Int]) {
  spec n = ours.size
  spec m = theirs.size

  require n > 0, m > 0
  require every i in 0..n {
    every j in 0..m {
      if overlaps(i, n, j, m) { ours[i] >= theirs[j] }
    }
  }

  claim ours.sum() * m >= theirs.sum() * n

  // Stretch both to n * m items, and compare those one by one.
  stretched_is_as_high(ours, theirs, n * m)
  stretched_in_full(ours, m, n - 1, m)
  stretched_in_full(theirs, n, m - 1, n)
}

// Returns the sum of the first few items of a list in which each item is repeated.
spec fn stretched_sum(items: [Int], times: Int, count: Int) -> Int {
  require times > 0

  if count <= 0 { return 0 }
  stretched_sum(items, times, count - 1) + (items.get((count - 1) / times) else 0)
}

proof fn stretched_in_full(items: [Int], times: Int, index: Int, repeats: Int) {
  require times > 0, 0 <= index < items.size, 0 <= repeats <= times
  decreases (index, repeats)
  claim stretched_sum(items, times, index * times + repeats)
    == items[..index].sum() * times + items[index] * repeats

  if repeats > 0 {
    stretched_in_full(items, times, index, repeats - 1)
  } else if index > 0 {
    stretched_in_full(items, times, index - 1, times)
  }
}

proof fn stretched_is_as_high(ours: [Int], theirs: [Int], count: Int) {
  spec n = ours.size
  spec m = theirs.size

  require n > 0, m > 0, 0 <= count <= n * m
  require every i in 0..n {
    every j in 0..m {
      if overlaps(i, n, j, m) { ours[i] >= theirs[j] }
    }
  }

  claim stretched_sum(ours, m, count) >= stretched_sum(theirs, n, count)

  if count > 0 {
    stretched_is_as_high(ours, theirs, count - 1)

    // The items at one position come from blocks that overlap.
    prove overlaps((count - 1) / m, n, (count - 1) / n, m)
  }
}
