// At the largest sizes, an index times a count doesn't fit in 64 bits.
test overlapping {
  0, 1, 7 => (0, 7)
  1, 3, 6 => (2, 4)
  3, 6, 3 => (1, 2)
  1, 5, 3 => (0, 2)
  2, 5, 3 => (1, 2)
  999_999_999_999, 1_000_000_000_001, 1_000_000_000_000 => (999_999_999_998, 1_000_000_000_000)
}
