// Saved tables depend on all of these answers, so none of them may change. They were worked out
// apart from this package, the hashes by xxHash's own C library.

const wide_seed: u64 = 0xfedc_ba98_7654_3210

fn hash_by_size(size: Size, seed: u64) -> u64 {
  hash_of(List.filled_by(size, i => u8(i % 251)), seed)
}

test hash_by_size {
  0, 0                      => 0xef46_db37_51d8_e999
  0, wide_seed              => 0x7cc8_df76_db89_2f66
  3, 0xffff_ffff_ffff_ffff  => 0x2766_da80_af98_2d5d
  8, wide_seed              => 0x0bb2_30f9_2961_4a9c
  17, wide_seed             => 0x1c3c_e1eb_9aaa_ac71
  31, wide_seed             => 0x229b_67ca_b53c_1565
  32, wide_seed             => 0xc879_dacf_3e55_1984
  33, 0x8000_0000_0000_0000 => 0x7b85_9dfc_afd4_7446
  300, wide_seed            => 0x3cd6_0ffc_4067_a034
  5000, wide_seed           => 0xcf6c_2c67_1485_edc4
  70_000, wide_seed         => 0xa1e3_7f06_443d_e84f
}

// The hash's low bits mostly matter in tables that are too large for a test to make.
test index_of {
  0, 1 << 40                        => 0
  0xffff_ffff_ffff_ffff, 1          => 0
  0xffff_ffff_ffff_ffff, 12_500_000 => 12_499_999
  0x5555_5555_ffff_ffff, 3          => 1
  0x0123_4567_89ab_cdef, 12_500_000 => 55_555
  0x0123_4567_89ab_cdef, 1 << 40    => 4_886_718_345
}

test slots_of {
  0                     => [0, 15, 30, 45]
  0xffff_ffff_ffff_ffff => [11, 29, 35, 55]
  0x0123_4567_89ab_cdef => [1, 28, 35, 55]
  0x5555_5555_ffff_ffff => [1, 20, 41, 58]
}

// size_in_bytes only counts blocks, so this measures what they really take.
test "a table takes the memory that it says, however many keys it has seen" {
  size = 1 << 16  // The allocator rounds up to whole pages, which this already is.
  var table = Table.new(each(Side.all), size, 0)
  empty = bytes.memory_size(table) else panic("a table can be measured")
  expect size <= empty <= size + 128

  keys = List.filled_by(20_000, id => "key {id}")
  table.report_all(keys.map(key => Report { key, at: Moment.epoch() }))
  expect bytes.memory_size(table) == empty
}

test "a copy takes the memory of a new table of its size" {
  size = each(1 << 14, 1 << 18)
  resized = Table.new(:last, 1 << 16, 0).resized(size)
  expect bytes.memory_size(resized) == bytes.memory_size(Table.new(:last, size, 0))
}
