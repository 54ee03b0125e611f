fn sample(side: Side) -> Table {
  var made = Table.new(side, 128, 7)
  made.report("heron", Moment.from_seconds(1_767_225_600))
  made.report("otter", Moment.from_seconds(1_000_000_000))
  made
}

fn with_checksum(body: [u8]) -> List<u8> { concat([body, crc.crc32c(0, body).le_bytes()]) }

test "a table loads as it was saved, but not as the other kind" {
  (side, other) = each((Side.first, Side.last), (Side.last, Side.first))
  data = encode(sample(side), earliest_moment)
  expect decode(data, side) == (sample(side), earliest_moment)
  expect decode(data, other) fails :wrong_kind
}

test "one start may follow a table of last times, and nothing else may follow a table" {
  start = bytes.encode(Moment.epoch())
  (first, last) = (bytes.encode(sample(:first)), bytes.encode(sample(:last)))
  expect decode(with_checksum(last + start), :last) == (sample(:last), Moment.epoch())
  expect decode(with_checksum(last + start + start), :last) fails :not_a_table
  expect decode(with_checksum(first + start), :first) fails :not_a_table
}

test "any flipped bit or missing end is noticed" {
  data = encode(sample(:last), each(earliest_moment, Moment.from_seconds(1_700_000_000)))
  for at in 0..data.size {
    expect decode(data[..at], :last) fails :damaged
    for bit in 0..8 {
      var flipped = copy data
      flipped[at] ^= u8(1) << bit
      expect decode(flipped, :last) fails :damaged
    }
  }
}

test "a right checksum doesn't excuse a stamp that no time has" {
  data = encode(Table.new(:last, 64, 0), earliest_moment)
  var body = copy data[..data.size - checksum_size]
  expect decode(with_checksum(body), :last) == (Table.new(:last, 64, 0), earliest_moment)

  blank_at = body.find_bytes([255, 255, 255]) else panic("a new table has blank cells")
  body[blank_at] = 200
  expect decode(with_checksum(body), :last) fails :not_a_table
}

test "other bytes with a right checksum aren't a table" (body: List<u8>) {
  expect decode(with_checksum(body), :last) fails :not_a_table
}
