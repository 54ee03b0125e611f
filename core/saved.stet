// A table's saved form, which is the table and then its start in Stet's binary format, followed by
// a CRC-32C. A start at the earliest Moment is left out, as in the first version, which had no
// starts. That version refuses any bytes after the table, so it can't load one and lose its start.

import bytes
import crc
import ./block { Side }
import ./table { Table }
import ./ticks { earliest_moment }

const checksum_size = 4

pub type LoadError = damaged | not_a_table | wrong_kind

pub LoadError is Shown {
  fn text(self) -> Text {
    match self {
      :damaged => "the saved table is damaged or cut short"
      :not_a_table => "the bytes aren't a table that this version can read"
      :wrong_kind => "a table of first times can't stand in for one of last times, or the reverse"
    }
  }
}

pub fn encode(table: Table, start: Moment) -> List<u8> {
  proved require table.side == :last or start == earliest_moment
  claim decode(result, table.side) == (table, start)

  var data = bytes.encode(table)
  if start != earliest_moment { bytes.encode_to(start, edit data) }
  data.put_le32(crc.crc32c(0, data))
  data
}

pub fn decode(data: [u8], side: Side) -> (Table, Moment) fails LoadError {
  claim if succeeds { result.0.side == side }

  // Nearly any byte is a valid stamp, so without a checksum, one bad bit could make a key look
  // idle.
  checksum = data.le32(data.size - checksum_size) else fail :damaged
  body = data[..data.size - checksum_size]
  if checksum != crc.crc32c(0, body) { fail :damaged }

  var at = 0
  loaded = bytes.try_decode_at<Table>(body, edit at) else fail :not_a_table
  if loaded.side != side { fail :wrong_kind }
  if at == body.size { return (loaded, earliest_moment) }

  // Only a table of last times has a start.
  if side != :last { fail :not_a_table }
  start = bytes.try_decode<Moment>(body[at..]) else fail :not_a_table
  (loaded, start)
}
