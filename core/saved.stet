// A table's saved form, which is Stet's binary format followed by a CRC-32C.

import bytes
import crc
import ./block { Side }
import ./table { Table }

const checksum_size = 4

pub type LoadError = damaged | not_a_table | wrong_kind

pub LoadError is Shown {
  fn text(self) -> Text {
    match self {
      :damaged => "the saved table is damaged or cut short"
      :not_a_table => "the bytes aren't a table that this version can read"
      :wrong_kind => "a table of first times can't stand in for one of last times, or the reverse"
    }
  }
}

pub fn encode(table: Table) -> List<u8> {
  claim decode(result, table.side) == table

  var data = bytes.encode(table)
  data.put_le32(crc.crc32c(0, data))
  data
}

pub fn decode(data: [u8], side: Side) -> Table fails LoadError {
  claim if succeeds { result.side == side }

  // Nearly any byte is a valid stamp, so without a checksum, one bad bit could make a key look
  // idle.
  checksum = data.le32(data.size - checksum_size) else fail :damaged
  body = data[..data.size - checksum_size]
  if checksum != crc.crc32c(0, body) { fail :damaged }

  loaded = bytes.try_decode<Table>(body) else fail :not_a_table
  if loaded.side != side { fail :wrong_kind }
  loaded
}
