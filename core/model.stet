// A plain model of a table, which keeps every report with its exact time. It's only for proofs.
//
// It says where a key goes without calling table.stet, and has to stay that way. Saved tables
// depend on that layout, so a change to the code's hashing must fail its proof.

import splitmix
import xxh
import ./block { Side, Slot }
import ./table { Report }
import ./ticks { Tick }

pub data Layout { seed: u64, block_count: Size }

// The hash is of the whole key and the whole seed, and is taken as a fraction of the table.
pub spec fn Layout.block_of(self, key: [u8]) -> Int {
  Int(xxh.xxh64(key, @seed)) * @block_count / (1 << 64)
}

// A key has one cell in each of a block's four lanes of 15, chosen by 16 bits of its mixed hash.
pub spec fn Layout.slot_of(self, key: [u8], lane: Lane) -> Int {
  fraction = u16.wrap(splitmix.mix(xxh.xxh64(key, @seed)) >> (16 * lane))
  15 * lane + 15 * Int(fraction) / (1 << 16)
}

pub type Lane = Int where 0 <= it < 4

// Whether this cell is one of a key's four.
pub spec fn Layout.has_cell(self, key: [u8], index: Int, slot: Int) -> Bool {
  opaque
  @block_of(key) == index and any lane: Lane { @slot_of(key, lane) == slot }
}

// Returns the tick of a block's newest report, or 0 if it has none.
pub spec fn Layout.newest(self, reports: [Report], index: Int) -> Tick {
  claim every report in reports {
    if @block_of(report.key) == index { ticks.containing(report.at) <= result }
  }

  claim result == 0 or any report in reports {
    @block_of(report.key) == index and ticks.containing(report.at) == result
  }

  last = reports.last() else return 0
  earlier = @newest(reports[..reports.size - 1], index)
  if @block_of(last.key) == index { max(earlier, ticks.containing(last.at)) } else { earlier }
}

// Whether a tick is that of the newest report, or for none, whether there are no reports.
pub spec fn is_newest(tick: Tick?, reports: [Report]) -> Bool {
  newest = tick else return reports.size == 0
  every report in reports { ticks.containing(report.at) <= newest }
    and any report in reports { ticks.containing(report.at) == newest }
}

// Returns the furthest tick that was reported to a cell, if any was.
pub spec fn Layout.furthest(self, side: Side, reports: [Report], index: Int, slot: Int) -> Tick? {
  claim every report in reports {
    if @has_cell(report.key, index, slot) { side.allows(result, ticks.containing(report.at)) }
  }

  claim result is none or any report in reports {
    @has_cell(report.key, index, slot) and result == ticks.containing(report.at)
  }

  last = reports.last() else return none
  earlier = @furthest(side, reports[..reports.size - 1], index, slot)
  if @has_cell(last.key, index, slot) {
    side.furthest(earlier, ticks.containing(last.at))
  } else {
    earlier
  }
}

// Whether each of a key's four cells has had a report from further toward the side than `at`. That
// report may be of the key itself, or of one that shares the cell.
pub spec fn Layout.is_hidden(self, side: Side, reports: [Report], key: [u8], at: Moment) -> Bool {
  every lane: Lane {
    any report in reports {
      @has_cell(report.key, @block_of(key), @slot_of(key, lane)) and match side {
        :first => report.at < at
        :last => report.at > at
      }
    }
  }
}

// Whether no report to a key's block is later than `now`. Other blocks' reports don't count.
pub spec fn Layout.is_all_past(self, reports: [Report], key: [u8], now: Moment) -> Bool {
  every report in reports {
    if @block_of(report.key) == @block_of(key) { report.at <= now }
  }
}

// Two lists of reports give together the further of what each gives alone.
pub proof fn joining(layout: Layout, side: Side, a: [Report], b: [Report], index: Int, slot: Int) {
  claim layout.newest(a + b, index) == max(layout.newest(a, index), layout.newest(b, index))
  claim layout.furthest(side, a + b, index, slot)
    == side.furthest(layout.furthest(side, a, index, slot), layout.furthest(side, b, index, slot))
}

// Whether two lists have the same reports, in any order and with any repeats.
pub spec fn same_reports(a: [Report], b: [Report]) -> Bool {
  every report in a { b.has(report) } and every report in b { a.has(report) }
}

pub proof fn order_is_ignored(layout: Layout, side: Side, a: [Report], b: [Report], index: Int) {
  require same_reports(a, b)
  claim layout.newest(a, index) == layout.newest(b, index)
  claim every slot: Slot {
    layout.furthest(side, a, index, slot) == layout.furthest(side, b, index, slot)
  }
}
