// Claims that an importer might make, which rest on this package's. The file ends in .in because it
// only compiles in another project.

pub module

import local/lastseen { FirstSeen, LastSeen, Mismatch, Report, UnevenOffset }

pub fn tell(edit seen: LastSeen, other: LastSeen, key: [u8], at: Moment) fails Mismatch {
  claim seen.allows(key, at) and seen.keeps(old seen)

  seen.report(key, at)
  seen.merge(other)
}

pub fn told_once(key: [u8], at: Moment) -> FirstSeen {
  claim result.holds([Report { key, at }])

  var seen = FirstSeen.new(1024)
  seen.report(key, at)
  seen
}

pub fn correct(edit seen: LastSeen, offset: Duration) fails UnevenOffset {
  claim succeeds == (offset.micros() % 300_000_000 == 0)
  claim if fails or offset == 0us { identical(seen, old seen) }
  claim if succeeds {
    every key: [u8] { seen.has_moved(old seen, key, offset) }
  }

  seen.shift(offset)
}
