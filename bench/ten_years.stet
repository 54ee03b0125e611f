// Gives two FirstSeen tables 1,000 new keys a night for ten years. One has 32 MB all along. The
// other starts with 1 MB, and is doubled once it hides 1%, and again whenever that has risen by a
// point. It exits with 1 unless they end up as README.md says.

import lastseen { FirstSeen }
import ./harness { key_of, start }

const day = 24h
const nights = 3650
const keys_per_night = 1000

fn percent_hidden(seen: FirstSeen) -> Int {
  (seen.hidden_share(start + day * nights) + 5000) / 10_000
}

fn main() -> u8 {
  var fixed = FirstSeen.new(32_000_000), doubled = FirstSeen.new(1_000_000), next_share = 10_000
  for night in 0..nights {
    now = start + day * night
    for id in night * keys_per_night..(night + 1) * keys_per_night {
      fixed.report(key_of(id), now)
      doubled.report(key_of(id), now)
    }

    share = doubled.hidden_share(now + day)
    if share >= next_share {
      doubled = doubled.resized(2 * doubled.size_in_bytes())
      next_share = share + 10_000
    }
  }

  for seen in [fixed, doubled] {
    Console.print("{seen.size_in_bytes().with_commas()} bytes, {percent_hidden(seen)}% hidden")
  }

  is_as_said = percent_hidden(fixed) == 3
    and percent_hidden(doubled) == 9
    and doubled.size_in_bytes() == 256_000_000
  if is_as_said { 0 } else { 1 }
}
