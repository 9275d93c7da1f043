// The account of a match: its entries, in the order in which they happened.
import ./input { Entry }

// Entries with the same time stay in the order in which they were typed.
pub fn in_match_order(entries: [Entry]) -> List<Entry> {
  claim is_permutation(result, entries)
  claim every later in 0..result.size {
    every earlier in 0..later { not result[later].time.is_before(result[earlier].time) }
  }

  entries.sorted_by(entry => entry.time.sort_key())
}
