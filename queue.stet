// A queue of cells that gives back the widest first. It's a radix heap, so a cell costs no more
// however many are waiting, but none may be wider than the last one that came out.

pub data Entry { clearance: u32, cell: u32 }

// An entry's bucket goes by the highest bit in which its clearance differs from `level`, so lower
// buckets have wider entries.
pub type Queue { pub readonly level: u32, buckets: List<List<Entry>> }

const bucket_count = 33

fn bucket_of(level: u32, clearance: u32) -> Int { 32 - (level ^ clearance).leading_zeros() }

pub fn Queue.new() -> Queue {
  Queue { level: u32.max_value(), buckets: List.filled(bucket_count, List<Entry>()) }
}

pub fn Queue.push(edit self, entry: Entry) {
  @buckets[bucket_of(@level, entry.clearance)].push(entry)
}

// Removes one of the widest entries, and makes its clearance the level.
pub fn Queue.pop(edit self) -> Entry? {
  lowest = try @buckets.find_where(bucket => not bucket.is_empty())
  if lowest > 0 { @lower_level(lowest) }
  @buckets[0].pop()
}

// Each of the bucket's entries moves to a lower one, which can happen to it at most 32 times.
fn Queue.lower_level(edit self, lowest: Int) {
  entries = replace(edit @buckets[lowest], [])
  var level = u32(0)
  for entry in entries { level = max(level, entry.clearance) }
  @level = level
  for entry in entries { @buckets[bucket_of(level, entry.clearance)].push(entry) }
}
