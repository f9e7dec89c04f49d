// A queue of cells that gives back the widest first. It's a radix heap, so a cell costs no more
// however many are waiting, but none may be wider than the last one that came out.

part proofs/queue

pub data Entry { clearance: u32, cell: u32 }

// An entry's bucket goes by the highest bit in which its clearance differs from `level`, so lower
// buckets have wider entries.
pub type Queue { pub readonly level: u32, buckets: List<List<Entry>> }
  claim is_sorted_out(@level, @buckets)

const bucket_count = 33

fn bucket_of(level: u32, clearance: u32) -> Int {
  claim 0 <= result < bucket_count and (result == 0) == (clearance == level)

  32 - (level ^ clearance).leading_zeros()
}

pub spec fn Queue.has(self, entry: Entry) -> Bool {
  claim if result { entry.clearance <= @level }

  holds(@buckets, entry)
}

pub spec fn Queue.size(self) -> Int {
  claim result >= 0

  total(@buckets)
}

pub fn Queue.new() -> Queue {
  claim result.level == u32.max_value() and every entry: Entry { not result.has(entry) }

  Queue { level: u32.max_value(), buckets: List.filled(bucket_count, List<Entry>()) }
}

pub fn Queue.push(edit self, entry: Entry) {
  proved require entry.clearance <= @level
  claim @level == old @level and @size() == (old self).size() + 1
  claim every other: Entry { @has(other) == (other == entry or (old self).has(other)) }
  claim never panics

  add(edit @buckets, @level, entry)
}

// Removes one of the widest entries, and makes its clearance the level.
pub fn Queue.pop(edit self) -> Entry? {
  claim if result is some(entry) {
    (old self).has(entry)
      and @level == entry.clearance
      and @size() == (old self).size() - 1
      and every other: Entry { (other == entry or @has(other)) == (old self).has(other) }
  } else {
    identical(self, old self) and every other: Entry { not @has(other) }
  }

  claim never panics
  claim terminates

  lowest = try @buckets.find_where(bucket => not bucket.is_empty())
  if lowest > 0 { @lower_level(lowest) }
  @buckets[0].pop()
}

// Each of the bucket's entries moves to a lower one, which can happen to it at most 32 times.
fn Queue.lower_level(edit self, lowest: Int) {
  proved require 0 < lowest < bucket_count and not @buckets[lowest].is_empty()
  proved require every lower in 0..lowest { @buckets[lower].is_empty() }
  claim not @buckets[0].is_empty() and @size() == (old self).size()
  claim every entry: Entry { @has(entry) == (old self).has(entry) }
  claim never panics

  entries = replace(edit @buckets[lowest], [])
  var level = u32(0)
  for i, entry in entries {
    invariant every other in 0..i { entries[other].clearance <= level }
    invariant if i == 0 {
      level == 0
    } else {
      any other in 0..i { entries[other].clearance == level }
    }

    level = max(level, entry.clearance)
  }

  proof others_stay(@level, level, lowest, @buckets)
  spec others = @buckets
  @level = level
  for i, entry in entries {
    invariant is_sorted_out(level, @buckets) and total(@buckets) == total(others) + i
    invariant every other: Entry {
      holds(@buckets, other)
        == (holds(others, other) or any done in 0..i { entries[done] == other })
    }

    add(edit @buckets, level, entry)
  }
}

inline fn add(edit buckets: [List<Entry>], level: u32, entry: Entry) {
  proved require is_sorted_out(level, buckets) and entry.clearance <= level
  claim is_sorted_out(level, buckets) and total(buckets) == total(old buckets) + 1
  claim every other: Entry {
    holds(buckets, other) == (other == entry or holds(old buckets, other))
  }

  claim never panics

  buckets[bucket_of(level, entry.clearance)].push(entry)
}
