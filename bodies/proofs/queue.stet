// Why the higher buckets needn't be touched when the level falls.

part of queue

spec fn holds(buckets: [List<Entry>], entry: Entry) -> Bool {
  any bucket in buckets { bucket.has(entry) }
}

spec fn total(buckets: [List<Entry>]) -> Int { buckets.sum(bucket => bucket.size) }

spec fn is_sorted_out(level: u32, buckets: [List<Entry>]) -> Bool {
  buckets.size == bucket_count and every number, bucket in buckets {
    every entry in bucket {
      entry.clearance <= level and bucket_of(level, entry.clearance) == number
    }
  }
}

proof fn keeps_bucket(level: u32, lower: u32, clearance: u32) {
  require lower <= level, clearance <= level, bucket_of(level, lower) < bucket_of(level, clearance)
  claim clearance <= lower and bucket_of(lower, clearance) == bucket_of(level, clearance) by bits
}

proof fn others_stay(level: u32, lower: u32, lowest: Int, buckets: [List<Entry>]) {
  require is_sorted_out(level, buckets), lower <= level, bucket_of(level, lower) == lowest
  require every number in 0..=lowest { buckets[number].is_empty() }
  claim is_sorted_out(lower, buckets)

  prove every number, bucket in buckets {
    every entry in bucket {
      entry.clearance <= lower and bucket_of(lower, entry.clearance) == number
    }
  } by {
    keeps_bucket(level, lower, entry.clearance)
  }
}
