test "clearances come out widest first, from all over the range" {
  clearances: [u32] = [5, 0, u32.max_value(), 1 << 31, 5, (1 << 31) - 1, 4, 1]
  var queue = Queue.new()
  for cell, clearance in clearances { queue.push(Entry { clearance, cell: u32(cell) }) }
  for clearance in reverse clearances.sorted() { expect queue.pop()?.clearance == clearance }
  expect queue.pop() is none
}

type Step = push(u32) | pop

test "it agrees with a list that's searched" (steps: List<Step>) {
  var queue = Queue.new(), waiting = List<Entry>()
  for cell, step in steps {
    if step is :push(clearance) {
      entry = Entry { clearance: min(clearance, queue.level), cell: u32(cell) }
      queue.push(entry)
      waiting.push(entry)
    } else if queue.pop() is some(entry) {
      expect waiting.has(entry) and waiting.all(other => other.clearance <= entry.clearance)
      waiting.retain(other => other != entry)
    } else {
      expect waiting.is_empty()
    }
  }
}
