// Grows a shape from its measured distances, without looking at the mask again.

import cpu/simd512
import ../grid { Length, Refusal, is_wrong_size }

// Writes 1 to `out` for each cell whose measured distance is at most `radius`, and 0 for the rest.
// That grows the measured shape, so one call of `measure` serves any number of radii.
export fn mark_within(squared: [u32], radius: Length, edit out: [u8]) fails Refusal {
  claim succeeds == (out.size == squared.size)
  claim if fails reason {
    out == old out and is_wrong_size(reason, squared.size, [out.size])
  }

  claim if succeeds {
    every cell, distance in squared {
      out[cell] == if distance <= radius.square() { 1 } else { 0 }
    }
  }

  claim never panics
  claim terminates

  if out.size != squared.size { fail :wrong_size(u64(squared.size), out.size) }

  limit = radius.square_in_u32()
  out.parallel_chunks(cells_per_pass, (start, edit chunk) => {
    mark_at_most(squared[start..start + chunk.size], limit, edit chunk)
  })
}

// Each thread takes this many cells at once.
const cells_per_pass = 1 << 15

// The processor's own prefetching stops at the end of each page.
const prefetch_cells = 1024

simd fn mark_at_most(squared: [u32], limit: u32, edit out: [u8]) {
  require out.size == squared.size
  claim every cell, distance in squared { out[cell] == Int(distance <= limit) }
  claim never panics

  simd512.enable()
  blocks = out.size / 64
  for block in 0..blocks {
    at = block * 64
    for line in 0..4 { squared.prefetch(at + prefetch_cells + line * 16) }
    out.prefetch(at + prefetch_cells)
    for k in 0..64 { out[at + k] = u8(Int(squared[at + k] <= limit)) }
  }

  for cell in blocks * 64..out.size { out[cell] = u8(Int(squared[cell] <= limit)) }
}
