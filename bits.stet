// Converts between a mask's bytes and words that have a bit for each of 64 cells, lowest first.

import masks

// The processor's own prefetching stops at the end of each page.
const prefetch_cells = 2048

// The bits of the 64 cells from `at` on. Those past the end of the mask are 0.
pub inline fn load_word(mask: [u8], at: Size) -> u64 {
  proved require at <= mask.size
  claim every k in 0..64 {
    has_bit(result, k) == (at + k < mask.size and mask[at + k] != 0)
  }

  mask.prefetch(at + prefetch_cells)
  if at + 64 <= mask.size { return masks.bitmask_x64(k => mask[at + k] != 0) }

  var word: u64 = 0
  for k in 0..mask.size - at { word |= u64(Int(mask[at + k] != 0)) << k }

  word
}

// Writes a 1 or a 0 to each of the 64 cells from `at` on, or to as many as there are.
pub inline fn store_word(word: u64, edit out: [u8], at: Size) {
  claim every cell, mark in out {
    mark == if at <= cell < at + 64 { Int(has_bit(word, cell - at)) } else { (old out)[cell] }
  }

  out.prefetch(at + prefetch_cells)
  if at + 64 <= out.size {
    for k in 0..64 {
      out[at + k] = if (word >> k) & 1 != 0 { 1 } else { 0 }
    }
  } else {
    for k in 0..out.size - at { out[at + k] = u8((word >> k) & 1) }
  }
}

// A word in which the first `count` bits are set.
pub inline fn first_bits(count: Int) -> u64 {
  claim every k in 0..64 { has_bit(result, k) == (k < count) }

  if count >= 64 { u64.max_value() } else if count <= 0 { 0 } else { (u64(1) << count) - 1 }
}
