// What a block's masks stand for.

part of sparse

spec fn is_set(rows: [u64], at: Int) -> Bool {
  0 <= at < rows.size * row_size and has_bit(rows[at / row_size], at % row_size)
}

// The positions of the bits that are set, counting through all the rows.
spec fn positions_in(rows: [u64]) -> [Int] {
  claim is_rising(result)
  claim every at in result { is_set(rows, at) }
  claim every at in 0..rows.size * row_size {
    if is_set(rows, at) { result.has(at) }
  }

  last = rows.last() else return []
  positions_in(rows[..rows.size - 1]) + bits_in(last, (rows.size - 1) * row_size)
}

// The positions of one row's bits, if its first cell is at `first`.
spec fn bits_in(mask: u64, first: Int) -> [Int] {
  decreases mask

  claim result.size == mask.count_ones()
  claim is_rising(result)
  claim every at in result { has_bit(mask, at - first) }
  claim every k in 0..64 {
    if has_bit(mask, k) { result.has(first + k) }
  }

  if mask == 0 { return [] }
  proof clearing_takes_one_bit(mask)
  [first + masks.first_set_bit(mask)] + bits_in(masks.clear_first_set_bit(mask), first)
}

proof fn clearing_takes_one_bit(mask: u64) {
  require mask != 0

  claim masks.clear_first_set_bit(mask).count_ones() == mask.count_ones() - 1
}
