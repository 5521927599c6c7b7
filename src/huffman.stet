// Huffman codes for DEFLATE (RFC 1951). Every symbol gets a code, so that one that's made from a
// sample of the data can write any of it.

// Four codes fit in the 56 bits that can be written at once.
pub const max_length = 14

// The symbols are the 256 bytes, the end of a block, and 29 ranges of lengths for a repeat.
pub const symbols = 286

pub type Counts = [Int; symbols]

// The first bit to be written is the lowest.
pub data Code { bits: u16, length: u8 }

pub fn codes_for(counts: Counts) -> List<Code> {
  var by_count = List.filled_by(symbols, symbol => symbol)
  by_count.sort_by_int(symbol => counts[symbol])

  // Making the rarest symbols seem more common makes their codes shorter.
  var least = 1 + (counts.sum() >> max_length)
  loop {
    depths = leaf_depths(by_count.map(symbol => max(counts[symbol], least)))
    if depths.all(depth => depth <= max_length) {
      var lengths = [u8(0); symbols]
      for i, symbol in by_count { lengths[symbol] = u8(depths[i]) }
      return canonical(lengths)
    }

    least += least.ceil_div(2)
  }
}

// Builds Huffman's tree from rising weights. Its branches are made in rising order too, so the
// lightest node is always the next leaf or the next branch.
fn leaf_depths(take weights: List<Int>) -> List<Int> {
  var parents = List.filled(2 * symbols - 1, 0), leaf = 0, branch = symbols
  for parent in symbols..parents.size {
    var total = 0
    for _ in 0..2 {
      is_leaf = leaf < symbols and (branch == parent or weights[leaf] <= weights[branch])
      child = if is_leaf { leaf } else { branch }
      if is_leaf { leaf += 1 } else { branch += 1 }
      parents[child] = parent
      total += weights[child]
    }

    weights.push(total)
  }

  var depths = List.filled(parents.size, 0)
  for node in reverse 0..parents.size - 1 { depths[node] = depths[parents[node]] + 1 }
  depths.truncate(symbols)
  depths
}

// Numbers the codes as section 3.2.2 does, so that a reader needs only their lengths.
fn canonical(lengths: [u8; symbols]) -> List<Code> {
  var counts = [0; max_length + 1], next = [0; max_length + 1]
  for length in lengths { counts[length] += 1 }
  for length in 1..=max_length { next[length] = 2 * (next[length - 1] + counts[length - 1]) }
  lengths.map(length => {
    next[length] += 1
    Code { bits: u16(next[length] - 1).reverse_bits() >> (16 - length), length }
  })
}
