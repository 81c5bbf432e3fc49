// Builds the Huffman codes that DEFLATE uses (RFC 1951, section 3.2.2).

const max_length = 15

pub type Length = u8 where it <= max_length

// The bits are reversed, because DEFLATE packs a code's first bit lowest.
pub data Code { bits: u16, length: Length }

// Returns a code for each symbol, given how often each is used. An unused one gets the length 0.
pub fn codes_for(counts: [Int]) -> List<Code> {
  require counts.count(count => count > 0) >= 2

  // Halving the weights evens them out, which makes the tree shallower. It's seldom needed.
  var weights = copy counts
  loop {
    depths = leaf_depths(weights)
    if depths.all(depth => depth <= max_length) { return canonical_codes(depths) }
    for edit weight in weights { weight = weight.ceil_div(2) }
  }
}

// Returns each symbol's depth in Huffman's tree, or 0 if it has no weight.
fn leaf_depths(weights: [Int]) -> List<Int> {
  var parents = List<Int?>.filled(weights.size, none), trees = Heap<(Int, Int)>()
  for symbol, weight in weights {
    if weight > 0 { trees.push((weight, symbol), (a, b) => a < b) }
  }

  while trees.pop((a, b) => a < b) is some((first_weight, first))
      and trees.pop((a, b) => a < b) is some((second_weight, second)) {
    parents[first] = parents.size
    parents[second] = parents.size
    trees.push((first_weight + second_weight, parents.size), (a, b) => a < b)
    parents.push(none)
  }

  // A parent always comes after its children.
  var depths = List.filled(parents.size, 0)
  for node in reverse 0..parents.size {
    if parents[node] is some(parent) { depths[node] = depths[parent] + 1 }
  }

  depths.truncate(weights.size)
  depths
}

// Numbers the symbols in order of length, which lets a reader rebuild the codes from the lengths.
fn canonical_codes(lengths: [Int]) -> List<Code> {
  var codes = List.filled(lengths.size, Code { bits: 0, length: 0 }), next = 0
  for length in 1..=max_length {
    next *= 2
    for symbol in 0..lengths.size {
      if lengths[symbol] != length { continue }
      codes[symbol] = Code { bits: u16(next).reverse_bits() >> (16 - length), length: u8(length) }
      next += 1
    }
  }

  codes
}

expect codes_for([5, 0, 1, 1]).map(code => (Int(code.bits), Int(code.length)))
  == [(0b0, 1), (0, 0), (0b01, 2), (0b11, 2)]

test "counts that would make a deep tree still get a complete code of at most 15 bits" {
  codes = codes_for(List.filled_by(30, i => 1 << i))
  expect codes.sum(code => 1 << (15 - Int(code.length))) == 1 << 15
}
