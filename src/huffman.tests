fn expect_complete(codes: [Code]) {
  expect codes.all(code => 1 <= code.length <= max_length)

  // Whatever bits come next, exactly one code starts them.
  var starts = List.filled(1 << max_length, 0)
  for code in codes {
    for bits in Int(code.bits)..starts.size by 1 << code.length { starts[bits] += 1 }
  }

  expect starts.all(count => count == 1)
}

test "any counts give a complete code" (widths: List<u8>) {
  var counts = [0; symbols]
  for i, width in widths { counts[i * 7 % symbols] = 1 << (width % 40) }
  expect_complete(codes_for(counts))
}

test "counts that would make the deepest tree are held to the longest length" {
  var counts = [1; symbols]
  for i in 2..60 { counts[i] = counts[i - 1] + counts[i - 2] }
  codes = codes_for(counts)
  expect_complete(codes)
  expect codes[59].length <= 2 and codes[0].length == max_length
}
