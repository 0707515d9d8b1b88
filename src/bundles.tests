fn packed_sizes(sizes: [u8], max_bytes: Size) -> List<List<Int>> {
  key = MailKey { address: :area("c64"), origin: "attic", id: "1" }
  letters = sendable(sizes.map(size => Letter { key, line: "x".repeat(size) }), max_bytes)
  var packed = List<List<Int>>(), at = 0
  while at < letters.size {
    bundle = fill(letters[at..], max_bytes, Set())
    packed.push(bundle.map(letter => Int(letter.line.size)))
    at += bundle.size
  }

  packed
}

test "a bundle may be exactly as large as the limit" {
  expect "{packed_sizes([4, 6, 10, 5, 6], 10)}" == "[[4, 6], [10], [5], [6]]"
}

test "a letter that's too large doesn't hold up the others" {
  expect "{packed_sizes([11, 3, 11, 3], 10)}" == "[[3, 3]]"
  expect packed_sizes([11], 10).is_empty()
}

test "a bundle is only closed when the next letter doesn't fit" (sizes: List<u8>, max_bytes: u8) {
  bundles = packed_sizes(sizes, max_bytes)
  for at in 1..bundles.size { expect bundles[at - 1].sum() + bundles[at][0] > max_bytes }
}
