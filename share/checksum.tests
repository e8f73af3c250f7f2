import codec

test "a window that slides agrees with one that starts there" (scheme: Scheme, bytes: List<u8>) {
  for size in 1..=min(bytes.size, 20) {
    var window = Window(scheme, bytes[..size])
    for start in 1..=bytes.size - size {
      window.slide(bytes[start - 1], bytes[start + size - 1])
      expect window.quick() == scheme.quick(bytes[start..start + size])
    }
  }
}

test "a block's checksums are read as they were written" (scheme: Scheme, block: List<u8>) {
  var pair = List<u8>()
  scheme.write_pair(block, edit pair)
  expect scheme.read_pair(pair) == (scheme.quick(block), scheme.strong(block))
}

test "the checksums are those that Python's integers and hashlib give" {
  var pair = List<u8>()
  Scheme { seed: 0x9e3779b97f4a7c15, strong_size: 10 }.write_pair("so much depends", edit pair)
  expect codec.hex(pair) == "66c30109017c2b3f05860186f3f6c6"
}
