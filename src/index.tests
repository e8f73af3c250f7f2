const scheme: Scheme = Scheme { seed: 0x9e3779b97f4a7c15, strong_size: 8 }

fn index_of(old_copy: [u8], block_size: Size) -> Index {
  blocks = List.filled_by(old_copy.size / block_size, number => {
    offset = number * block_size
    bytes = old_copy[offset..offset + block_size]
    Block { quick: scheme.quick(bytes), strong: scheme.strong(bytes), offset }
  })

  Index(scheme, block_size, blocks)
}

test "the first match is the one that comparing bytes finds" (
  old_bits: List<Bool>,
  new_bits: List<Bool>,
) {
  size = each(1, 3, 5)
  old_copy = old_bits.map(bit => u8(bit))
  bytes = new_bits.map(bit => u8(bit)) + List.filled(size, u8(2))
  windows = List.filled_by(bytes.size - size + 1, at => copy bytes[at..at + size])
  found = index_of(old_copy, size).first_match(bytes, 0)
  expect found?.at
    == windows.find_where(window => old_copy.chunks(size).any(block => block == window))
  if found is some(Match { at, from }) { expect old_copy[from..from + size] == windows[at] }
}

test "a block that only shares the quick checksum is passed over" {
  // The Thue-Morse sequence and its opposite collide under every odd seed.
  block = List.filled_by(1024, i => u8(u32(i).count_ones() % 2))
  twin = block.map(bit => 1 - bit)
  expect scheme.quick(block) == scheme.quick(twin)

  expect index_of(block, 1024).first_match(twin, 0) is none
  expect index_of(block, 1024).first_match(twin + block, 0) == Match { at: 1024, from: 0 }
  expect index_of(block + twin, 1024).first_match(twin, 0) == Match { at: 0, from: 1024 }
}

test "of equal blocks, the one in the expected place is chosen" {
  index = index_of("aaaabbbbaaaaaaaa", 4)
  expect [0, 4, 8, 12, 16].map(near => index.first_match("aaaa", near)?.from) == [0, 8, 8, 12, 0]
}

test "a false alarm at every offset doesn't mean a strong checksum at every offset" {
  size = 1 << 16
  liar = Index(scheme, size, [Block { quick: 0, strong: (1, 0), offset: 0 }])
  expect liar.first_match(List.filled(2 << 20, u8(0)), 0) is none  // It would hash 128 GiB.
}
