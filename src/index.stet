// The blocks of a caller's old copy, arranged so that they can be found at any offset of a new
// file.
import /share/checksum { Quick, Scheme, Strong, Window }

pub data Block { quick: Quick, strong: Strong, offset: Size }

Block is Ordered

pub type Index {
  pub readonly scheme: Scheme,
  pub readonly block_size: Size,
  // These are sorted and not hashed, so no choice of checksums can make a lookup slow.
  pub readonly blocks: List<Block>,
  // A Bloom filter of the quick checksums, which turns away nearly every window with one read.
  filter: List<u64>,
} where block_size > 0, filter.size > 0

pub fn Index.new(scheme: Scheme, block_size: Size, take blocks: List<Block>) -> Index {
  require block_size > 0
  claim result.scheme == scheme and result.block_size == block_size
  claim is_permutation(result.blocks, old blocks)

  var word_count = 1024
  while word_count < blocks.size { word_count *= 2 }

  var filter = List.filled(word_count, u64(0))
  for block in blocks {
    filter[filter_word(filter, block.quick)] |= filter_bits(block.quick)
  }

  blocks.sort()
  Index { scheme, block_size, blocks, filter }
}

// A filter's size is a power of two.
fn filter_word(filter: [u64], quick: Quick) -> Int { (quick >> 12) & (filter.size - 1) }

fn filter_bits(quick: Quick) -> u64 { (u64(1) << (quick & 63)) | (u64(1) << ((quick >> 6) & 63)) }

// The caller's block at `from` has the same strong checksum as `window`.
pub spec fn Index.vouches_for(self, window: [u8], from: Int) -> Bool {
  any block in @blocks {
    block.offset == from and @scheme.bytes_of(block.strong) == @scheme.strong_bytes(window)
  }
}

// The byte of `file` at `offset` is in a window that's vouched for, by a block that has its
// matching byte at `from`.
pub spec fn Index.vouches_for_byte(self, file: [u8], offset: Int, from: Int) -> Bool {
  any start in 0..=file.size - @block_size {
    start <= offset < start + @block_size
      and @vouches_for(file[start..start + @block_size], from - (offset - start))
  }
}

// The old copy's block at `from` is in the searched bytes at `at`.
pub data Match { at: Size, from: Size }

// Slides a window over `bytes`, and returns the first block that it finds. Of several equal blocks,
// it prefers the one that would be there if `bytes` began at `expected_from` in the old copy.
pub fn Index.first_match(self, bytes: [u8], expected_from: Size) -> Match? {
  require bytes.size >= @block_size
  claim if result is some(Match { at, from }) {
    at + @block_size <= bytes.size and @vouches_for(bytes[at..at + @block_size], from)
  }

  var window = Window(@scheme, bytes[..@block_size]), false_alarms = 0, at: Size = 0
  loop {
    end = at + @block_size
    quick = window.quick()
    if @may_have(quick) and can_afford_strong(false_alarms, at / @block_size) and @has(quick) {
      strong = @scheme.strong(bytes[at..end])
      if @find(quick, strong, expected_from + at) is some(from) { return Match { at, from } }
      false_alarms += 1
    }

    if end == bytes.size { return none }
    window.slide(bytes[at], bytes[end])
    at += 1
  }
}

// If a long run of zeros shared its quick checksum with some other block, a whole window would be
// hashed at every offset. Passing over a window costs at worst some bytes that might be saved.
fn can_afford_strong(false_alarms: Int, blocks_passed: Int) -> Bool {
  false_alarms < 8 + 4 * blocks_passed
}

fn Index.may_have(self, quick: Quick) -> Bool {
  bits = filter_bits(quick)
  (@filter[filter_word(@filter, quick)] & bits) == bits
}

fn Index.has(self, quick: Quick) -> Bool {
  @blocks.get(@blocks.partition_point(block => block.quick < quick))?.quick == quick
}

// Returns the offset of a block with both checksums: the first that reaches past `near`, or else
// the first of all. That way a run of equal blocks becomes one long copy.
fn Index.find(self, quick: Quick, strong: Strong, near: Int) -> Size? {
  claim if result is some(from) {
    any block in @blocks { block.offset == from and block.strong == strong }
  }

  @find_from(quick, strong, max(near - @block_size + 1, 0)) else @find_from(quick, strong, 0)
}

fn Index.find_from(self, quick: Quick, strong: Strong, offset: Size) -> Size? {
  lowest = Block { quick, strong, offset }
  found = try @blocks.get(@blocks.partition_point(block => block < lowest))
  if found.quick == quick and found.strong == strong { found.offset } else { none }
}
