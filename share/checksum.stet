// The quick checksum and the strong one, which both ends have to work out alike.
import sha256

// With 40 bits, a false alarm is rare even among the blocks of the largest file.
pub const quick_size = 5
const max_strong_size = 16

pub type Quick = Int where 0 <= it < 1 << (8 * quick_size)
pub type StrongSize = Int where 8 <= it <= max_strong_size

// A strong checksum as two big-endian numbers, padded with zeros.
pub type Strong = (u64, u64)

// Another seed gives unrelated checksums, so blocks that collided once won't again.
pub data Scheme { seed: u64, strong_size: StrongSize }

// Returns how many bytes one block's checksums take to send.
pub fn Scheme.pair_size(self) -> Size { quick_size + @strong_size }

pub fn Scheme.quick(self, block: [u8]) -> Quick { quick_of(@polynomial(block)) }

// A block's strong checksum, as PROTOCOL.md defines it.
pub spec fn Scheme.strong_bytes(self, block: [u8]) -> [u8] {
  opaque

  claim result.size == @strong_size

  sha256.sha256_of(big_endian_bytes(@seed, 8) + block)[..@strong_size]
}

// The bytes that a Strong stands for.
pub spec fn Scheme.bytes_of(self, strong: Strong) -> [u8] {
  (big_endian_bytes(strong.0, 8) + big_endian_bytes(strong.1, 8))[..@strong_size]
}

pub fn Scheme.strong(self, block: [u8]) -> Strong {
  claim @bytes_of(result) == @strong_bytes(block)

  var hash = sha256.Sha256.new()
  hash.add(@seed.be_bytes())
  proof hash.digest_after_matches_spec(big_endian_bytes(@seed, 8), block)
  strong_of(hash.digest_with(block)[..@strong_size])
}

pub fn Scheme.write_pair(self, block: [u8], edit out: List<u8>) {
  (high, low) = @strong(block)
  out.extend(u64(@quick(block)).be_bytes()[8 - quick_size..])
  out.put_be64(high)
  out.extend(low.be_bytes()[..@strong_size - 8])
}

pub fn Scheme.read_pair(self, pair: [u8]) -> (Quick, Strong) {
  require pair.size == @pair_size()
  claim @bytes_of(result.1) == pair[quick_size..]

  (quick_of(pair.load_be64(0)), strong_of(pair[quick_size..]))
}

fn Scheme.polynomial(self, block: [u8]) -> u64 {
  var sum: u64 = 0
  for byte in block { sum = (sum +% u64(byte)) *% @seed }
  sum
}

// The top bits are the ones that depend on every bit of the block.
fn quick_of(sum: u64) -> Quick { Int(sum >> (64 - 8 * quick_size)) }

fn strong_of(bytes: [u8]) -> Strong {
  claim if bytes.size <= 16 {
    (big_endian_bytes(result.0, 8) + big_endian_bytes(result.1, 8))[..bytes.size] == bytes
  }

  var padded = [u8(0); max_strong_size]
  padded[..bytes.size].copy_from(bytes)
  (padded.load_be64(0), padded.load_be64(8))
}

// The quick checksum of a stretch of bytes that moves along a file.
pub type Window {
  sum: u64,
  seed: u64,
  first_weight: u64,  // what the window's first byte has been multiplied by
}

pub fn Window.new(scheme: Scheme, bytes: [u8]) -> Window {
  Window {
    sum: scheme.polynomial(bytes),
    seed: scheme.seed,
    first_weight: wrapping_power(scheme.seed, bytes.size),
  }
}

pub fn Window.quick(self) -> Quick { quick_of(@sum) }

// Moves on by one byte.
pub fn Window.slide(edit self, leaving: u8, entering: u8) {
  @sum = (@sum +% (u64(entering) -% u64(leaving) *% @first_weight)) *% @seed
}

fn wrapping_power(base: u64, exponent: Size) -> u64 {
  var power: u64 = 1, square = base, bits: Int = exponent
  while bits > 0 {
    if bits % 2 == 1 { power *%= square }
    square *%= square
    bits /= 2
  }

  power
}
