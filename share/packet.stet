// A stretch of what the server sends, compressed. Each is checked and unpacked by itself, so a
// damaged one is never used, and a drop only costs the one that it cuts.
import crc
import gzip

// With its line, even a packet that didn't shrink is under 64 KiB.
pub const max_contents = 63 << 10

// What a packet's body may add to its contents: the header of a stored block, and the checksum.
const max_growth = 5 + checksum_size
const checksum_size = 4

pub type BodySize = Int where checksum_size < it <= max_contents + max_growth

// Returns a packet's body, which is a DEFLATE stream and the CRC-32 of what that holds.
pub fn pack(contents: [u8]) -> List<u8> {
  require 1 <= contents.size <= max_contents
  claim result.size <= contents.size + max_growth

  var body = gzip.compress(contents, :raw)
  if body.size > contents.size { body = stored(contents) }
  body.put_be32(crc.crc32(0, contents))
  body
}

// A DEFLATE stream of one block, which isn't compressed.
fn stored(contents: [u8]) -> List<u8> {
  size = u16(contents.size)
  concat([[1], size.le_bytes(), (~size).le_bytes(), contents])
}

// Returns none if the body is damaged, or holds nothing or too much.
pub fn unpack(body: [u8]) -> List<u8>? {
  claim if result is some(contents) {
    1 <= contents.size <= max_contents and body.be32(body.size - 4) == crc.crc32(0, contents)
  }

  end = body.size - checksum_size
  checksum = try body.be32(end)
  contents = gzip.decompress(body[..end], max_contents, :raw) catch _ { return none }
  if contents.is_empty() or crc.crc32(0, contents) != checksum { return none }
  contents
}
