import random

type Length = Int where 1 <= it <= max_contents
type Variety = Int where 1 <= it <= 256

// Random bytes, which have only `variety` different values.
fn sample(size: Size, variety: Variety) -> List<u8> {
  var generator = random.new(size)
  List.filled_by(size, _ => u8(generator.below(variety)))
}

test "a packet unpacks to what was packed, and is at most nine bytes longer" (
  size: Length,
  variety: Variety,
) {
  contents = sample(size, variety)
  body = pack(contents)
  expect unpack(body) == contents
  expect body.size <= size + 9 and BodySize.of(body.size) is not none
}

test "the longest packet fits, whether or not it shrinks" {
  noise = sample(max_contents, 256)
  expect pack(noise).size == max_contents + 9 and unpack(pack(noise)) == noise
  expect pack(sample(max_contents, 1)).size < 200
}

test "a packet that's cut short or has a changed byte never gives other contents" {
  contents = sample(200, each(4, 256))
  body = pack(contents)
  for at in 0..body.size {
    expect unpack(body[..at]) is none
    for flipped in 1..=255 {
      var damaged = copy body
      damaged[at] ^= u8(flipped)
      if unpack(damaged) is some(found) { expect found == contents }
    }
  }
}

test "a packet that holds nothing or too much is refused, though its checksum is right" {
  contents = List.filled(each(0, max_contents + 1, 8 << 20), u8(0))
  expect unpack(gzip.compress(contents, :raw) + copy crc.crc32(0, contents).be_bytes()[..]) is none
}

test "made-up bytes aren't a packet" (body: List<u8>) { expect unpack(body) is none }
