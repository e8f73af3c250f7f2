// Finds the inserts that compress so well that finer checksums can't pay for themselves.
import gzip
import /share/packet
import ./refine { Prospect }
import ./served { ServedFile }

// Returns their positions in the script. One compressor sees them all in turn, since an insert is
// also cheap if it's like those that are sent just before it.
pub fn cheap_inserts(prospects: [Prospect], file: ServedFile) -> Set<Int> {
  var compressor = gzip.Compressor.new(:raw), cheap = Set<Int>()
  for prospect in prospects {
    if is_cheap(prospect, file, edit compressor) { cheap.add(prospect.position) }
  }

  cheap
}

// It stops as soon as it knows, so it reads little of an insert that compresses badly.
fn is_cheap(prospect: Prospect, file: ServedFile, edit compressor: gzip.Compressor) -> Bool {
  var compressed = List<u8>()
  for span in prospect.might_save() {
    for offset in span.start..span.end by packet.max_contents {
      compressor.write(
        file.read(offset, min(span.end - offset, packet.max_contents)),
        edit compressed,
      )
      compressor.flush(edit compressed)
      if compressed.size >= prospect.cost { return false }
    }
  }

  true
}
