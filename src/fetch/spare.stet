// A draft that was set aside, so that scripts can copy from it. It's never written to.
import file_details
import io
import ./destination { Destination }
import ./old_copy { OldCopy }

// A link is nothing that fetch set aside, so it doesn't count.
pub fn exists(destination: Destination) -> Bool {
  destination.folder.stat(destination.spare_name())?.kind == :file
}

pub fn open(destination: Destination) -> OldCopy {
  if not exists(destination) { return old_copy.missing() }
  destination.open_to_copy(destination.spare_name())
}

// A spare with a second name may be any other file, so this puts a copy in its place.
pub fn unshare(destination: Destination, file: io.File) {
  if file_details.metadata_of(file).links <= 1 { return }
  destination.folder.save_with(destination.spare_name(), durable: false, write => {
    file.read_with(chunk => write(chunk))
  })
}
