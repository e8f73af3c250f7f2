// Has runs for one file take turns, whichever user they belong to.
import codec
import file_details
import io { Folder }
import ./destination { Destination }

const root_user = 0

pub fn wait_for_turn(destination: Destination) -> io.Lock {
  claim never uses files except [files.read, create, io.lock]

  if not destination.folder.exists(destination.lock_name()) {
    create(destination.folder, destination.lock_name())
  }

  destination.lock()
}

// `io.lock` would make a private file. This one has its permissions before it has its name, so a
// run that starts at the same time isn't refused.
fn create(folder: Folder, lock_name: Str) {
  // It replaces nothing, and only removes the file that it made.
  claim never uses Folder.rename
  claim before Folder.remove(_, removed) { Folder.create_new(_, removed) returned _ }

  temporary = ".{codec.hex(Random.bytes(8))}.new"
  file = folder.create_new(temporary, replacing: none, mode: 0o600)

  // On a disk without permissions, there's nobody to let in.
  open_to_writers(folder, file) catch io.Error { reason: :denied | :unsupported, .. } {}
  folder.rename_new(temporary, lock_name, durable: false) catch io.Error { reason: :exists, .. } {
    folder.remove(temporary, durable: false)
  }
}

// Anyone who can open the lock can hold it, so where it can, this lets in nobody else.
fn open_to_writers(folder: Folder, file: io.File) {
  // This gives it the folder's owner, group and access list, as far as this user may.
  is_copied = file_details.copy_permissions(folder, file, mask: 0o600) catch _ { false }
  (of_folder, of_lock) = (file_details.metadata_of(folder), file_details.metadata_of(file))
  if (of_folder.mode & 0o022) == 0 { return }

  // The folder's owner needn't be in its group.
  is_group_enough = is_copied
    and of_lock.group == of_folder.group
    and (of_folder.mode & 0o002) == 0
    and (of_folder.user == of_lock.user or of_folder.user == root_user)
  file_details.set_metadata(file, mode: if is_group_enough { 0o660 } else { 0o666 })
}
