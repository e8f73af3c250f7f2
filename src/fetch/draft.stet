// The new file while it's being built, in a hidden file beside the old copy.
import file_details
import io
import sha256 { Sha256 }
import tasks
import server/listener { EndReason }
import /share/protocol { Digest, FileName }
import ./old_copy { OldCopy }

pub type Draft { folder: Path, name: FileName, file: io.File, pub readonly size: Size }

pub fn open(folder: Path, name: FileName) -> Draft {
  file = io.open_to_write("{folder}/.{name}.part")
  size = file.size()
  Draft { folder, name, file, size }
}

pub fn Draft.clear(edit self) {
  @file.resize(0)
  @file.sync()
  @size = 0
}

pub fn Draft.append(edit self, bytes: [u8]) {
  @file.write_at(@size, bytes)
  @size += bytes.size
}

// Reads the file back, so that the check covers what's really there.
pub fn Draft.digest(self) -> Digest {
  var hash = Sha256()
  @file.read_with(chunk => {
    if not tasks.yield_now() { fail EndReason.aborted }  // A heartbeat couldn't be sent.
    hash.add(chunk)
  })

  protocol.digest_of(hash)
}

// Replaces the old copy in one step, and keeps its permissions.
pub fn Draft.install(take self, replaced: OldCopy) {
  Draft { folder, name, file, .. } = take self
  file.sync()
  if replaced.file is some(old_file) { _ = file_details.copy_permissions(old_file, file) }
  file.close()
  io.rename("{folder}/.{name}.part", "{folder}/{name}")
}
