// A file in the served folder. It stays open for a whole session, so renaming a new version over it
// disturbs nobody. If it's written in place, reads fail with `changed`.
import codec
import file_details
import io
import sha256 { Sha256 }
import system { FileTime }
import tasks
import /share/protocol { Digest, FileName, FileSize, Refusal }

// How much of a file is handled at once. Searching this much holds a core for a few milliseconds.
pub const chunk_size = 256 << 10

// Tells one version of a file from another. A Stat isn't enough, since `cp -p` and repeatable
// builds set the time that it has, and a new file may be given a removed one's inode.
pub data Version { stat: io.Stat, status_changed: FileTime }

pub type ServedFile {
  path: Path,
  file: io.File,
  pub readonly version: Version,
  pub readonly size: FileSize,
}
  claim @size == @version.stat.size

// Every read so far has agreed with `contents`. A proof can't know that nobody writes to the file,
// so this is the condition of each claim about its bytes.
pub spec fn ServedFile.holds(self, contents: [u8]) -> Bool {
  contents.size == @size and io.holds(@file.name, contents)
}

pub fn open(root: Path, name: FileName) -> ServedFile fails Refusal {
  // The name can't lead to another folder, or to a hidden file. Links are left to package.stet.
  claim before file_details.open_regular_file(path) {
    path == path_of(root, name)
      and not name.bytes.has('/')
      and name.size > 0
      and name.bytes[0] != '.'
  }

  claim never uses files except [
    file_details.open_regular_file,
    io.File.stat,
    file_details.metadata_of,
  ]

  file = file_details.open_regular_file(path_of(root, name)) catch e { fail refusal_for(e) }
  version = version_of(file) catch e { fail refusal_for(e) }
  size = FileSize.of(version.stat.size) else fail :too_large
  ServedFile { path: path_of(root, name), file, version, size }
}

fn version_of(file: io.File) -> Version {
  Version { stat: file.stat(), status_changed: file_details.metadata_of(file).changed }
}

fn path_of(root: Path, name: FileName) -> Path { "{root}/{name}" }

// Other sessions get a turn before each read, so a pass over a large file doesn't hold them up.
pub fn ServedFile.read(self, offset: Size, size: Size) -> List<u8> fails Refusal {
  require offset + size <= @size
  claim if succeeds { result.size == size }
  claim every contents: List<u8> {
    if succeeds and @holds(contents) { result == contents[offset..offset + size] }
  }

  if not tasks.yield_now() { fail :busy }
  bytes = @file.read_exact(offset, size) catch e { fail refusal_for(e) }
  has_changed = @has_changed() catch e { fail refusal_for(e) }
  if has_changed { fail :changed }
  bytes else fail :changed
}

fn ServedFile.has_changed(self) -> Bool {
  now = version_of(@file)
  if now == @version { return false }

  // Losing its name to a new version moves the time of its last status change too.
  now.stat != @version.stat or (io.stat(@path) is some(named) and named.is_same_file(now.stat))
}

pub fn ServedFile.digest(self) -> Digest fails Refusal {
  claim every contents: List<u8> {
    if succeeds and @holds(contents) { codec.hex_decoded(result) == sha256.sha256_of(contents) }
  }

  var hash = Sha256(), offset: Size = 0
  while offset < @size {
    invariant every contents: List<u8> {
      if @holds(contents) { hash.has_input(contents[..offset]) }
    }

    chunk = @read(offset, min(chunk_size, @size - offset))
    hash.add(chunk)
    offset += chunk.size
  }

  protocol.digest_of(hash)
}

fn refusal_for(error: io.Error) -> Refusal {
  if error.reason is :missing | :is_folder | :not_file { return :not_found }
  Log.line("can't read {error}")
  if error.reason.is_transient() { :busy } else { :unreadable }
}
