// The new file while it's being built, in a hidden file beside the old copy.
import bytes { Bytes }
import file_details
import io
import sha256 { Sha256 }
import system { FileTime }
import tasks
import server/listener { EndReason }
import /share/protocol { Digest, FileName, Offer, Ticket }
import ./basis { Basis }
import ./old_copy { OldCopy }

const owner_may_write = 0o200

// Says which file a draft is the start of. How far it has got is just its size. If a power cut
// leaves wrong bytes in it, the final check finds them.
data Label {
  digest: Digest?,                  // none until the first offer
  ticket: Ticket,                   // of a script, or of the rounds that lead to one
  old_version: FileTime? = none,    // if the ticket is only for one version of the old copy
  spare_version: FileTime? = none,  // and of the spare
  is_retry: Bool = false,           // if the ticket follows a failed check
}

Label is Bytes { is_saved = true }

fn Label.only_for(self, basis: Basis) -> Label {
  Label { ..self, old_version: basis.old_copy.version, spare_version: basis.spare.version }
}

// Whether the draft is known to be of the version that's served. That's assumed until the
// server refuses its ticket and asks for checksums.
pub type Standing = assumed | in_doubt | confirmed

pub type Draft {
  folder: Path,
  name: FileName,
  file: io.File,
  label: Label?,
  pub readonly size: Size,
  pub readonly appended: Size = 0,  // in this run, counting any that were given up since
  pub standing: Standing = :assumed,
}

fn final_path(folder: Path, name: FileName) -> Path { "{folder}/{name}" }

fn part_path(folder: Path, name: FileName) -> Path { "{folder}/.{name}.part" }

fn label_path(folder: Path, name: FileName) -> Path { "{folder}/.{name}.label" }

fn spare_path(folder: Path, name: FileName) -> Path { "{folder}/.{name}.spare" }

// Opens what an earlier download left, or else an empty draft.
pub fn open(folder: Path, name: FileName) -> Draft {
  claim never uses files except [files.read, open_part, Draft.give_up]

  file = open_part(folder, name)
  size = file.size()
  var draft = Draft { folder, name, file, label: read_label(label_path(folder, name)), size }
  if size > 0 and draft.label?.digest is none { draft.give_up() }
  draft
}

pub fn Draft.open_basis(self) -> Basis {
  Basis { spare: @open_spare(), old_copy: old_copy.open(final_path(@folder, @name)) }
}

// A link is nothing that fetch set aside, so it isn't read.
fn Draft.open_spare(self) -> OldCopy {
  path = spare_path(@folder, @name)
  is_file = file_details.metadata(path, follow: false)?.kind == :file
  if is_file { old_copy.open(path) } else { old_copy.missing() }
}

// A draft has the old copy's permissions from the start, except that its owner may write to it.
fn open_part(folder: Path, name: FileName) -> io.File {
  // Only the draft's name is removed, created or opened for writing.
  claim before io.remove(changed, _) { changed == part_path(folder, name) }
  claim before io.create_new(changed, _) { changed == part_path(folder, name) }
  claim before file_details.chmod(changed, _) { changed == part_path(folder, name) }
  claim before io.open_to_write(changed) { changed == part_path(folder, name) }
  claim never uses files except [
    files.read,
    io.remove,
    io.create_new,
    io.File.close,
    file_details.chmod,
    io.open_to_write,
  ]

  path = part_path(folder, name)

  // Writing through a link would change another file, and perhaps the old copy.
  found = file_details.metadata(path, follow: false)
  if found is some(part) and (part.kind is not :file or part.links > 1) { io.remove(path) }
  if not io.exists(path) {
    io.create_new(path, replacing: old_path(folder, name)).close()
  }

  mode = file_details.metadata_of(io.open(path)).mode
  if (mode & owner_may_write) == 0 { file_details.chmod(path, mode | owner_may_write) }
  io.open_to_write(path)
}

// `create_new` refuses a link, so this follows it. A link to nothing is a missing old copy.
fn old_path(folder: Path, name: FileName) -> Path? {
  file_details.resolve_inside(folder, name, :follow) catch io.Error { reason: :missing, .. } {
    none
  }
}

// A damaged label counts as none, so the draft is only searched.
fn read_label(path: Path) -> Label? {
  saved = io.read(path) catch io.Error { reason: :missing, .. } { return none }
  bytes.try_decode<Label>(saved)
}

// Returns the ticket to resume by, or else a new one for the rounds. Checksums or a script of
// another basis would copy wrong bytes.
pub fn Draft.ticket(self, basis: Basis) -> Ticket {
  if @label is some(label)
      and (label.old_version is none or label.old_version == basis.old_copy.version)
      and (label.spare_version is none or label.spare_version == basis.spare.version) {
    return label.ticket
  }

  protocol.new_ticket()
}

// Call this before sending checksums, which the server keeps under `ticket`.
pub fn Draft.begin_rounds(edit self, ticket: Ticket, basis: Basis) {
  claim @size == old @size and @label?.digest == old @label?.digest
  claim before io.save(path, _) { path == label_path(old @folder, old @name) }

  is_retry = @label?.ticket == ticket and @label?.is_retry == true
  label = Label { digest: @label?.digest, ticket, is_retry }.only_for(basis)

  // An empty draft has too little to lose in a power cut to wait for the disk.
  if @label != label { @save_label(label, durable: @size > 0) }
}

pub fn Draft.is_start_of(self, offer: Offer) -> Bool {
  @label?.digest == offer.digest and @size <= offer.size
}

// Keeps what's been built if it's the start of the offered file, whichever script built it.
pub fn Draft.accept(edit self, offer: Offer, basis: Basis) {
  spec is_its_start = old @label?.digest == offer.digest and old @size <= offer.size
  claim if succeeds {
    @size == if is_its_start { old @size } else { 0 }
  }

  claim if succeeds {
    @label?.digest == offer.digest and @label?.ticket == offer.ticket
  }

  claim before io.save(path, _) { path == label_path(old @folder, old @name) }

  // The label never names a new file while the bytes of another are still on the disk.
  claim before io.save { is_its_start or Draft.clear returned _ }

  if not @is_start_of(offer) { @clear() }
  if @label?.digest == offer.digest and @label?.ticket == offer.ticket { return }

  // Dropping a retry's ticket would go back to the first attempt, so an old copy that's always in
  // use might never get as far as literal bytes.
  is_retry = @label?.digest == offer.digest and @label?.is_retry == true
  label = Label { digest: offer.digest, ticket: offer.ticket, is_retry }
  @save_label(if is_retry { label } else { label.only_for(basis) })
}

fn Draft.save_label(edit self, label: Label, durable: Bool = true) {
  io.save(label_path(@folder, @name), bytes.encode(label), durable)
  @label = label
}

// Sets aside a draft that failed its check. It's whole, so it has all that the spare could give it.
// The offer's ticket now leads to the next attempt.
pub fn Draft.reject(edit self, offer: Offer) {
  claim before io.save(path, _) {
    path == label_path(old @folder, old @name) and Draft.set_aside returned _
  }

  @set_aside()
  @save_label(Label { digest: offer.digest, ticket: offer.ticket, is_retry: true })
}

// Empties a draft that can't be carried on. There's room for one spare, so the longer is kept.
pub fn Draft.give_up(edit self) {
  claim if succeeds { @size == 0 }
  claim before Draft.set_aside {
    any Draft.open_spare returned spare { spare.size <= old @size }
  }

  claim before Draft.clear {
    any Draft.open_spare returned spare { spare.size > old @size }
      or old @size > protocol.max_file_size
  }

  claim never uses files except [files.read, Draft.set_aside, Draft.clear]

  if @open_spare().size <= @size <= protocol.max_file_size { @set_aside() } else { @clear() }
}

// Makes the draft the spare, in place of any other, and begins a new one.
pub fn Draft.set_aside(edit self) {
  claim if succeeds { @size == 0 and io.rename returned _ }
  claim before io.rename(from, to) {
    from == part_path(old @folder, old @name) and to == spare_path(old @folder, old @name)
  }

  claim never uses files except [io.rename, io.sync_parent, open_part]

  // Its bytes needn't be durable, since they're only copied if their checksums match.
  io.rename(part_path(@folder, @name), spare_path(@folder, @name), durable: false)
  io.sync_parent(spare_path(@folder, @name))
  @file = open_part(@folder, @name)
  @size = 0
}

fn Draft.clear(edit self) {
  // Without the sync, a power cut could bring the old bytes back under the next label.
  claim if succeeds { @size == 0 and io.File.resize(_, 0) returned _ }
  claim if succeeds {
    after io.File.resize(cut, _) returned _ {
      any io.File.sync(synced) returned _ { synced.name == cut.name }
    }
  }

  @file.resize(0)
  @file.sync()
  @size = 0
}

pub fn Draft.append(edit self, piece: [u8]) {
  @file.write_at(@size, piece)
  @size += piece.size
  @appended += piece.size
}

// Reads the file back, so that the check covers what's really there.
pub fn Draft.digest(self) -> Digest {
  var hash = Sha256()
  @file.read_with(chunk => {
    if not tasks.yield_now() { fail EndReason.aborted }  // A heartbeat couldn't be sent.
    hash.add(chunk)
  })

  protocol.digest_of(hash)
}

// Replaces the old copy in one step, and keeps its permissions.
pub fn Draft.install(take self, replaced: OldCopy) {
  claim before io.File.sync {
    io.remove(label_path(@folder, @name), durable: true) returned _
  }

  claim before io.rename { io.remove(spare_path(@folder, @name), _) returned _ }

  // What's renamed is the draft, once that very file is synced, and it takes the old copy's name.
  claim before io.rename(from, to) {
    from == part_path(@folder, @name)
      and to == final_path(@folder, @name)
      and any io.File.sync(synced) returned _ { synced.name == old @file.name }
  }

  Draft { folder, name, file, .. } = take self

  io.remove(spare_path(folder, name), durable: false)  // The next removal syncs the folder.

  // The label goes before the sync. After a failed sync, a draft still reads back whole though it
  // may never reach the disk, so no later run may resume it.
  io.remove(label_path(folder, name))
  file.sync()
  if replaced.file is some(old_file) { _ = file_details.copy_permissions(old_file, file) }
  file.close()
  io.rename(part_path(folder, name), final_path(folder, name))
}
