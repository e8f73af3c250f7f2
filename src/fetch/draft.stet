// The new file while it's being built, in a hidden file beside the old copy.
import bytes { Bytes }
import file_details
import io { Folder }
import sha256 { Sha256 }
import system { FileTime }
import tasks
import unix { Process }
import server/listener { EndReason }
import /share/protocol { Digest, FileName, Offer, Ticket }
import ./access { Access, owner_may_write }
import ./basis { Basis }
import ./old_copy { OldCopy }

// Says which file a draft is the start of. How far it has got is just its size. If a power cut
// leaves wrong bytes in it, the final check finds them.
data Label {
  digest: Digest?,                  // none until the first offer
  ticket: Ticket,                   // of a script, or of the rounds that lead to one
  old_version: FileTime? = none,    // if the ticket is only for one version of the old copy
  spare_version: FileTime? = none,  // and of the spare
  is_retry: Bool = false,           // if the ticket follows a failed check
}

Label is Bytes { is_saved = true }

fn Label.only_for(self, basis: Basis) -> Label {
  Label { ..self, old_version: basis.old_copy.version, spare_version: basis.spare.version }
}

// Whether the draft is known to be of the version that's served. That's assumed until the
// server refuses its ticket and asks for checksums.
pub type Standing = assumed | in_doubt | confirmed

// Something was moved or replaced, so what fetch has open isn't what the member sees.
pub data Moved {}

Moved is Shown {
  fn text(self) -> LogLine { "the folder or the draft changed during the run" }
}

// The folder stays open, and all changes go through it, since `into` may come to name another.
pub type Draft {
  into: Path,
  folder: Folder,
  name: FileName,
  file: io.File,
  label: Label?,
  checked: io.Stat? = none,  // the file as it was when its digest was last taken
  pub readonly size: Size,
  pub readonly appended: Size = 0,  // in this run, counting any that were given up since
  pub standing: Standing = :assumed,
}

fn part_name(name: FileName) -> Text { ".{name}.part" }

fn label_name(name: FileName) -> Text { ".{name}.label" }

fn spare_name(name: FileName) -> Text { ".{name}.spare" }

spec fn Draft.is_label(self, place: Folder, name: Str) -> Bool {
  place.name == @folder.name and name == label_name(@name)
}

// Opens what an earlier download left, or else an empty draft.
pub fn open(into: Path, take folder: Folder, name: FileName) -> Draft {
  claim never uses files except [files.read, open_part, Draft.give_up]

  if not is_same(io.stat(into), folder.stat()) { fail Moved {} }
  file = open_part(into, folder, name)
  (size, label) = (file.size(), read_label(folder, name))
  var draft = Draft { into, folder, name, file, label, size }
  if size > 0 and draft.label?.digest is none { draft.give_up() }
  draft
}

fn is_same(first: io.Stat?, second: io.Stat?) -> Bool {
  first is some(one) and second is some(other) and one.is_same_file(other)
}

// Fails unless `into` still names the open folder, and `name` there is the open file.
fn Draft.expect_at(self, name: Str) {
  is_there = is_same(io.stat(@into), @folder.stat()) and is_same(@folder.stat(name), @file.stat())
  if not is_there { fail Moved {} }
}

// Call this before each connection. It makes the draft and the spare as private as the old copy.
pub fn Draft.open_basis(self) -> Basis {
  claim if succeeds and result.old_copy.file is not none {
    Draft.restrict(_, part_name(@name), _) returned _
      and (Draft.has_spare returned false or Draft.restrict(_, spare_name(@name), _) returned _)
  }

  claim never uses files except [files.read, Draft.restrict]

  @expect_at(part_name(@name))
  copied = old_copy.open("{@into}/{@name}")
  if copied.file is some(old_file) {
    allowed = access.of(old_file)
    @restrict(part_name(@name), allowed)
    if @has_spare() { @restrict(spare_name(@name), allowed) }
  }

  Basis { spare: @open_spare(), old_copy: copied }
}

// A file that's private enough isn't touched, since any change to the spare ends its ticket.
fn Draft.restrict(self, name: Str, allowed: Access) {
  file = @folder.open(name)
  found = access.of(file)
  wanted = found.narrowed_to(allowed, Process.user())
  if wanted == found { return }

  // A spare with a second name may be any other file, whose mode isn't fetch's to change.
  if name == spare_name(@name) and file_details.metadata_of(file).links > 1 {
    @folder.save_with(name, durable: false, write => file.read_with(chunk => write(chunk)))
  }

  new_owner: Int? = if wanted.user == found.user { none } else { wanted.user }
  file_details.set_metadata(@folder, name, mode: wanted.mode, user: new_owner)

  // Some disks ignore a change of mode, and report no error.
  now = access.of(@folder.open(name))
  if now.narrowed_to(allowed, Process.user()) != now { fail @folder.error(name, :denied) }
}

// A link is nothing that fetch set aside, so it isn't read.
fn Draft.has_spare(self) -> Bool { @folder.stat(spare_name(@name))?.kind == :file }

fn Draft.open_spare(self) -> OldCopy {
  if @has_spare() { old_copy.open("{@into}/{spare_name(@name)}") } else { old_copy.missing() }
}

// A draft has the old copy's permissions from the start, except that its owner may write to it.
fn open_part(into: Path, folder: Folder, name: FileName) -> io.File {
  // Only the draft's name is removed, created or opened for writing.
  claim before Folder.remove(place, changed, _) {
    place.name == folder.name and changed == part_name(name)
  }

  claim before Folder.create_new(place, changed) {
    place.name == folder.name and changed == part_name(name)
  }

  claim before file_details.set_metadata(_, changed) { changed == part_name(name) }
  claim before file_details.set_metadata<Folder>(place) { place.name == folder.name }
  claim file_details.set_metadata<system.OpenFile> never called
  claim before Folder.open_to_write(place, changed) {
    place.name == folder.name and changed == part_name(name)
  }

  claim never uses files except [
    files.read,
    Folder.remove,
    Folder.create_new,
    io.File.close,
    file_details.set_metadata,
    Folder.open_to_write,
    io.File.lock,
  ]

  part = part_name(name)

  // Writing through a link would change another file, and perhaps the old copy.
  if file_details.metadata_in(folder, part) is some(found)
      and (found.kind is not :file or found.links > 1) {
    folder.remove(part)
  }

  if not folder.exists(part) {
    folder.create_new(part, replacing: old_name(into, name)).close()
  }

  mode = file_details.metadata_of(folder.open(part)).mode
  if (mode & owner_may_write) == 0 {
    file_details.set_metadata(folder, part, mode: mode | owner_may_write)
  }

  // If the lock was removed, or the draft was moved here, another run may still be writing to it.
  file = folder.open_to_write(part)
  file.lock()
  file
}

// `create_new` refuses a link, so this follows it. A link to nothing is a missing old copy.
fn old_name(into: Path, name: FileName) -> Text? {
  file_details.resolve_inside_text(into, name, :follow) catch io.Error { reason: :missing, .. } {
    none
  }
}

// A damaged label counts as none, so the draft is only searched.
fn read_label(folder: Folder, name: FileName) -> Label? {
  saved = folder.read(label_name(name)) catch io.Error { reason: :missing, .. } { return none }
  bytes.try_decode<Label>(saved)
}

// Returns the ticket to resume by, or else a new one for the rounds. Checksums or a script of
// another basis would copy wrong bytes.
pub fn Draft.ticket(self, basis: Basis) -> Ticket {
  if @label is some(label)
      and (label.old_version is none or label.old_version == basis.old_copy.version)
      and (label.spare_version is none or label.spare_version == basis.spare.version) {
    return label.ticket
  }

  protocol.new_ticket()
}

// Call this before sending checksums, which the server keeps under `ticket`.
pub fn Draft.begin_rounds(edit self, ticket: Ticket, basis: Basis) {
  claim @size == old @size and @label?.digest == old @label?.digest
  claim before Folder.save(place, saved) { (old self).is_label(place, saved) }

  is_retry = @label?.ticket == ticket and @label?.is_retry == true
  label = Label { digest: @label?.digest, ticket, is_retry }.only_for(basis)

  // An empty draft has too little to lose in a power cut to wait for the disk.
  if @label != label { @save_label(label, durable: @size > 0) }
}

pub fn Draft.is_start_of(self, offer: Offer) -> Bool {
  @label?.digest == offer.digest and @size <= offer.size
}

// Keeps what's been built if it's the start of the offered file, whichever script built it.
pub fn Draft.accept(edit self, offer: Offer, basis: Basis) {
  spec is_its_start = old @label?.digest == offer.digest and old @size <= offer.size
  claim if succeeds {
    @size == if is_its_start { old @size } else { 0 }
  }

  claim if succeeds {
    @label?.digest == offer.digest and @label?.ticket == offer.ticket
  }

  claim before Folder.save(place, saved) { (old self).is_label(place, saved) }

  // The label never names a new file while the bytes of another are still on the disk.
  claim before Folder.save { is_its_start or Draft.clear returned _ }

  if not @is_start_of(offer) { @clear() }
  if @label?.digest == offer.digest and @label?.ticket == offer.ticket { return }

  // Dropping a retry's ticket would go back to the first attempt, so an old copy that's always in
  // use might never get as far as literal bytes.
  is_retry = @label?.digest == offer.digest and @label?.is_retry == true
  label = Label { digest: offer.digest, ticket: offer.ticket, is_retry }
  @save_label(if is_retry { label } else { label.only_for(basis) })
}

fn Draft.save_label(edit self, label: Label, durable: Bool = true) {
  @expect_at(part_name(@name))
  @folder.save(label_name(@name), bytes.encode(label), durable: durable)
  @label = label
}

// Sets aside a draft that failed its check. It's whole, so it has all that the spare could give it.
// The offer's ticket now leads to the next attempt.
pub fn Draft.reject(edit self, offer: Offer) {
  claim before Folder.save(place, saved) {
    (old self).is_label(place, saved) and Draft.set_aside returned _
  }

  @set_aside()
  @save_label(Label { digest: offer.digest, ticket: offer.ticket, is_retry: true })
}

// Empties a draft that can't be carried on. There's room for one spare, so the longer is kept.
pub fn Draft.give_up(edit self) {
  claim if succeeds { @size == 0 }
  claim before Draft.set_aside {
    any Draft.open_spare returned spare { spare.size <= old @size }
  }

  claim before Draft.clear {
    any Draft.open_spare returned spare { spare.size > old @size }
      or old @size > protocol.max_file_size
  }

  claim never uses files except [files.read, Draft.set_aside, Draft.clear]

  if @open_spare().size <= @size <= protocol.max_file_size { @set_aside() } else { @clear() }
}

// Makes the draft the spare, in place of any other, and begins a new one.
pub fn Draft.set_aside(edit self) {
  claim if succeeds { @size == 0 and Folder.rename returned _ }
  claim before Folder.rename(place, from, to) {
    place.name == (old @folder).name
      and from == part_name(old @name)
      and to == spare_name(old @name)
  }

  claim never uses files except [files.read, Folder.rename, Folder.sync, open_part]

  @expect_at(part_name(@name))

  // Its bytes needn't be durable, since they're only copied if their checksums match.
  @folder.rename(part_name(@name), spare_name(@name), durable: false)
  @sync_folder()
  @file = open_part(@into, @folder, @name)
  @size = 0
}

fn Draft.clear(edit self) {
  // Without the sync, a power cut could bring the old bytes back under the next label.
  claim if succeeds { @size == 0 and io.File.resize(_, 0) returned _ }
  claim if succeeds {
    after io.File.resize(cut, _) returned _ {
      any io.File.sync(synced) returned _ { synced.name == cut.name }
    }
  }

  @expect_at(part_name(@name))
  @file.resize(0)
  @sync()
  @size = 0
}

// A sync fails with `missing` if the file has lost its last name.
fn Draft.sync(self) {
  @file.sync() catch io.Error { reason: :missing, .. } { fail Moved {} }
}

// A folder that the member may not list can't be synced, and a durable rename would skip it too.
fn Draft.sync_folder(self) {
  @folder.sync() catch io.Error { reason: :unsupported, .. } {}
}

pub fn Draft.append(edit self, piece: [u8]) {
  @file.write_at(@size, piece)
  @size += piece.size
  @appended += piece.size
}

// Reads the file back, so that the check covers what's really there.
pub fn Draft.digest(edit self) -> Digest {
  @checked = @file.stat()
  var hash = Sha256()
  @file.read_with(chunk => {
    if not tasks.yield_now() { fail EndReason.aborted }  // A heartbeat couldn't be sent.
    hash.add(chunk)
  })

  protocol.digest_of(hash)
}

// Replaces the old copy in one step, and keeps its permissions.
pub fn Draft.install(take self, replaced: OldCopy) {
  claim before io.File.sync {
    any Folder.remove(place, removed, durable) returned _ { @is_label(place, removed) and durable }
  }

  claim before Folder.rename {
    any Folder.remove(place, removed, _) returned _ {
      place.name == @folder.name and removed == spare_name(@name)
    }
  }

  // What's renamed is the draft, once that very file is synced, and it takes the old copy's name.
  claim before Folder.rename(place, from, to) {
    place.name == @folder.name
      and from == part_name(@name)
      and to == @name
      and any io.File.sync(synced) returned _ { synced.name == old @file.name }
  }

  // After the last sync, that name is found to have the file as it was when it was checked.
  claim before Folder.rename(_, from) {
    after io.File.sync returned _ {
      Draft.expect_at(_, from) returned _ and any io.File.stat returned now { @checked == now }
    }
  }

  // It only succeeds if the file is then found where the member asked for it.
  claim if succeeds {
    Folder.rename returned _
      and after Folder.rename returned _ { Draft.expect_at(_, @name) returned _ }
  }

  part = part_name(@name)
  @expect_at(part)
  @folder.remove(spare_name(@name), durable: false)  // The next removal syncs the folder.

  // The label goes before the sync. After a failed sync, a draft still reads back whole though it
  // may never reach the disk, so no later run may resume it.
  @folder.remove(label_name(@name))
  @sync()
  if replaced.file is some(old_file) {
    _ = file_details.copy_permissions(old_file, @file)
    @sync()
  }

  // A rename can only go by name, so nothing slow may come between it and these checks.
  @expect_at(part)
  if @checked != @file.stat() { fail Moved {} }
  @folder.rename(part, @name, durable: false)
  @expect_at(@name)
  @sync_folder()
}
