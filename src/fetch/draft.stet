// The new file while it's being built, in a hidden file beside the old copy.
part last_step

import file_details
import io { Folder }
import sha256 { Sha256 }
import sockets
import system
import tasks
import server/listener { EndReason }
import /share/protocol { Digest, Offer, Ticket }
import ./access { owner_may_write }
import ./basis { Basis }
import ./destination { Destination, Moved }
import ./label { Label }
import ./old_copy { OldCopy }
import ./spare

pub type Draft {
  pub readonly destination: Destination,
  file: io.File,
  label: Label?,
  checked: io.Stat? = none,  // the file as it was when its digest was last taken
  pub readonly size: Size,
  pub readonly appended: Size = 0,  // in this run, counting any that were given up since
}

// Opens what an earlier download left, or else an empty draft.
pub fn Draft.open(take destination: Destination) -> Draft {
  claim never uses files except [files.read, open_file, Draft.give_up]

  destination.expect_unmoved()
  file = open_file(destination)
  (size, label) = (file.size(), Label.read(destination))
  var draft = Draft { destination, file, label, size }
  if size > 0 and draft.label?.digest is none { draft.give_up() }
  draft
}

// Fails if the folder or the draft has been moved or replaced.
pub fn Draft.expect_in_place(self) {
  @destination.expect_file_at(@destination.draft_name(), @file)
}

// A draft has the old copy's permissions from the start, except that its owner may write to it.
fn open_file(destination: Destination) -> io.File {
  // Only the draft is removed, created, given a mode or opened for writing.
  claim before Folder.remove(place, changed, _) { destination.is_draft(place, changed) }
  claim before Folder.create_new(place, changed) { destination.is_draft(place, changed) }
  claim before Folder.open_to_write(place, changed) { destination.is_draft(place, changed) }

  // `set_metadata` also takes a folder's bare handle, which has no name to compare.
  claim before file_details.set_metadata(_, changed) { changed == destination.draft_name() }
  claim before file_details.set_metadata<Folder>(place, changed) {
    destination.is_draft(place, changed)
  }

  claim file_details.set_metadata<system.OpenFile> never called

  claim never uses files except [
    files.read,
    Folder.remove,
    Folder.create_new,
    io.File.close,
    file_details.set_metadata,
    Folder.open_to_write,
    io.File.lock,
  ]

  folder = destination.folder
  name = destination.draft_name()

  // Writing through a link would change another file, and perhaps the old copy.
  if file_details.metadata_in(folder, name) is some(found)
      and (found.kind is not :file or found.links > 1) {
    folder.remove(name)
  }

  // `create_new` takes permissions from the file that it will replace, but not through a link.
  if not folder.exists(name) {
    folder.create_new(name, replacing: destination.resolved_name()).close()
  }

  mode = file_details.metadata_of(folder.open(name)).mode
  if (mode & owner_may_write) == 0 {
    file_details.set_metadata(folder, name, mode: mode | owner_may_write)
  }

  // If the lock was removed, or the draft was moved here, another run may still be writing to it.
  file = folder.open_to_write(name)
  file.lock()
  file
}

// Returns the ticket to resume by, or else a new one for the rounds.
pub fn Draft.ticket(self, basis: Basis) -> Ticket {
  if @label is some(label) and label.fits(basis) { label.ticket } else { protocol.new_ticket() }
}

// Call this before sending checksums, which the server keeps under `ticket`.
pub fn Draft.begin_rounds(edit self, ticket: Ticket, basis: Basis) {
  claim @size == old @size and @label?.digest == old @label?.digest
  claim before Folder.save(place, saved) { (old @destination).is_label(place, saved) }

  label = Label.for_rounds(@label, ticket, basis)

  // An empty draft has too little to lose in a power cut to wait for the disk.
  if @label != label { @save_label(label, durable: @size > 0) }
}

pub fn Draft.is_start_of(self, offer: Offer) -> Bool {
  @label?.digest == offer.digest and @size <= offer.size
}

// Keeps what's been built if it's the start of the offered file, whichever script built it.
pub fn Draft.accept(edit self, offer: Offer, basis: Basis) {
  spec is_its_start = old @label?.digest == offer.digest and old @size <= offer.size
  claim if succeeds {
    @size == if is_its_start { old @size } else { 0 }
  }

  claim if succeeds {
    @label?.digest == offer.digest and @label?.ticket == offer.ticket
  }

  claim before Folder.save(place, saved) { (old @destination).is_label(place, saved) }

  // The label never names a new file while the bytes of another are still on the disk.
  claim before Folder.save { is_its_start or Draft.clear returned _ }

  if not @is_start_of(offer) { @clear() }
  if @label?.digest == offer.digest and @label?.ticket == offer.ticket { return }
  @save_label(Label.for_script(@label, offer, basis))
}

fn Draft.save_label(edit self, label: Label, durable: Bool = true) {
  @expect_in_place()
  label.save(@destination, durable)
  @label = label
}

// Sets aside a draft that failed its check. It's whole, so it has all that the spare could give it.
pub fn Draft.reject(edit self, offer: Offer) {
  claim before Folder.save(place, saved) {
    (old @destination).is_label(place, saved) and Draft.set_aside returned _
  }

  @set_aside()
  @save_label(Label.for_retry(offer))
}

// Empties a draft that can't be carried on. There's room for one spare, so the longer is kept.
pub fn Draft.give_up(edit self) {
  claim if succeeds { @size == 0 }
  claim before Draft.set_aside {
    any spare.open returned found { found.size <= old @size }
  }

  claim before Draft.clear {
    any spare.open returned found { found.size > old @size } or old @size > protocol.max_file_size
  }

  claim never uses files except [files.read, Draft.set_aside, Draft.clear]

  if spare.open(@destination).size <= @size <= protocol.max_file_size {
    @set_aside()
  } else {
    @clear()
  }
}

// Makes the draft the spare, in place of any other, and begins a new one.
pub fn Draft.set_aside(edit self) {
  claim if succeeds { @size == 0 and Folder.rename returned _ }
  claim before Folder.rename(place, from, to) {
    (old @destination).is_draft(place, from) and (old @destination).is_spare(place, to)
  }

  claim never uses files except [files.read, Folder.rename, Folder.sync, open_file]

  @expect_in_place()

  // Its bytes needn't be durable, since they're only copied if their checksums match.
  @destination.folder.rename(@destination.draft_name(), @destination.spare_name(), durable: false)
  @destination.sync()
  @file = open_file(@destination)
  @size = 0
}

fn Draft.clear(edit self) {
  // Without the sync, a power cut could bring the old bytes back under the next label.
  claim if succeeds { @size == 0 and io.File.resize(_, 0) returned _ }
  claim if succeeds {
    after io.File.resize(cut, _) returned _ {
      any io.File.sync(synced) returned _ { synced.name == cut.name }
    }
  }

  @expect_in_place()
  @file.resize(0)
  @sync()
  @size = 0
}

// A sync fails with `missing` if the file has lost its last name.
fn Draft.sync(self) {
  @file.sync() catch io.Error { reason: :missing, .. } { fail Moved {} }
}

pub fn Draft.append(edit self, piece: [u8]) {
  @file.write_at(@size, piece)
  @size += piece.size
  @appended += piece.size
}

// Reads the file back, so that the check covers what's really there.
pub fn Draft.digest(edit self) -> Digest {
  @checked = @file.stat()
  var hash = Sha256()
  @file.read_with(chunk => {
    if not tasks.yield_now() { fail EndReason.aborted }  // A heartbeat couldn't be sent.
    hash.add(chunk)
  })

  protocol.digest_of(hash)
}
