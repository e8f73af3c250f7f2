// The hidden file that says what a draft is the start of, and by which ticket to resume it.
import bytes { Bytes }
import io
import system { FileTime }
import /share/protocol { Digest, Offer, Ticket }
import ./basis { Basis }
import ./destination { Destination }

// How far a draft has got is just its size. If a power cut leaves wrong bytes in it, the final
// check finds them.
pub data Label {
  digest: Digest?,                  // none until the first offer
  ticket: Ticket,                   // of a script, or of the rounds that lead to one
  old_version: FileTime? = none,    // if the ticket is only for one version of the old copy
  spare_version: FileTime? = none,  // and of the spare
  is_retry: Bool = false,           // if the ticket follows a failed check
}

Label is Bytes { is_saved = true }

// A damaged label counts as none, so the draft is only searched.
pub fn Label.read(destination: Destination) -> Label? {
  saved = destination.folder.read(
    destination.label_name()
  ) catch io.Error { reason: :missing, .. } {
    return none
  }

  bytes.try_decode<Label>(saved)
}

pub fn Label.save(self, destination: Destination, durable: Bool) {
  destination.folder.save(destination.label_name(), bytes.encode(self), durable: durable)
}

// Checksums or a script of another basis would copy wrong bytes.
pub fn Label.fits(self, basis: Basis) -> Bool {
  (@old_version is none or @old_version == basis.old_copy.version)
    and (@spare_version is none or @spare_version == basis.spare.version)
}

fn Label.only_for(self, basis: Basis) -> Label {
  Label { ..self, old_version: basis.old_copy.version, spare_version: basis.spare.version }
}

// The server keeps the rounds' checksums under `ticket`.
pub fn Label.for_rounds(earlier: Label?, ticket: Ticket, basis: Basis) -> Label {
  is_retry = earlier?.ticket == ticket and earlier?.is_retry == true
  Label { digest: earlier?.digest, ticket, is_retry }.only_for(basis)
}

// A retry's ticket fits any basis. Dropping it would go back to the first attempt, so an old copy
// that's always in use might never get as far as literal bytes.
pub fn Label.for_script(earlier: Label?, offer: Offer, basis: Basis) -> Label {
  is_retry = earlier?.digest == offer.digest and earlier?.is_retry == true
  label = Label { digest: offer.digest, ticket: offer.ticket, is_retry }
  if is_retry { label } else { label.only_for(basis) }
}

// The ticket of a script that failed its check leads to the next attempt.
pub fn Label.for_retry(failed: Offer) -> Label {
  Label { digest: failed.digest, ticket: failed.ticket, is_retry: true }
}
