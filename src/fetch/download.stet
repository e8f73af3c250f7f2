// The caller's side of a connection, once it has signed in.
import /share/heartbeat { Pulse }
import /share/protocol { Offer, Question, Reply, Run, Ticket, Wanted }
import ./basis { Basis }
import ./draft { Draft }
import ./interruption { Interruption }
import ./link { BadReply, Link }
import ./progress { Progress }

const max_read_size = 64 << 10
const max_copy_size = 1 << 20

// Whether the draft is known to be of the version that's served. That's assumed until the server
// refuses its ticket and asks for checksums, and again from the next script on.
type Standing = assumed | in_doubt | confirmed

// What one connection leaves for the next.
pub type Download { pub draft: Draft, pub progress: Progress, standing: Standing = :assumed }

pub fn Download.new(take draft: Draft) -> Download { Download { draft, progress: Progress() } }

pub fn Download.needs_version(self) -> Bool { @standing is :in_doubt }

// Uses a connection just to learn which version is served, and returns the reason for another.
// Checksums have to wait for that, since a draft of another version is to be searched too.
pub fn Download.learn_version(edit self, edit link: Link) -> Interruption {
  claim never uses files except [files.read, give_up_if_other]

  // With nothing to copy from, a caller is made an offer without being asked for checksums.
  link.send(:fetch(Wanted { name: @draft.destination.name, old_size: 0, ticket: none }))
  :script(offer) = link.receive() else fail BadReply {}
  @standing = :confirmed
  if give_up_if_other(offer, edit @draft) { :other_version } else { :same_version }
}

// Builds the draft, and returns the offer if it passes the final check.
pub fn Download.complete(edit self, edit link: Link, basis: Basis) -> Offer {
  claim if succeeds { last Draft.digest returned built and built == result.digest }

  // Nothing changes the draft after its check.
  claim never uses files except [
    files.read,
    Draft.begin_rounds,
    Draft.give_up,
    Draft.accept,
    Draft.append,
    Draft.reject,
  ]
  claim if succeeds {
    Draft.give_up never called
      and Draft.reject never called
      and after Draft.digest returned _ { Draft.append never called and Draft.accept never called }
  }

  ticket = @draft.ticket(basis)
  link.send(:fetch(Wanted { name: @draft.destination.name, old_size: basis.size(), ticket }))
  first = receive_reply(edit link)
  if first is :checksums(..) and @draft.size > 0 and @standing is :assumed {
    @standing = :in_doubt
    fail Interruption.version_in_doubt
  }

  offer = @answer_questions(edit link, first, basis, ticket)
  if give_up_if_other(offer, edit @draft) { fail Interruption.other_version }
  @draft.accept(offer, basis)
  @standing = :assumed
  follow_script(edit link, offer, basis, edit @draft)
  digest = heartbeat.during(edit link.connection, () => @draft.digest())

  // If this waited for `retry` and the line dropped, the same bytes would use up the next attempt.
  if digest != offer.digest { @draft.reject(offer) }
  link.send(:check(digest))
  if digest == offer.digest { return offer }  // There's no need to wait for `done`.

  if link.receive() is not :retry { fail BadReply {} }
  Log.line("the final check failed, so the server is trying again")
  fail Interruption.failed_check
}

// Returns true if the draft had bytes of another version than the offered one.
fn give_up_if_other(offer: Offer, edit draft: Draft) -> Bool {
  claim if (old draft).is_start_of(offer) { succeeds and not result and Draft.give_up never called }

  is_other = draft.size > 0 and not draft.is_start_of(offer)
  if is_other { draft.give_up() }
  is_other
}

// Like `Link.receive`, but refuses a question that's too long to hold.
fn receive_reply(edit link: Link) -> Reply {
  reply = link.receive()
  if reply is :checksums(_, _, run_count) and run_count > protocol.max_question_blocks {
    fail BadReply {}
  }

  reply
}

// Answers `first`, if it's a question, and each that follows. Returns the offer that ends them.
fn Download.answer_questions(
  edit self,
  edit link: Link,
  take first: Reply,
  basis: Basis,
  ticket: Ticket,
) -> Offer {
  var reply = first
  while reply is :checksums(scheme, block_size, run_count) {
    runs = List.filled_by(run_count, _ => receive_run(edit link))
    @draft.begin_rounds(ticket, basis)
    question = Question { scheme, block_size, runs }
    @progress.note_question(question)
    answer(edit link, question, basis)
    reply = receive_reply(edit link)
  }

  :script(offer) = reply else fail BadReply {}
  offer
}

fn receive_run(edit link: Link) -> Run {
  :run(run) = link.receive() else fail BadReply {}
  run
}

fn answer(edit link: Link, question: Question, basis: Basis) {
  Question { scheme, block_size, runs } = question
  var pairs = List<u8>()
  for run in runs {
    if run.offset + run.count * block_size > basis.size() { fail BadReply {} }
    basis.read_blocks(run.offset, run.count, block_size, bytes => {
      for block in bytes.chunks(block_size) { scheme.write_pair(block, edit pairs) }
      if pairs.size >= link.batch_size() { link.send_checksums(replace(edit pairs, [])) }
    })
  }

  link.send_checksums(pairs)
  link.end_answer()
}

fn follow_script(edit link: Link, offer: Offer, basis: Basis, edit draft: Draft) {
  // It asks for exactly what it lacks, and adds to what it has.
  claim before Link.send(_, request) { request == :from(old draft.size) }
  claim never uses files except [files.read, Draft.append]

  // Whatever arrives, the draft never outgrows the offered size.
  claim if old draft.size <= offer.size { draft.size <= offer.size }

  link.send(:from(draft.size))

  // The server may have sent everything, and be waiting for the check, long before this ends.
  link.pulse = Pulse()
  var previous: Int? = none
  while draft.size < offer.size {
    :instruction(number, step) = link.receive() else fail BadReply {}
    if previous is some(last) and number != last + 1 { fail BadReply {} }
    if step.size > offer.size - draft.size { fail BadReply {} }
    previous = number

    if step.from is some(from) and from + step.size > basis.size() { fail BadReply {} }
    (start, end) = (draft.size, draft.size + step.size)
    while draft.size < end {
      left = end - draft.size
      draft.append(match step.from {
        some(from) => basis.read(from + draft.size - start, min(left, max_copy_size))
        none => link.read_some(min(left, max_read_size))
      })

      link.beat_if_due()
    }
  }

  link.pulse = none
  link.expect_end_of_packet()
}
