// The caller's side of one connection.
import /share/heartbeat { Pulse }
import /share/protocol { FileName, Offer, Question, Run, Ticket, Wanted }
import ./basis { Basis }
import ./draft { Draft }
import ./link { BadReply, Link }
import ./progress { Progress }

const max_read_size = 64 << 10
const max_copy_size = 1 << 20

// Why fetch hangs up and connects again, which is the only way to give another size of basis.
pub type Restart = version_check | other_version | failed_check

// Builds the draft, and returns the offer if it passes the final check.
pub fn complete(
  edit link: Link,
  name: FileName,
  basis: Basis,
  edit draft: Draft,
  edit progress: Progress,
) -> Offer {
  claim if succeeds { last Draft.digest returned built and built == result.digest }

  // Nothing changes the draft after its check.
  claim never uses files except [
    files.read,
    Draft.begin_rounds,
    Draft.give_up,
    Draft.accept,
    Draft.append,
    Draft.reject,
  ]
  claim if succeeds {
    Draft.give_up never called
      and Draft.reject never called
      and after Draft.digest returned _ { Draft.append never called and Draft.accept never called }
  }

  if draft.standing is :in_doubt {
    // With nothing to copy from, a caller is made an offer without being asked for checksums.
    link.send(:fetch(Wanted { name, old_size: 0, ticket: none }))
    :script(offer) = link.receive() else fail BadReply {}
    draft.standing = :confirmed
    check_version(offer, edit draft)
    fail Restart.version_check
  }

  ticket = draft.ticket(basis)
  link.send(:fetch(Wanted { name, old_size: basis.size(), ticket }))
  offer = answer_questions(edit link, basis, ticket, edit draft, edit progress)
  check_version(offer, edit draft)
  draft.accept(offer, basis)
  draft.standing = :assumed
  follow_script(edit link, offer, basis, edit draft)
  digest = heartbeat.during(edit link.connection, () => draft.digest())

  // If this waited for `retry` and the line dropped, the same bytes would use up the next attempt.
  if digest != offer.digest { draft.reject(offer) }
  link.send(:check(digest))
  if digest == offer.digest { return offer }  // There's no need to wait for `done`.

  if link.receive() is not :retry { fail BadReply {} }
  Log.line("the final check failed, so the server is trying again")
  fail Restart.failed_check
}

fn check_version(offer: Offer, edit draft: Draft) {
  claim if (old draft).is_start_of(offer) { succeeds and Draft.give_up never called }

  if draft.size > 0 and not draft.is_start_of(offer) {
    draft.give_up()
    fail Restart.other_version
  }
}

fn answer_questions(
  edit link: Link,
  basis: Basis,
  ticket: Ticket,
  edit draft: Draft,
  edit progress: Progress,
) -> Offer {
  loop {
    match link.receive() {
      :script(offer) => return offer
      :checksums(scheme, block_size, run_count) if run_count <= protocol.max_question_blocks => {
        // If the draft is of another version, checksums that left it out would be for nothing.
        if draft.size > 0 and draft.standing is :assumed {
          draft.standing = :in_doubt
          fail Restart.version_check
        }

        runs = List.filled_by(run_count, _ => receive_run(edit link))
        draft.begin_rounds(ticket, basis)
        question = Question { scheme, block_size, runs }
        progress.note_question(question)
        answer(edit link, question, basis)
      }
      else => fail BadReply {}
    }
  }
}

fn receive_run(edit link: Link) -> Run {
  :run(run) = link.receive() else fail BadReply {}
  run
}

fn answer(edit link: Link, question: Question, basis: Basis) {
  Question { scheme, block_size, runs } = question
  var pairs = List<u8>()
  for run in runs {
    if run.offset + run.count * block_size > basis.size() { fail BadReply {} }
    basis.read_blocks(run.offset, run.count, block_size, bytes => {
      for block in bytes.chunks(block_size) { scheme.write_pair(block, edit pairs) }
      if pairs.size >= link.batch_size() { link.send_checksums(replace(edit pairs, [])) }
    })
  }

  link.send_checksums(pairs)
  link.end_answer()
}

fn follow_script(edit link: Link, offer: Offer, basis: Basis, edit draft: Draft) {
  // It asks for exactly what it lacks, and adds to what it has.
  claim before Link.send(_, request) { request == :from(old draft.size) }
  claim never uses files except [files.read, Draft.append]

  // Whatever arrives, the draft never outgrows the offered size.
  claim if old draft.size <= offer.size { draft.size <= offer.size }

  link.send(:from(draft.size))

  // The server may have sent everything, and be waiting for the check, long before this ends.
  link.pulse = Pulse()
  var previous: Int? = none
  while draft.size < offer.size {
    :instruction(number, step) = link.receive() else fail BadReply {}
    if previous is some(last) and number != last + 1 { fail BadReply {} }
    if step.size > offer.size - draft.size { fail BadReply {} }
    previous = number

    if step.from is some(from) and from + step.size > basis.size() { fail BadReply {} }
    (start, end) = (draft.size, draft.size + step.size)
    while draft.size < end {
      left = end - draft.size
      draft.append(match step.from {
        some(from) => basis.read(from + draft.size - start, min(left, max_copy_size))
        none => link.read_some(min(left, max_read_size))
      })

      link.beat_if_due()
    }
  }

  link.pulse = none
  link.expect_end_of_packet()
}
