// A member's connection once it has signed in: one attempt after another to deliver one file.
part rounds

import codec
import sha256
import server/listener { Connection }
import /share/heartbeat { Pulse }
import /share/protocol { Digest, Question, Refusal, Reply }
import /share/throttle { Throttle }
import ./deliveries { Deliveries, Delivery, Purpose, Rounds }
import ./evidence
import ./inbox
import ./outbox { Outbox }
import ./plan { Planner }
import ./script { Script, inserted_size, total_size }
import ./served { ServedFile }
import ./transfer

// The connection isn't a field, since the listener only lends it.
unique type Session { outbox: Outbox, file: ServedFile }

pub fn serve(edit connection: Connection, root: Path, member: Str) {
  // A caller is only told that it's done if it built the file that it was offered.
  claim before Session.send(_, _, reply) {
    if reply is :done {
      any Session.deliver(_, _, offered) returned built { built == offered.digest }
    }
  }

  // What's delivered is the file that was asked for, by a script that was made for this purpose.
  claim before Session.deliver(current, _, delivery) {
    any inbox.receive returned :fetch(wanted) {
      (any served.open(folder, name) returned opened {
        folder == root and name == wanted.name and identical(opened, current.file)
      })
        and delivery.purpose.member == member
        and delivery.purpose.name == wanted.name
        and delivery.purpose.old_size == wanted.old_size
        and delivery.purpose.version == current.file.version
    }
  }

  claim before Session.prepare(current, _, _) {
    any served.open returned opened { identical(opened, current.file) }
  }

  claim served.open.calls.size <= 1
  claim never uses Delivery.new except [Session.prepare]

  // A session begins with the first attempt, unless a ticket resumes a later one.
  claim before Session.prepare(_, _, rounds) {
    Session.deliver called
      or last deliveries.attempt_reached(_, rounds.purpose) returned rounds.attempt
  }

  // Each script after that follows a failed check and `retry`, and is of the next attempt.
  claim before Session.deliver(_, _, next) {
    if Session.deliver called {
      last Session.deliver(_, _, offered) returned built
        and built != offered.digest
        and offered.attempt.next() == next.attempt
        and last Session.send(_, _, :retry) returned _
    }
  }

  // It never stops short. It ends with `done`, or a step fails, or even literal bytes were wrong.
  claim if succeeds { Session.send(_, _, :done) returned _ }
  claim if fails {
    Session.deliver never called
      or Session.deliver failed _
      or Session.prepare failed _
      or Session.send failed _
      or (last Session.deliver(_, _, offered) returned built
        and built != offered.digest
        and offered.attempt is :literal)
  }

  (wanted, coding, limit) = inbox.receive_fetch(edit connection)

  // A caller sends no receipt while it carries out a long copy.
  if limit is not none { inbox.allow_long_silences(edit connection) }

  var session = Session { outbox: Outbox(coding, limit), file: served.open(root, wanted.name) }
  version = session.file.version
  purpose = Purpose { member, name: wanted.name, version, old_size: wanted.old_size }
  var delivery = deliveries.recall(wanted.ticket, purpose)
    else session.prepare(edit connection, Rounds {
      ticket: wanted.ticket,
      purpose,
      attempt: deliveries.attempt_reached(wanted.ticket, purpose),
      coding,
    })

  loop {
    built = session.deliver(edit connection, delivery.value)
    Deliveries.forget(delivery.ticket)
    if built == delivery.digest { return session.send(edit connection, :done) }

    Log.line("{member}'s {wanted.name} failed its check after the {delivery.attempt.name} attempt")
    attempt = delivery.attempt.next() else fail Refusal.check_failed

    // The failed script's ticket names the retry's rounds, even if `retry` never arrives.
    rounds = Rounds { ticket: delivery.ticket, purpose, attempt, coding }
    _ = Deliveries.begin_rounds(rounds, Clock.monotonic())
    session.send(edit connection, :retry)
    delivery = session.prepare(edit connection, rounds)
  }
}

// Returns the digest of the file that the caller built.
fn Session.deliver(edit self, edit connection: Connection, delivery: Delivery) -> Digest {
  proved require delivery.script.size == @file.size

  // The offer describes this delivery, and counts as saved exactly the bytes that aren't inserted.
  claim before Session.send(_, _, reply) {
    reply is :script(offer)
      and offer.size == total_size(delivery.script.instructions)
      and offer.saved == offer.size - inserted_size(delivery.script.instructions)
      and offer.instruction_count == delivery.script.instructions.size
      and offer.digest == delivery.digest
      and offer.ticket == delivery.ticket
  }

  // Then its script is sent, once, from the offset that the caller asked for.
  claim before transfer.send_instructions(_, _, source, script, start) {
    identical(source, old @file)
      and script == delivery.script
      and Session.send returned _
      and last inbox.receive returned :from(start)
  }

  claim Session.send.calls.size <= 1 and transfer.send_instructions.calls.size <= 1
  claim never uses Connection.send except [Session.send, transfer.send_instructions]
  claim if succeeds {
    transfer.send_instructions returned _ and last inbox.receive returned :check(result)
  }

  @send(edit connection, :script(delivery.offer()))
  :from(start) = inbox.receive(edit connection) else fail Refusal.bad_request
  if start > @file.size { fail Refusal.bad_request }

  // Only now is the caller known to have the script's ticket.
  if delivery.rounds_ticket is some(ticket) {
    Deliveries.forget_rounds(delivery.purpose.member, ticket)
  }

  transfer.send_instructions(edit connection, edit @outbox, @file, delivery.script, start)
  :check(built) = inbox.receive(edit connection) else fail Refusal.bad_request
  built
}

fn Session.send(edit self, edit connection: Connection, reply: Reply) {
  @outbox.add(edit connection, reply.line())
  @outbox.flush(edit connection)
}
