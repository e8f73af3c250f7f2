// One connection, which fetches one file.
import codec
import net
import sha256
import tasks
import server/auth_throttle
import server/config
import server/listener { Connection, EndReason }
import /share/heartbeat { Pulse }
import /share/protocol { Digest, Question, Refusal, Reply }
import /share/throttle { Throttle }
import ./attempt { Attempt }
import ./deliveries { Deliveries, Delivery, Purpose, Rounds }
import ./evidence
import ./inbox
import ./outbox { Outbox }
import ./plan { Planner }
import ./script { Script, inserted_size, total_size }
import ./served { ServedFile }
import ./transfer

const first_part_runs = 16

pub const options: listener.Options = listener.Options {
  shutdown_timeout: 4s,
  write_timeout: 10m,  // A caller reads nothing while it carries out a long copy.
  // Most sessions take a few megabytes. One that reaches the quotas takes about 200.
  memory_per_connection: 32 << 20,
  limits: tasks.Limits { cpu: :per_slice(30s), memory: 512 << 20 },
}

pub fn handle_connection(edit connection: Connection, root: Path, tokens: config.Tokens) {
  // No file is touched for a stranger, who's sent nothing but an error.
  claim before served.open(folder, _) { is_member() and folder == root }
  claim never uses files except [served.open, ServedFile.read]
  claim before serve_member { is_member() }
  claim never uses Connection.send except [refuse, serve_member]

  // A session is under the name of the token's owner, so nobody gets another member's tickets.
  claim before serve_member(_, _, member) {
    last auth_throttle.verify_token_text returned :valid(member)
  }

  {
    member = sign_in(edit connection, tokens)
    serve_member(edit connection, root, member)
  } catch Refusal(refusal) {
    refuse(edit connection, refusal)
  }
}

// An error is never in a packet, since it may come before the caller has asked for them.
fn refuse(edit connection: Connection, refusal: Refusal) {
  claim before Connection.send(_, given) { given == Reply.error(refusal).line().bytes }

  connection.send(Reply.error(refusal).line())
}

spec fn is_member() -> Bool {
  any auth_throttle.verify_token_text returned outcome { outcome is :valid(_) }
}

// Returns the member's name.
fn sign_in(edit connection: Connection, tokens: config.Tokens) -> Text {
  connection.mark_idle()
  line = connection.read_line(protocol.max_line_size)  // A stranger can't stay on by heartbeats.
  some(:hello(token)) = protocol.parse_request(line) else fail Refusal.bad_request
  match auth_throttle.verify_token_text(connection.socket, token, tokens) {
    :valid(member) => member
    :invalid => fail Refusal.denied
    :try_later => fail Refusal.busy
  }
}

fn serve_member(edit connection: Connection, root: Path, member: Str) {
  // A caller is only told that it's done if it built the file that it was offered.
  claim before send(_, _, reply) {
    if reply is :done {
      any deliver(_, _, _, offered) returned built { built == offered.digest }
    }
  }

  // What's delivered is the file that was asked for, by a script that was made for this purpose.
  claim before deliver(_, _, source, delivery) {
    any inbox.receive returned :fetch(wanted) {
      (any served.open(folder, name) returned opened {
        folder == root and name == wanted.name and identical(opened, source)
      })
        and delivery.purpose.member == member
        and delivery.purpose.name == wanted.name
        and delivery.purpose.old_size == wanted.old_size
        and delivery.purpose.version == source.version
    }
  }

  claim before prepare(_, _, source, _) {
    any served.open returned opened { identical(opened, source) }
  }

  claim served.open.calls.size <= 1
  claim never uses Delivery.new except [prepare]

  // A session begins with the first attempt, unless a ticket resumes a later one.
  claim before prepare(_, _, _, rounds) {
    deliver called or last deliveries.attempt_reached(_, rounds.purpose) returned rounds.attempt
  }

  // Each script after that follows a failed check and `retry`, and is of the next attempt.
  claim before deliver(_, _, _, next) {
    if deliver called {
      last deliver(_, _, _, offered) returned built
        and built != offered.digest
        and offered.attempt.next() == next.attempt
        and last send(_, _, :retry) returned _
    }
  }

  // It never stops short. It ends with `done`, or a step fails, or even literal bytes were wrong.
  claim if succeeds { send(_, _, :done) returned _ }
  claim if fails {
    deliver never called
      or deliver failed _
      or prepare failed _
      or send failed _
      or (last deliver(_, _, _, offered) returned built
        and built != offered.digest
        and offered.attempt is :literal)
  }

  (wanted, coding, limit) = inbox.receive_fetch(edit connection)
  var outbox = Outbox(coding, limit)

  // A caller sends no receipt while it carries out a long copy.
  if limit is not none { inbox.allow_long_silences(edit connection) }

  file = served.open(root, wanted.name)
  purpose = Purpose { member, name: wanted.name, version: file.version, old_size: wanted.old_size }
  var delivery = deliveries.recall(wanted.ticket, purpose)
    else prepare(edit connection, edit outbox, file, Rounds {
      ticket: wanted.ticket,
      purpose,
      attempt: deliveries.attempt_reached(wanted.ticket, purpose),
      coding,
    })

  loop {
    built = deliver(edit connection, edit outbox, file, delivery.value)
    Deliveries.forget(delivery.ticket)
    if built == delivery.digest { return send(edit connection, edit outbox, :done) }

    Log.line("{member}'s {wanted.name} failed its check after the {delivery.attempt.name} attempt")
    attempt = delivery.attempt.next() else fail Refusal.check_failed

    // The failed script's ticket names the retry's rounds, even if `retry` never arrives.
    rounds = Rounds { ticket: delivery.ticket, purpose, attempt, coding }
    _ = Deliveries.begin_rounds(rounds, Clock.monotonic())
    send(edit connection, edit outbox, :retry)
    delivery = prepare(edit connection, edit outbox, file, rounds)
  }
}

fn prepare(
  edit connection: Connection,
  edit outbox: Outbox,
  file: ServedFile,
  rounds: Rounds,
) -> Frozen<Delivery> {
  proved require rounds.purpose.version == file.version
  claim if succeeds {
    result.purpose == rounds.purpose and result.attempt == rounds.attempt
  }

  claim before ask(_, _, question, asked, _) {
    asked == rounds and rounds.attempt.scheme == question.scheme
  }

  claim if succeeds and rounds.attempt is :literal { result.script.saved == 0 }

  // A match on the quick checksum alone never causes a copy. A write would make `holds` false.
  claim never uses files except [files.read]
  claim every contents: List<u8> {
    if succeeds and file.holds(contents) { is_vouched_for(result.script, contents) }
  }

  // An honest caller never copies a wrong byte, unless strong checksums collide.
  claim every contents: List<u8>, old_copy: List<u8> {
    if succeeds and file.holds(contents) and answers_can_be_trusted(old_copy, contents) {
      every offset in 0..file.size {
        if result.script.origin_of(offset) is some(from) { old_copy.get(from) == contents[offset] }
      }
    }
  }

  // The final check is against the SHA-256 of the whole file.
  claim every contents: List<u8> {
    if succeeds and file.holds(contents) {
      codec.hex_decoded(result.digest) == sha256.sha256_of(contents)
    }
  }

  // Every attempt's script is remembered, so that its ticket can resume it.
  claim if succeeds { Deliveries.remember(result) called }

  is_resumed = Deliveries.begin_rounds(rounds, Clock.monotonic())
  var planner = Planner(file.size, rounds.purpose.old_size, rounds.attempt, rounds.coding)
  while heartbeat.during(edit connection, () => planner.next_round(file)) is some(round) {
    // A round keeps copies that earlier answers vouched for, and adds those that its own does.
    invariant every contents: List<u8> {
      if file.holds(contents) { is_vouched_for(planner.script, contents) }
    }

    answer = ask(edit connection, edit outbox, round.question, rounds, is_resumed)
    heartbeat.during(edit connection, () => planner.apply(round, answer, file))
  }

  digest = heartbeat.during(edit connection, () => file.digest())
  delivery = Frozen.of(Delivery(rounds, planner.script, digest))
  Deliveries.remember(delivery, Clock.monotonic())
  delivery
}

// Each byte that the script copies is vouched for by one of the caller's answers so far.
spec fn is_vouched_for(script: Script, contents: [u8]) -> Bool {
  every offset in 0..script.size {
    if script.origin_of(offset) is some(from) {
      any ask(_, _, question, _, _) returned answer {
        evidence.vouches_for_byte(question, answer, contents, offset, from)
      }
    }
  }
}

spec fn answers_can_be_trusted(old_copy: [u8], contents: [u8]) -> Bool {
  every ask(_, _, question, _, _) returned answer {
    evidence.is_honest(question, answer, old_copy)
      and not evidence.has_collision(question, old_copy, contents)
  }
}

// Returns the whole answer, but only asks for the part that no earlier connection brought.
fn ask(
  edit connection: Connection,
  edit outbox: Outbox,
  question: Question,
  rounds: Rounds,
  is_resumed: Bool,
) -> List<u8> {
  claim if succeeds {
    last Deliveries.answer_so_far(rounds, question.block_size, _) returned kept
      and kept.first_items(result.size) + bytes_read() == result
  }

  // Nothing else is taken from the connection, apart from receipts.
  claim never uses network.io except [
    Connection.read_some,
    Outbox.add,
    Outbox.flush,
    Throttle.acknowledge,
    Pulse.beat_if_due,
  ]

  var answer = Deliveries.answer_so_far(rounds, question.block_size, Clock.monotonic())
  size = question.answer_size()
  answer.truncate(size)

  // A line that has dropped once may not last through a long question, so it gets growing parts.
  var max_runs = if is_resumed { first_part_runs } else { question.runs.size }
  while answer.size < size {
    var part = question.after(answer.size / question.scheme.pair_size())
    part.runs.truncate(max_runs)
    ask_part(edit connection, edit outbox, part, rounds, edit answer)
    max_runs *= 2
  }

  answer
}

spec fn bytes_read() -> [u8] {
  Connection.read_some.calls.flat_map(call => call.result else [])
}

fn ask_part(
  edit connection: Connection,
  edit outbox: Outbox,
  part: Question,
  rounds: Rounds,
  edit answer: List<u8>,
) {
  claim if succeeds { answer == old answer + bytes_read() }

  var lines = Reply.checksums(part.scheme, part.block_size, part.runs.size).line()
  for run in part.runs { lines.add(Reply.run(run).line()) }
  outbox.add(edit connection, lines)
  outbox.flush(edit connection)
  inbox.allow_long_silences(edit connection)  // The question may still be in a tunnel's buffers.

  // The caller may have handed all of its answer to a tunnel long ago, so it needs heartbeats.
  var pulse = Pulse()
  end = answer.size + part.answer_size()
  while answer.size < end {
    invariant answer == old answer + bytes_read()

    arrived = connection.read_some(end - answer.size)
    answer.extend(arrived)

    // This can't wait for the connection to fail, since the caller often notices that first.
    whole_pairs = answer[..answer.size - answer.size % part.scheme.pair_size()]
    Deliveries.add_to_answer(rounds, part.block_size, whole_pairs, Clock.monotonic())
    outbox.throttle.acknowledge(connection, arrived.size)
    if answer.size < end { pulse.beat_if_due(edit connection) }
  }
}

// Returns the digest of the file that the caller built.
fn deliver(
  edit connection: Connection,
  edit outbox: Outbox,
  file: ServedFile,
  delivery: Delivery,
) -> Digest {
  proved require delivery.script.size == file.size

  // The offer describes this delivery, and counts as saved exactly the bytes that aren't inserted.
  claim before send(_, _, reply) {
    reply is :script(offer)
      and offer.size == total_size(delivery.script.instructions)
      and offer.saved == offer.size - inserted_size(delivery.script.instructions)
      and offer.instruction_count == delivery.script.instructions.size
      and offer.digest == delivery.digest
      and offer.ticket == delivery.ticket
  }

  // Then its script is sent, once, from the offset that the caller asked for.
  claim before transfer.send_instructions(_, _, source, script, start) {
    identical(source, file)
      and script == delivery.script
      and send returned _
      and last inbox.receive returned :from(start)
  }

  claim send.calls.size <= 1 and transfer.send_instructions.calls.size <= 1
  claim never uses Connection.send except [send, transfer.send_instructions]
  claim if succeeds {
    transfer.send_instructions returned _ and last inbox.receive returned :check(result)
  }

  send(edit connection, edit outbox, :script(delivery.offer()))
  :from(start) = inbox.receive(edit connection) else fail Refusal.bad_request
  if start > file.size { fail Refusal.bad_request }

  // Only now is the caller known to have the script's ticket.
  if delivery.rounds_ticket is some(ticket) {
    Deliveries.forget_rounds(delivery.purpose.member, ticket)
  }

  transfer.send_instructions(edit connection, edit outbox, file, delivery.script, start)
  :check(built) = inbox.receive(edit connection) else fail Refusal.bad_request
  built
}

fn send(edit connection: Connection, edit outbox: Outbox, reply: Reply) {
  outbox.add(edit connection, reply.line())
  outbox.flush(edit connection)
}

pub fn send_goodbye(socket: net.Conn, reason: EndReason) {
  // These may come in the middle of a message.
  claim if reason is :aborted | :stopped(_) { Net.write never called }

  refusal: Refusal = match reason {
    :full | :draining => :busy
    :too_long => :bad_request
    :idle | :stopped(_) | :closed | :aborted => return
  }

  _ = Net.write(socket, Reply.error(refusal).line())
}
