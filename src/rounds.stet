// Makes an attempt's script, by asking for rounds of checksums or carrying on from earlier ones.
part of session

const first_part_runs = 16

fn Session.prepare(edit self, edit connection: Connection, rounds: Rounds) -> Frozen<Delivery> {
  proved require rounds.purpose.version == @file.version
  claim identical(@file, old @file)
  claim if succeeds {
    result.purpose == rounds.purpose and result.attempt == rounds.attempt
  }

  claim before Session.ask(_, _, question, asked, _) {
    asked == rounds and rounds.attempt.scheme == question.scheme
  }

  claim if succeeds and rounds.attempt is :literal { result.script.saved == 0 }

  // A match on the quick checksum alone never causes a copy. A write would make `holds` false.
  claim never uses files except [files.read]
  claim every contents: List<u8> {
    if succeeds and @file.holds(contents) { is_vouched_for(result.script, contents) }
  }

  // An honest caller never copies a wrong byte, unless strong checksums collide.
  claim every contents: List<u8>, old_copy: List<u8> {
    if succeeds and @file.holds(contents) and answers_can_be_trusted(old_copy, contents) {
      every offset in 0..@file.size {
        if result.script.origin_of(offset) is some(from) { old_copy.get(from) == contents[offset] }
      }
    }
  }

  // The final check is against the SHA-256 of the whole file.
  claim every contents: List<u8> {
    if succeeds and @file.holds(contents) {
      codec.hex_decoded(result.digest) == sha256.sha256_of(contents)
    }
  }

  // Every attempt's script is remembered, so that its ticket can resume it.
  claim if succeeds { Deliveries.remember(result) called }

  is_resumed = Deliveries.begin_rounds(rounds, Clock.monotonic())
  var planner = Planner(@file.size, rounds.purpose.old_size, rounds.attempt, rounds.coding)
  while heartbeat.during(edit connection, () => planner.next_round(@file)) is some(round) {
    // A round keeps copies that earlier answers vouched for, and adds those that its own does.
    invariant every contents: List<u8> {
      if @file.holds(contents) { is_vouched_for(planner.script, contents) }
    }

    answer = @ask(edit connection, round.question, rounds, is_resumed)
    heartbeat.during(edit connection, () => planner.apply(round, answer, @file))
  }

  digest = heartbeat.during(edit connection, () => @file.digest())
  delivery = Frozen.of(Delivery(rounds, planner.script, digest))
  Deliveries.remember(delivery, Clock.monotonic())
  delivery
}

// Each byte that the script copies is vouched for by one of the caller's answers so far.
spec fn is_vouched_for(script: Script, contents: [u8]) -> Bool {
  every offset in 0..script.size {
    if script.origin_of(offset) is some(from) {
      any Session.ask(_, _, question, _, _) returned answer {
        evidence.vouches_for_byte(question, answer, contents, offset, from)
      }
    }
  }
}

spec fn answers_can_be_trusted(old_copy: [u8], contents: [u8]) -> Bool {
  every Session.ask(_, _, question, _, _) returned answer {
    evidence.is_honest(question, answer, old_copy)
      and not evidence.has_collision(question, old_copy, contents)
  }
}

// Returns the whole answer, but only asks for the part that no earlier connection brought.
fn Session.ask(
  edit self,
  edit connection: Connection,
  question: Question,
  rounds: Rounds,
  is_resumed: Bool,
) -> List<u8> {
  claim if succeeds {
    last Deliveries.answer_so_far(rounds, question.block_size, _) returned kept
      and kept.first_items(result.size) + bytes_read() == result
  }

  // Nothing else is taken from the connection, apart from receipts.
  claim never uses network.io except [
    Connection.read_some,
    Outbox.add,
    Outbox.flush,
    Throttle.acknowledge,
    Pulse.beat_if_due,
  ]

  var answer = Deliveries.answer_so_far(rounds, question.block_size, Clock.monotonic())
  size = question.answer_size()
  answer.truncate(size)

  // A line that has dropped once may not last through a long question, so it gets growing parts.
  var max_runs = if is_resumed { first_part_runs } else { question.runs.size }
  while answer.size < size {
    var part = question.after(answer.size / question.scheme.pair_size())
    part.runs.truncate(max_runs)
    @ask_part(edit connection, part, rounds, edit answer)
    max_runs *= 2
  }

  answer
}

spec fn bytes_read() -> [u8] {
  Connection.read_some.calls.flat_map(call => call.result else [])
}

fn Session.ask_part(
  edit self,
  edit connection: Connection,
  part: Question,
  rounds: Rounds,
  edit answer: List<u8>,
) {
  claim if succeeds { answer == old answer + bytes_read() }

  var lines = Reply.checksums(part.scheme, part.block_size, part.runs.size).line()
  for run in part.runs { lines.add(Reply.run(run).line()) }
  @outbox.add(edit connection, lines)
  @outbox.flush(edit connection)
  inbox.allow_long_silences(edit connection)  // The question may still be in a tunnel's buffers.

  // The caller may have handed all of its answer to a tunnel long ago, so it needs heartbeats.
  var pulse = Pulse()
  end = answer.size + part.answer_size()
  while answer.size < end {
    invariant answer == old answer + bytes_read()

    arrived = connection.read_some(end - answer.size)
    answer.extend(arrived)

    // This can't wait for the connection to fail, since the caller often notices that first.
    whole_pairs = answer[..answer.size - answer.size % part.scheme.pair_size()]
    Deliveries.add_to_answer(rounds, part.block_size, whole_pairs, Clock.monotonic())
    @outbox.throttle.acknowledge(connection, arrived.size)
    if answer.size < end { pulse.beat_if_due(edit connection) }
  }
}
