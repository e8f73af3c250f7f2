// The scripts and the rounds that callers are partway through. One who comes back with a ticket
// needn't send its checksums again. This is only a cache: without it, the rounds begin again.
import lru { Lru }
import /share/protocol { BlockSize, Coding, Digest, FileName, Offer, OldSize, Ticket }
import ./attempt { Attempt }
import ./script { Script }
import ./served { Version }

const max_tickets = 10_000
const max_memory = 256 << 20
const memory_per_instruction = 24
const lifetime = 24h

// Everything that has to be the same for a script or an answer to be used again.
pub data Purpose { member: Text, name: FileName, version: Version, old_size: OldSize }

// The rounds of one attempt. Their answers are kept under a ticket that the caller already has,
// if there is one. Compression changes what's asked, so answers are only good for one coding.
pub data Rounds { ticket: Ticket?, purpose: Purpose, attempt: Attempt, coding: Coding }

pub type Delivery {
  pub readonly ticket: Ticket,
  pub readonly rounds_ticket: Ticket?,
  pub readonly purpose: Purpose,
  pub readonly attempt: Attempt,
  pub readonly script: Script,
  pub readonly digest: Digest,
}
  claim @script.size == @purpose.version.stat.size

pub fn Delivery.new(rounds: Rounds, take script: Script, digest: Digest) -> Delivery {
  proved require script.size == rounds.purpose.version.stat.size

  Rounds { ticket: rounds_ticket, purpose, attempt, .. } = rounds
  Delivery { ticket: protocol.new_ticket(), rounds_ticket, purpose, attempt, script, digest }
}

pub fn Delivery.offer(self) -> Offer {
  Offer {
    size: @script.size,
    instruction_count: @script.instructions.size,
    saved: @script.saved,
    digest: @digest,
    ticket: @ticket,
  }
}

pub locked port Deliveries = Unfinished {
  remember,
  look_up,
  forget,
  begin_rounds,
  look_up_rounds,
  answer_so_far,
  add_to_answer,
  forget_rounds,
}

// A caller may choose the ticket of its rounds, so each member has tickets of its own for those.
type Key = script(Ticket) | rounds(member: Text, Ticket)

type Entry = script(Frozen<Delivery>) | rounds(Rounds, answers: Map<BlockSize, List<u8>>)

fn Entry.weight(self) -> Int {
  match self {
    :script(delivery) => delivery.script.instructions.size * memory_per_instruction
    :rounds(_, answers) => answers.map((_, answer) => answer.size).sum()
  }
}

fn Rounds.key(self) -> Key? { :rounds(@purpose.member, try @ticket) }

pub type Unfinished { entries: Lru<Key, Entry> }

pub fn Unfinished.new() -> Unfinished {
  Unfinished { entries: Lru.new(max_entries: max_tickets, max_weight: max_memory) }
}

fn Unfinished.put(edit self, key: Key, take entry: Entry, now: MonotonicTime) {
  weight = entry.weight()
  _ = @entries.put(key, entry, weight, expires: now + lifetime)
}

pub fn Unfinished.remember(edit self, delivery: Frozen<Delivery>, now: MonotonicTime) {
  @put(:script(delivery.ticket), :script(delivery), now)
}

pub fn Unfinished.look_up(edit self, ticket: Ticket, now: MonotonicTime) -> Frozen<Delivery>? {
  some(:script(delivery)) = @entries.lookup(:script(ticket), now) else return none
  delivery
}

pub fn Unfinished.forget(edit self, ticket: Ticket) { @entries.remove(:script(ticket)) }

// Keeps the ticket's answers only if they belong to these very rounds. Returns true if it has some.
pub fn Unfinished.begin_rounds(edit self, rounds: Rounds, now: MonotonicTime) -> Bool {
  key = rounds.key() else return false
  if @entries.lookup(key, now) is some(:rounds(kept, answers)) and kept == rounds {
    return not answers.is_empty()
  }

  @put(key, :rounds(rounds, Map()), now)
  false
}

pub fn Unfinished.look_up_rounds(
  edit self,
  member: Str,
  ticket: Ticket,
  now: MonotonicTime,
) -> Rounds? {
  some(:rounds(rounds, _)) = @entries.lookup(:rounds(member, ticket), now) else return none
  rounds
}

pub fn Unfinished.answer_so_far(
  edit self,
  rounds: Rounds,
  block_size: BlockSize,
  now: MonotonicTime,
) -> List<u8> {
  key = rounds.key() else return []
  some(:rounds(kept, answers)) = @entries.lookup(key, now) else return []
  if kept == rounds and answers.get(block_size) is some(answer) { answer } else { [] }
}

// `answer` is all that one connection knows of it. A connection that was given up on may still be
// receiving, so this only ever adds what no other has.
pub fn Unfinished.add_to_answer(
  edit self,
  rounds: Rounds,
  block_size: BlockSize,
  answer: [u8],
  now: MonotonicTime,
) {
  key = rounds.key() else return
  edit entry = @entries.lookup(key, now) else return
  if edit entry is :rounds(kept, answers) and kept == rounds {
    edit known = answers.get_or_insert(block_size, [])
    if known.size < answer.size { known.extend(answer[known.size..]) }

    // Only `put` changes an entry's weight.
    grown = Entry.rounds(rounds, replace(edit answers, Map()))
    @put(key, grown, now)
  }
}

pub fn Unfinished.forget_rounds(edit self, member: Str, ticket: Ticket) {
  @entries.remove(:rounds(member, ticket))
}

pub fn recall(ticket: Ticket?, purpose: Purpose) -> Frozen<Delivery>? {
  claim if result is some(delivery) { delivery.purpose == purpose }

  delivery = try Deliveries.look_up(try ticket, Clock.monotonic())
  if delivery.purpose == purpose { delivery } else { none }
}

// Returns the attempt that a ticket's rounds belong to, or else the first. Another size of old copy
// spoils their answers, but is no reason to go back to an attempt that failed.
pub fn attempt_reached(ticket: Ticket?, purpose: Purpose) -> Attempt {
  claim result is :first
    or any Deliveries.look_up_rounds(member, given, _) returned some(rounds) {
      member == purpose.member
        and given == ticket
        and rounds.attempt == result
        and rounds.purpose.name == purpose.name
        and rounds.purpose.version == purpose.version
    }

  given = ticket else return :first
  rounds = Deliveries.look_up_rounds(purpose.member, given, Clock.monotonic()) else return :first
  if Purpose { ..rounds.purpose, old_size: purpose.old_size } == purpose {
    rounds.attempt
  } else {
    :first
  }
}
