// The scripts that callers are partway through. One who comes back with a ticket needn't send its
// checksums again. This is only a cache: without it, a caller gets a new script and resumes that.
import codec
import lru { Lru }
import /share/protocol { Digest, FileName, FileSize, Offer, Ticket }
import ./attempt { Attempt }
import ./script { Script }
import ./served { Version }

const max_deliveries = 10_000
const max_memory = 256 << 20
const memory_per_instruction = 24
const lifetime = 24h

// Everything that has to be the same for a script to be used again.
pub data Purpose { member: Text, name: FileName, version: Version, old_size: FileSize }

pub type Delivery {
  pub readonly ticket: Ticket,
  pub readonly purpose: Purpose,
  pub readonly attempt: Attempt,
  pub readonly script: Script,
  pub readonly digest: Digest,
}
  claim @script.size == @purpose.version.stat.size

pub fn Delivery.new(
  purpose: Purpose,
  attempt: Attempt,
  take script: Script,
  digest: Digest,
) -> Delivery {
  proved require script.size == purpose.version.stat.size

  Delivery { ticket: codec.hex(Random.bytes(16)), purpose, attempt, script, digest }
}

pub fn Delivery.offer(self) -> Offer {
  Offer {
    size: @script.size,
    instruction_count: @script.instructions.size,
    saved: @script.saved,
    digest: @digest,
    ticket: @ticket,
  }
}

pub locked port Deliveries = Unfinished { remember, look_up, forget }

pub type Unfinished { by_ticket: Lru<Text, Frozen<Delivery>> }

pub fn Unfinished.new() -> Unfinished {
  Unfinished { by_ticket: Lru.new(max_entries: max_deliveries, max_weight: max_memory) }
}

pub fn Unfinished.remember(edit self, delivery: Frozen<Delivery>, now: MonotonicTime) {
  weight = delivery.script.instructions.size * memory_per_instruction
  _ = @by_ticket.put(delivery.ticket, delivery, weight, expires: now + lifetime)
}

pub fn Unfinished.look_up(edit self, ticket: Ticket, now: MonotonicTime) -> Frozen<Delivery>? {
  @by_ticket.get(ticket, now)
}

pub fn Unfinished.forget(edit self, ticket: Ticket) { @by_ticket.remove(ticket) }

pub fn recall(ticket: Ticket?, purpose: Purpose) -> Frozen<Delivery>? {
  claim if result is some(delivery) { delivery.purpose == purpose }

  delivery = try Deliveries.look_up(try ticket, Clock.monotonic())
  if delivery.purpose == purpose { delivery } else { none }
}
