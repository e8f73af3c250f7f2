// Sends what the server has to say on one connection, in packets if the caller asked for them,
// and within any limit that it gave.
import server/listener { Connection }
import /share/heartbeat { Pulse }
import /share/packet
import /share/protocol { Coding, Limit, Reply }
import /share/throttle { Throttle }

// A packet is no use until all of it arrives, so a line that soon drops needs short ones first.
const first_packet_sizes = [160, 256, 384, 512, 1 << 10, 2 << 10, 4 << 10, 8 << 10, 16 << 10]

// What packets have cost so far. An early one is sent before it's full, since a message has ended.
spec data Cost { extra_bytes: Int, early_packets: Int }

pub unique type Outbox {
  pub readonly coding: Coding,
  pub throttle: Throttle,
  pub readonly held: List<u8> = [],  // the start of the next packet
  full_packets: Size = 0,
  pulse: Pulse,
  pub readonly sent: ProofOnly<List<u8>>,  // all that has gone out, as it was before packing
  cost: ProofOnly<Cost>,
}
  claim @held.size <= packet_size(@full_packets)
  claim if @coding is :plain { @held.is_empty() }

  // Packets add at most 0.1%, and 22 bytes for each of the first nine and for each early one.
  claim 1000 * @cost.extra_bytes
    <= @sent.size + 1000 * 22 * (min(@full_packets, 9) + @cost.early_packets)

fn packet_size(number: Size) -> Size { first_packet_sizes.get(number) else packet.max_contents }

pub fn Outbox.new(coding: Coding, limit: Limit?) -> Outbox {
  spec free = Cost { extra_bytes: 0, early_packets: 0 }
  Outbox {
    coding,
    throttle: Throttle(limit),
    pulse: Pulse(),
    sent: proof_only([]),
    cost: proof_only(free),
  }
}

// All that it has been given, and has sent or will send.
pub spec fn Outbox.taken(self) -> [u8] { @sent + @held }

// The end of these bytes may be held back until `flush`.
pub fn Outbox.add(edit self, edit connection: Connection, bytes: [u8]) {
  claim if succeeds { @taken() == (old self).taken() + bytes }
  claim @taken().is_prefix_of((old self).taken() + bytes)
  claim @coding == old @coding
  claim if fails { fails :aborted }
  claim never uses Connection.send except [Outbox.send_plain, Outbox.fill_packets]

  if @coding is :plain {
    @send_plain(edit connection, bytes)
  } else {
    @fill_packets(edit connection, bytes)
  }
}

fn Outbox.send_plain(edit self, edit connection: Connection, bytes: [u8]) {
  claim @sent == old @sent + bytes
  claim before Throttle.send(_, _, given) { given == bytes }
  claim Throttle.send.calls.size == 1
  claim if succeeds { Throttle.send returned _ }
  claim never uses Connection.send except [Throttle.send]

  @sent = proof_only(@sent + bytes)
  @throttle.send(edit connection, bytes)
}

fn Outbox.fill_packets(edit self, edit connection: Connection, bytes: [u8]) {
  proved require @coding is :compressed
  claim if succeeds { @taken() == (old self).taken() + bytes }
  claim @taken().is_prefix_of((old self).taken() + bytes)
  claim @cost.early_packets == old @cost.early_packets
  claim never uses Connection.send except [Outbox.send_held, Pulse.beat_if_due]

  var rest = bytes
  while @held.size + rest.size >= packet_size(@full_packets) {
    invariant @taken() + rest == (old self).taken() + bytes

    room = packet_size(@full_packets) - @held.size
    @held.extend(rest[..room])
    rest = rest[room..]
    @send_held(edit connection)
  }

  @held.extend(rest)
  @pulse.beat_if_due(edit connection)  // A slow disk may take minutes to fill a packet.
}

// Call this at the end of each message, before reading the caller's answer.
pub fn Outbox.flush(edit self, edit connection: Connection) {
  claim @sent == (old self).taken() and @held.is_empty()
  claim if succeeds { Outbox.send_held returned _ }
  claim if fails { fails :aborted }
  claim never uses Connection.send except [Outbox.send_held]

  @send_held(edit connection)
  @throttle.settle(edit connection)
}

fn Outbox.send_held(edit self, edit connection: Connection) {
  claim @sent == (old self).taken() and @held.is_empty()

  // What was held goes out as one packet, whose cost is counted.
  claim Throttle.send.calls.size == if (old @held).is_empty() { 0 } else { 1 }
  claim if succeeds { Throttle.send never failed }
  claim never uses Connection.send except [Throttle.send]
  claim before Throttle.send(_, _, given) {
    given.size <= 64 << 10
      and last packet.pack(old @held) returned body
      and given == "packet ".bytes + signed_decimal(body.size) + "\n".bytes + body
  }

  claim every Throttle.send(_, _, given) returned _ {
    @cost.extra_bytes == old @cost.extra_bytes + given.size - (old @held).size
  }

  if @held.is_empty() { return }
  body = packet.pack(@held)
  wire = concat([Reply.packet(body.size).line(), body])
  is_full = @held.size == packet_size(@full_packets)
  if is_full { @full_packets += 1 }
  @cost = proof_only(
    Cost {
      extra_bytes: @cost.extra_bytes + wire.size - @held.size,
      early_packets: @cost.early_packets + if is_full { 0 } else { 1 },
    }
  )

  @sent = proof_only(@sent + @held)
  @held.clear()
  @throttle.send(edit connection, wire)
  @pulse = Pulse()  // Heartbeats aren't paced, so they mustn't follow a slow packet.
}
