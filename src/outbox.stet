// Sends what the server has to say on one connection, in packets if the caller asked for them.
import server/listener { Connection }
import /share/heartbeat { Pulse }
import /share/packet
import /share/protocol { Coding, Reply }

// A packet is no use until all of it arrives, so a line that soon drops needs short ones first.
const first_packet_sizes = [160, 256, 384, 512, 1 << 10, 2 << 10, 4 << 10, 8 << 10, 16 << 10]

pub unique type Outbox {
  pub readonly coding: Coding,
  pub readonly held: List<u8> = [],  // the start of the next packet
  full_packets: Size = 0,
  pulse: Pulse,
  pub readonly sent: ProofOnly<List<u8>>,  // all that has gone out, as it was before packing
}

pub fn Outbox.new(coding: Coding) -> Outbox {
  Outbox { coding, pulse: Pulse(), sent: proof_only([]) }
}

// All that it has been given, and has sent or will send.
pub spec fn Outbox.taken(self) -> [u8] { @sent + @held }

// The end of these bytes may be held back until `flush`.
pub fn Outbox.add(edit self, edit connection: Connection, bytes: [u8]) {
  if @coding is :plain {
    @sent = proof_only(@sent + bytes)
    return connection.send(bytes)
  }

  var rest = bytes
  while @held.size + rest.size >= @packet_size() {
    room = @packet_size() - @held.size
    @held.extend(rest[..room])
    rest = rest[room..]
    @full_packets += 1
    @flush(edit connection)
  }

  @held.extend(rest)
  @pulse.beat_if_due(edit connection)  // A slow disk may take minutes to fill a packet.
}

fn Outbox.packet_size(self) -> Size {
  first_packet_sizes.get(@full_packets) else packet.max_contents
}

pub fn Outbox.flush(edit self, edit connection: Connection) {
  if @held.is_empty() { return }
  body = packet.pack(@held)
  @sent = proof_only(@sent + @held)
  @held.clear()
  @pulse = Pulse()
  connection.send(concat([Reply.packet(body.size).line(), body]))
}
