// The caller's end of one connection, which paces what goes up, unpacks what comes down and counts
// what crosses it.
import net
import streams
import server/listener { Connection, EndReason }
import /share/allowance
import /share/heartbeat { Pulse }
import /share/packet
import /share/protocol { Coding, Limit, Reply, Request }
import /share/throttle { Throttle }
import /share/wire { Line }
import ./interruption { Interruption }
import ./traffic { Traffic }

const max_silence = 60s
const max_batch_size = 2048

pub data BadReply {}

BadReply is Shown {
  fn text(self) -> LogLine { "the server broke the protocol" }
}

pub data TooOldForLimit {}

TooOldForLimit is Shown {
  fn text(self) -> LogLine { "the server is too old for --limit" }
}

pub unique type Link {
  pub connection: Connection,  // Apart from heartbeats, use it only through the Link.
  coding: Coding,
  throttle: Throttle,
  has_heard_reply: Bool = false,
  unpacked: streams.Buffer,
  pub pulse: Pulse? = none,  // set while heartbeats are due, and can't be taken for checksums
}

pub fn Link.new(socket: net.ConnId, coding: Coding, limit: Limit?) -> Link {
  var connection = listener.wrap_outgoing(socket, max_silence)
  connection.write_timeout = 10m  // A slow tunnel makes room for checksums in large, rare steps.
  Link { connection, coding, throttle: Throttle(limit), unpacked: streams.Buffer() }
}

pub fn Link.traffic(self) -> Traffic {
  Traffic {
    sent: Net.bytes_written(@connection.socket),
    received: @throttle.reader.consumed + @connection.buffered_size(),
    connections: 1,
  }
}

pub fn Link.send(edit self, request: Request) {
  @throttle.send_line(edit @connection, request.line())
}

// How many bytes of checksums to gather before sending them. It's few enough that the server isn't
// left in silence, and that gathering them isn't a pause in which the limit goes unused.
pub fn Link.batch_size(self) -> Size {
  limit = @throttle.limit() else return max_batch_size
  min(allowance.piece_size(limit), max_batch_size)
}

// A write that fails partway is counted whole, so none is long.
pub fn Link.send_checksums(edit self, pairs: [u8]) {
  for batch in pairs.chunks(max_batch_size) { @throttle.send(edit @connection, batch) }
}

// Call this after the last checksum of an answer.
pub fn Link.end_answer(edit self) { @throttle.settle(edit @connection) }

pub fn Link.beat_if_due(edit self) {
  if edit @pulse is some(pulse) { pulse.beat_if_due(edit @connection) }
}

pub fn Link.receive(edit self) -> Reply {
  line = if @coding is :plain { @wire_line() } else { @unpacked_line() }
  reply = protocol.parse_reply(line) else fail BadReply {}
  if reply is :error(refusal) { fail refusal }
  reply
}

pub fn Link.read_some(edit self, max_bytes: Size) -> List<u8> {
  claim if succeeds { result.size <= max_bytes }

  if @coding is :plain { return @wire_bytes(max_bytes) }
  if @unpacked.is_empty() { @unpack_next() }
  copy @unpacked.read(min(max_bytes, @unpacked.size()))
}

// Call this where the server has to wait for an answer. A packet that runs on counts as damaged.
pub fn Link.expect_end_of_packet(self) {
  if not @unpacked.is_empty() { fail EndReason.aborted }
}

fn Link.unpacked_line(edit self) -> List<u8> {
  loop {
    if @unpacked.buffered().find('\n') is some(size) {
      return copy @unpacked.read(size + 1)[..size]
    }

    if @unpacked.size() > protocol.max_line_size { fail EndReason.too_long }
    @unpack_next()
  }
}

// Anything but an intact packet or an error is damage, which counts as a dropped line.
fn Link.unpack_next(edit self) {
  claim if succeeds {
    last packet.unpack returned some(contents)
      and @unpacked.buffered() == (old @unpacked).buffered() + contents
  }

  size = match protocol.parse_reply(@wire_line()) {
    some(:packet(body_size)) => body_size
    some(:error(refusal)) => fail refusal
    else => fail EndReason.aborted
  }

  var body = List<u8>()
  while body.size < size {
    @beat_if_due()  // On a slow line, one packet can take minutes.
    body.append(@wire_bytes(size - body.size))
  }

  @unpacked.push(packet.unpack(body) else fail EndReason.aborted)
}

fn Link.wire_line(edit self) -> List<u8> {
  line = @throttle.reader.read_line(edit @connection)
  if not replace(edit @has_heard_reply, true) { @notice_old_server(line) }
  @throttle.acknowledge(@connection, line.size)
  take line.text
}

// A server that doesn't know `limit` or `compress` makes `bad_request` its first reply, and doesn't
// say which it refused. Limits are the newer, so they're blamed first.
fn Link.notice_old_server(self, first_reply: Line) {
  if protocol.parse_reply(first_reply.text) is not some(:error(:bad_request)) { return }

  // There's no doing without the limit, since the server would fill the buffers on the way at full
  // speed, however slowly they were read. But one that has sent a heartbeat got past that line.
  if @throttle.limit() is not none and not first_reply.follows_heartbeat { fail TooOldForLimit {} }
  if @coding is :compressed { fail Interruption.plain_only }
}

fn Link.wire_bytes(edit self, max_bytes: Size) -> List<u8> {
  bytes = @throttle.reader.read_some(edit @connection, max_bytes)
  @throttle.acknowledge(@connection, bytes.size)
  bytes
}
