// The caller's end of one connection, which counts the bytes that cross it.
import net
import server/listener { Connection }
import /share/protocol { Reply, Request }
import ./traffic { Traffic }

const max_silence = 60s

pub data BadReply {}

BadReply is Shown {
  fn text(self) -> LogLine { "the server broke the protocol" }
}

pub unique type Link {
  pub connection: Connection,  // Read it only through the Link.
  consumed: Size = 0,
}

pub fn Link.new(socket: net.ConnId) -> Link {
  var connection = listener.wrap_outgoing(socket, max_silence)
  connection.write_timeout = 10m  // A slow tunnel makes room for checksums in large, rare steps.
  Link { connection }
}

pub fn Link.traffic(self) -> Traffic {
  Traffic {
    sent: Net.bytes_written(@connection.socket),
    received: @consumed + @connection.buffered_size(),
    connections: 1,
  }
}

pub fn Link.send(edit self, request: Request) { @connection.send(request.line()) }

pub fn Link.receive(edit self) -> Reply {
  reply = protocol.parse_reply(@next_line()) else fail BadReply {}
  if reply is :error(refusal) { fail refusal }
  reply
}

// Returns the next line that isn't a heartbeat.
fn Link.next_line(edit self) -> List<u8> {
  loop {
    line = @connection.read_line(protocol.max_line_size)
    @consumed += line.size + if @connection.had_crlf { 2 } else { 1 }
    if not line.is_empty() { return line }
  }
}

pub fn Link.read_some(edit self, max_bytes: Size) -> List<u8> {
  bytes = @connection.read_some(max_bytes)
  @consumed += bytes.size
  bytes
}
