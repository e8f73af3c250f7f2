// How both ends read from a connection and write to it.
import server/listener { Connection, EndReason }
import ./protocol

pub data Line {
  text: List<u8>,
  size: Size,  // on the wire, with its ending
  follows_heartbeat: Bool,
}

pub type Reader {
  pub readonly consumed: Size = 0,  // all that it has read, even before a failure
}

pub fn Reader.new() -> Reader { Reader {} }

// Returns the next line that isn't a heartbeat.
pub fn Reader.read_line(edit self, edit connection: Connection) -> Line {
  var follows_heartbeat = false
  loop {
    text = connection.read_line(protocol.max_line_size)
    size = text.size + if connection.had_crlf { 2 } else { 1 }
    @consumed += size
    if not text.is_empty() { return Line { text, size, follows_heartbeat } }
    follows_heartbeat = true
  }
}

pub fn Reader.read_some(edit self, edit connection: Connection, max_bytes: Size) -> List<u8> {
  bytes = connection.read_some(max_bytes)
  @consumed += bytes.size
  bytes
}

// Sends bytes that may fall in the middle of a message, as a piece or a heartbeat can. If that
// fails, the caller would take an error line for more of the message. So any failure becomes
// `aborted`, which the server follows with no last words.
pub fn send(edit connection: Connection, bytes: [u8]) {
  connection.send(bytes) catch _ { fail EndReason.aborted }
}
