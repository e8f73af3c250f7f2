// Reads a member's requests, and decides how long the server waits for them.
import server/listener { Connection }
import /share/protocol { Coding, Limit, Refusal, Request, Wanted }
import /share/wire { Reader }

// A connection has two timeouts for reading. `idle_timeout` is always a minute, and holds from
// `mark_idle` until anything arrives, even a heartbeat. `read_timeout` holds at all other times. It
// begins as a minute too, and once this has raised it, it's never put back.
pub fn allow_long_silences(edit connection: Connection) { connection.read_timeout = 10m }

pub fn receive(edit connection: Connection) -> Request {
  connection.mark_idle()  // So the caller has only a minute to begin its line.
  var reader = Reader()
  protocol.parse_request(reader.read_line(edit connection).text) else fail Refusal.bad_request
}

// Reads `fetch`, and the optional lines before it.
pub fn receive_fetch(edit connection: Connection) -> (Wanted, Coding, Limit?) {
  var request = receive(edit connection), coding: Coding = :plain, limit: Limit? = none
  if request is :limit(given) {
    limit = given
    request = receive(edit connection)
  }

  if request is :compress {
    coding = :compressed
    request = receive(edit connection)
  }

  :fetch(wanted) = request else fail Refusal.bad_request
  (wanted, coding, limit)
}
