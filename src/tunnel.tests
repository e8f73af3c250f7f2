// The line between fetch and the server, for tests that slow, pause, cut or measure it. Like ssh,
// it takes at once whatever either end sends, and passes it on when the test says so.
import server/scenarios { Reply, close, listen_at, write_bytes }

// Where fetch connects, to go through the tunnel.
pub const port = 9000

const everything = 1 << 30

// One direction of the tunnel.
pub data Lane {
  waiting: List<u8> = [],
  crossed: List<(MonotonicTime, List<u8>)> = [],
  excused: Size = 0,  // how many of the waiting bytes to leave out of `crossed`
}

pub fn Lane.bytes(self) -> List<u8> { @crossed.flat_map(crossing => crossing.1) }

// Takes up to `most` of the bytes that are waiting, and notes that they've crossed.
fn Lane.release(edit self, most: Size) -> List<u8> {
  rest = @waiting.split_off(min(most, @waiting.size))
  bytes = replace(edit @waiting, rest)
  excused = min(@excused, bytes.size)
  @excused -= excused
  if not bytes.is_empty() { @crossed.push((Clock.monotonic(), copy bytes[excused..])) }
  bytes
}

pub data Tunnel { up: Lane = Lane {}, down: Lane = Lane {}, is_connected: Bool = false }

pub fn Tunnel.new() -> Tunnel {
  listen_at("near end", port)
  Tunnel {}
}

// Passes up to `most` bytes to fetch, and takes in what it sends.
pub fn Tunnel.pass_down(edit self, most: Size = everything, timeout: Duration = 100ms) -> Reply {
  reply = write_bytes("near end", @down.release(most), timeout)
  @up.waiting.append(reply.bytes())
  @is_connected = reply.end is not :refused
  reply
}

// Passes up to `most` bytes to the server, and takes in what it sends.
pub fn Tunnel.pass_up(edit self, most: Size = everything, timeout: Duration = 100ms) -> Reply {
  reply = write_bytes("far end", @up.release(most), timeout)
  @down.waiting.append(reply.bytes())
  reply
}

// Takes in what the server will say to the bytes that are waiting, though they haven't crossed yet.
pub fn Tunnel.collect_answer(edit self) {
  @down.waiting.append(write_bytes("far end", @up.waiting, 1s).bytes())
}

// Takes one turn, in which each direction passes on at most so many bytes.
pub fn Tunnel.carry(edit self, up: Size = everything, down: Size = everything) {
  near = @pass_down(down)
  _ = @pass_up(up)
  if near.is_closed() { @cut_far_end() }
}

// Carries fetch's next connection, until it hangs up or `drop_after` bytes have crossed, counting
// both ways. Returns what came down, or none if there was no connection.
pub fn Tunnel.carry_connection(edit self, drop_after: Size) -> List<u8>? {
  var left = drop_after, came_down = List<u8>(), near = @pass_down(timeout: 61s)
  if near.bytes().is_empty() { return none }
  loop {
    going_up = min(left, @up.waiting.size)
    left -= going_up
    _ = @pass_up(going_up, 1s)
    if near.is_closed() { break }

    going_down = min(left, @down.waiting.size)
    left -= going_down
    came_down.extend(@down.waiting[..going_down])
    near = @pass_down(going_down, 1s)
    if left == 0 { break }
  }

  // Closing an end that fetch has closed might close its next connection.
  if near.is_closed() { @cut_far_end() } else { @cut() }
  came_down
}

// Drops the connection, and loses what's waiting.
pub fn Tunnel.cut(edit self) {
  close("near end")
  @cut_far_end()
}

// The same, for a connection that fetch has hung up on.
pub fn Tunnel.cut_far_end(edit self) {
  close("far end")
  @up = Lane { crossed: @up.crossed }
  @down = Lane { crossed: @down.crossed }
  @is_connected = false
}
