// A pass over a large file can take minutes. Meanwhile the busy end sends empty lines, so that the
// other can tell it from a dead connection, and so that the work stops if the other has gone.
import tasks
import server/listener { Connection }
import ./wire

const interval = 10s

pub fn during<R, E>(edit connection: Connection, work: fn() -> R fails E) -> R fails E {
  tasks.cancel_when_with(
    edit connection,
    work,
    (edit beating) => keep_beating(edit beating) catch _ {},
  )
}

// A failure here cancels the work, and the connection's next use reports it.
fn keep_beating(edit connection: Connection) {
  while tasks.sleep(interval) is :woke { beat(edit connection) }
}

// For work that uses the connection itself, and so has to beat between its own steps.
pub type Pulse { last_beat: MonotonicTime }

pub fn Pulse.new() -> Pulse { Pulse { last_beat: Clock.monotonic() } }

pub fn Pulse.beat_if_due(edit self, edit connection: Connection) {
  now = Clock.monotonic()
  if now - @last_beat < interval { return }
  beat(edit connection)
  @last_beat = now
}

fn beat(edit connection: Connection) {
  wire.send(edit connection, "\n")
  connection.flush()
}
