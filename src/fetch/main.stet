import backoff { Backoff }
import cli
import io
import net
import settings { Peer, Secret }
import tasks
import server/listener { Connection, EndReason }
import /share/heartbeat
import /share/protocol { Coding, FileName, Limit, Offer, Refusal }
import /share/throttle { Throttle }
import ./basis { Basis }
import ./destination { Destination }
import ./download { Restart }
import ./draft { Draft }
import ./link { Link, PlainOnly }
import ./lock
import ./privacy
import ./progress { Progress }
import ./spare
import ./traffic { Traffic }

const first_delay = 1s

// Brings a file up to date from a server, and downloads only what the old copy lacks.
// TOKEN is the member's token.
data Options {
  name: FileName,  // the file's name, on the server and in the folder
  server: Peer,    // the server's HOST:PORT
  into: cli.File,  // the folder that has the old copy, if there is one
  plain: Bool,     // don't ask the server to compress what it sends
  limit: Limit?,   // the most bytes a second that may go each way
}

Options is cli.Cli {
  name as "NAME"
  into as "--into FOLDER"
  limit as "--limit N"
}

// The exit code is 2 for a bad option, and 1 for any other failure.
pub fn main() -> u8 {
  Options { name, server, into, plain, limit } = cli.read<Options>("fetch") catch e {
    return cli.report(e)
  }

  token = settings.secret("TOKEN") else return io.report(2, "fetch: TOKEN isn't set")
  coding: Coding = if plain { :plain } else { :compressed }
  var traffic = Traffic {}
  offer = fetch(server, token, into.path(), name, coding, limit, edit traffic) catch e {
    if traffic.connections > 0 { Console.print(traffic.report()) }
    return io.report(1, "fetch: {e}")
  }

  counts = "{offer.size.with_commas()} bytes, {offer.saved.with_commas()} saved"
  Console.print(
    "{name}: {counts}, {offer.instruction_count.with_noun("instruction", "instructions")}"
  )
  Console.print(traffic.report())
  0
}

fn fetch(
  server: Peer,
  token: Secret,
  into: Path,
  name: FileName,
  preferred: Coding,
  limit: Limit?,
  edit traffic: Traffic,
) -> Offer {
  claim before Draft.install { last download.complete returned _ }
  claim never uses io.rename
  claim never uses io.Folder.rename except [Draft.install, Draft.set_aside]
  claim never uses files except [
    files.read,
    io.Folder.open_or_create,
    lock.wait_for_turn,
    Draft.open,
    privacy.restrict_to,
    download.complete,
    Draft.install,
  ]

  // The old copy's permissions are applied afresh for each connection.
  claim before connect_once(basis: basis) {
    last privacy.restrict_to(_, original) returned _
      and identical(original, basis.old_copy)
      and after connect_once failed _ { privacy.restrict_to returned _ }
  }

  // Each connection has the member's limit, and only heartbeats are sent without it.
  claim before Throttle.new(given) { given == limit }
  claim never uses Connection.send except [Throttle.send, Throttle.send_line, heartbeat.beat]

  destination = Destination.open(into, name)
  _lock = lock.wait_for_turn(destination)
  var draft = Draft.open(destination)
  var retries = Backoff(max_attempts: 12, first_delay, max_delay: 1m)
  var progress = Progress(), coding = preferred
  loop {
    draft.expect_in_place()
    original = draft.destination.open_to_copy(name)
    privacy.restrict_to(draft.destination, original)  // This may change the spare's version.
    basis = Basis { spare: spare.open(draft.destination), old_copy: original }
    (appended_before, steps_before) = (draft.appended, progress.steps)
    offer = connect_once(
      server,
      token,
      name,
      coding,
      limit,
      basis,
      edit draft,
      edit progress,
      edit traffic,
    ) catch Interruption(interruption) {
      if interruption is :plain_only {
        coding = :plain
        continue
      }

      if interruption is :restart(:other_version) { progress.note_other_version() }

      // These aren't the line's fault, and only happen once after each script that was begun.
      if interruption is :restart(:version_check | :other_version) { continue }

      if interruption is not :restart(_) {
        Log.line("{interruption}, with {draft.size} bytes built")
      }

      if draft.appended > appended_before and draft.size > 0 { progress.note_draft(draft.size) }
      if progress.steps > steps_before {
        retries.reset()
        _ = tasks.sleep(first_delay)  // `wait` would count this connection as a failure.
      } else if not retries.wait() {
        fail interruption
      }

      continue
    }

    draft.install(basis.old_copy)
    return offer
  }
}

// A failure that another connection may get past.
type Interruption = unreachable | connection_lost | plain_only | refused(Refusal) | restart(Restart)

Interruption is Shown {
  fn text(self) -> LogLine {
    match self {
      :unreachable => "the server can't be reached"
      :connection_lost => "the connection was lost"
      :plain_only => "the server can't compress"
      :refused(refusal) => "{refusal}"
      :restart(_) => "the download keeps having to start again"
    }
  }
}

fn connect_once(
  server: Peer,
  token: Secret,
  name: FileName,
  coding: Coding,
  limit: Limit?,
  basis: Basis,
  edit draft: Draft,
  edit progress: Progress,
  edit traffic: Traffic,
) -> Offer {
  socket = net.connect(server.host, server.port) catch _ { fail Interruption.unreachable }
  var link = Link(socket.id(), coding, limit)
  offer = {
    link.send(:hello(copy Str(token.expose())))
    if limit is some(given) { link.send(:limit(given)) }
    if coding is :compressed { link.send(:compress) }
    download.complete(edit link, name, basis, edit draft, edit progress)
  } catch e {
    traffic.add(link.traffic())
    match e {
      Restart(restart) => fail Interruption.restart(restart)
      EndReason(_) => fail Interruption.connection_lost
      PlainOnly(_) => fail Interruption.plain_only
      Refusal(refusal) if refusal is :busy | :changed => fail Interruption.refused(refusal)
      else => fail e
    }
  }

  traffic.add(link.traffic())
  offer
}
