import cli
import io
import settings { Peer }
import server/listener { Connection }
import /share/heartbeat
import /share/protocol { FileName, Limit, Offer }
import /share/throttle { Throttle }
import ./basis { Basis }
import ./destination { Destination }
import ./dialer { Dialer }
import ./download { Download }
import ./draft { Draft }
import ./interruption { Interruption }
import ./lock
import ./privacy
import ./spare

// Brings a file up to date from a server, and downloads only what the old copy lacks.
// TOKEN is the member's token.
data Options {
  name: FileName,  // the file's name, on the server and in the folder
  server: Peer,    // the server's HOST:PORT
  into: cli.File,  // the folder that has the old copy, if there is one
  plain: Bool,     // don't ask the server to compress what it sends
  limit: Limit?,   // the most bytes a second that may go each way
}

Options is cli.Cli {
  name as "NAME"
  into as "--into FOLDER"
  limit as "--limit N"
}

// The exit code is 2 for a bad option, and 1 for any other failure.
pub fn main() -> u8 {
  Options { name, server, into, plain, limit } = cli.read<Options>("fetch") catch e {
    return cli.report(e)
  }

  token = settings.secret("TOKEN") else return io.report(2, "fetch: TOKEN isn't set")
  var dialer = Dialer(server, token, if plain { :plain } else { :compressed }, limit)
  offer = fetch(edit dialer, into.path(), name) catch e {
    if dialer.traffic.connections > 0 { Console.print(dialer.traffic.report()) }
    return io.report(1, "fetch: {e}")
  }

  counts = "{offer.size.with_commas()} bytes, {offer.saved.with_commas()} saved"
  Console.print(
    "{name}: {counts}, {offer.instruction_count.with_noun("instruction", "instructions")}"
  )
  Console.print(dialer.traffic.report())
  0
}

fn fetch(edit dialer: Dialer, into: Path, name: FileName) -> Offer {
  claim before Draft.install {
    last Download.complete returned _
      and after Download.complete returned _ { Download.learn_version never called }
  }

  claim never uses io.rename
  claim never uses io.Folder.rename except [Draft.install, Draft.set_aside]
  claim never uses files except [
    files.read,
    io.Folder.open_or_create,
    lock.wait_for_turn,
    Draft.open,
    privacy.restrict_to,
    Download.learn_version,
    Download.complete,
    Draft.install,
  ]

  // The old copy's permissions are applied afresh for each connection.
  claim before Dialer.connect_once(basis: basis) {
    last privacy.restrict_to(_, original) returned _
      and identical(original, basis.old_copy)
      and after Dialer.connect_once failed _ { privacy.restrict_to returned _ }
  }

  // Each connection has the member's limit, and only heartbeats are sent without it.
  claim before Throttle.new(given) { given == old dialer.limit }
  claim never uses Connection.send except [Throttle.send, Throttle.send_line, heartbeat.beat]

  destination = Destination.open(into, name)
  _lock = lock.wait_for_turn(destination)
  var download = Download(Draft.open(destination))
  loop {
    invariant Download.complete never returned _

    basis = restrict_and_open_basis(download.draft)
    offer = dialer.connect_once(basis, edit download) catch Interruption(interruption) {
      dialer.recover_from(interruption, edit download)
      continue
    }

    download.draft.install(basis.old_copy)
    return offer
  }
}

// Makes the hidden files as private as the old copy is now, and opens what a script may copy from.
fn restrict_and_open_basis(draft: Draft) -> Basis {
  draft.expect_in_place()
  destination = draft.destination
  original = destination.open_to_copy(destination.name)
  privacy.restrict_to(destination, original)  // This may change the spare's version.
  Basis { spare: spare.open(destination), old_copy: original }
}
