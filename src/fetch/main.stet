import cli
import io
import net
import settings { Peer, Secret }
import server/listener
import /share/protocol { FileName, Offer }
import ./download

const max_silence = 60s

// Brings a file up to date from a server, and downloads only what the old copy lacks.
// TOKEN is the member's token.
data Options {
  name: FileName,  // the file's name, on the server and in the folder
  server: Peer,    // the server's HOST:PORT
  into: cli.File,  // the folder that has the old copy, if there is one
}

Options is cli.Cli {
  name as "NAME"
  into as "--into FOLDER"
}

// The exit code is 2 for a bad option, and 1 for any other failure.
pub fn main() -> u8 {
  Options { name, server, into } = cli.read<Options>("fetch") catch e { return cli.report(e) }
  token = settings.secret("TOKEN") else return io.report(2, "fetch: TOKEN isn't set")
  offer = fetch(server, token, into.path(), name) catch e { return io.report(1, "fetch: {e}") }
  counts = "{offer.size.with_commas()} bytes, {offer.saved.with_commas()} saved"
  Console.print(
    "{name}: {counts}, {offer.instruction_count.with_noun("instruction", "instructions")}"
  )
  0
}

fn fetch(server: Peer, token: Secret, folder: Path, name: FileName) -> Offer {
  io.make_folders(folder)
  _lock = io.lock("{folder}/.{name}.lock")  // Two runs for one file take turns.
  socket = net.connect(server.host, server.port)
  var connection = listener.wrap_outgoing(socket.id(), max_silence)
  download.send(edit connection, :hello(copy Str(token.expose())))
  download.refresh(edit connection, folder, name)
}
