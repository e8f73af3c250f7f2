import cli
import cores
import io
import net
import tasks
import server/config
import server/listener
import ./deliveries { Deliveries, Unfinished }
import ./talk

// Serves the files in a folder, and sends each caller only what its old copy lacks.
// TOKENS lists the members, as in "ann:TOKEN,bo:TOKEN".
data Options is cli.Cli {
  listen: net.Address,  // where callers connect
  root: cli.File,       // the folder to serve
}

// The exit code is 2 for a bad option, and 1 for any other failure.
pub fn main() {
  Options { listen: address, root: folder } = cli.read<Options>("server")
  tokens = config.tokens_from_env("TOKENS")
  root = folder.path()
  _ = io.Folder.open_to_read(root)  // A mistyped folder is reported now, and not to each caller.
  with Deliveries = Unfinished() {
    cores.each(cores.count(), _ => {
      has_listened = listener.serve(
        address.host,
        address.port,
        talk.options,
        port => Console.line("listening on {address.line_with_port(port)}"),
        connection => talk.handle_connection(edit connection, root, tokens),
        talk.send_goodbye,
      )
      if not has_listened { tasks.quit(1) }
    })
  }
}
