// How a connection begins and ends: signing in, and the server's last words.
import net
import tasks
import server/auth_throttle
import server/config
import server/listener { Connection, EndReason }
import /share/protocol { Refusal, Reply }
import ./served { ServedFile }
import ./session

pub const options: listener.Options = listener.Options {
  shutdown_timeout: 4s,
  write_timeout: 10m,  // A caller reads nothing while it carries out a long copy.
  // Most sessions take a few megabytes. One that reaches the quotas takes about 200.
  memory_per_connection: 32 << 20,
  limits: tasks.Limits { cpu: :per_slice(30s), memory: 512 << 20 },
}

pub fn handle_connection(edit connection: Connection, root: Path, tokens: config.Tokens) {
  // No file is touched for a stranger, who's sent nothing but an error.
  claim before served.open(folder, _) { is_member() and folder == root }
  claim never uses files except [served.open, ServedFile.read]
  claim before session.serve { is_member() }
  claim never uses Connection.send except [refuse, session.serve]

  // A session is under the name of the token's owner, so nobody gets another member's tickets.
  claim before session.serve(_, _, member) {
    last auth_throttle.verify_token_text returned :valid(member)
  }

  {
    member = sign_in(edit connection, tokens)
    session.serve(edit connection, root, member)
  } catch Refusal(refusal) {
    refuse(edit connection, refusal)
  }
}

// An error is never in a packet, since it may come before the caller has asked for them.
fn refuse(edit connection: Connection, refusal: Refusal) {
  claim before Connection.send(_, given) { given == Reply.error(refusal).line().bytes }

  connection.send(Reply.error(refusal).line())
}

spec fn is_member() -> Bool {
  any auth_throttle.verify_token_text returned outcome { outcome is :valid(_) }
}

// Returns the member's name.
fn sign_in(edit connection: Connection, tokens: config.Tokens) -> Text {
  connection.mark_idle()
  line = connection.read_line(protocol.max_line_size)  // A stranger can't stay on by heartbeats.
  some(:hello(token)) = protocol.parse_request(line) else fail Refusal.bad_request
  match auth_throttle.verify_token_text(connection.socket, token, tokens) {
    :valid(member) => member
    :invalid => fail Refusal.denied
    :try_later => fail Refusal.busy
  }
}

pub fn send_goodbye(socket: net.Conn, reason: EndReason) {
  // These may come in the middle of a message.
  claim if reason is :aborted | :stopped(_) { Net.write never called }

  refusal: Refusal = match reason {
    :full | :draining => :busy
    :too_long => :bad_request
    :idle | :stopped(_) | :closed | :aborted => return
  }

  _ = Net.write(socket, Reply.error(refusal).line())
}
