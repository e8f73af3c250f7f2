// Lets a claim say what a function sends, however many calls that takes. It holds nothing at run
// time.
import server/listener { Connection }

pub unique type Transcript { pub readonly sent: ProofOnly<List<u8>> }

pub fn Transcript.new() -> Transcript { Transcript { sent: proof_only([]) } }

pub fn Transcript.send(edit self, edit connection: Connection, bytes: [u8]) {
  claim @sent == old @sent + bytes
  claim before Connection.send(_, given) { given == bytes }
  claim Connection.send.calls.size == 1
  claim if succeeds { Connection.send returned _ }

  @sent = proof_only(@sent + bytes)
  connection.send(bytes)
}
