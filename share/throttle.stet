// Keeps what one end of a connection sends within the caller's limit, if there is one.
//
// Pacing isn't enough. While the line or the other end pauses, paced bytes would pile up in a
// socket or a tunnel, and cross all at once later. So the other end sends a receipt for each
// piece's worth that it reads, and this one never gets far ahead of those.
import net
import tasks
import server/listener { Connection, EndReason }
import ./allowance { Allowance, piece_size }
import ./protocol { Limit }
import ./wire { Reader }

const receipt = "+"

// That's 0.8 seconds' worth. A pause saves up 0.1 more, and the rest is left for short lines.
const max_pieces_ahead = 16

pub type Throttle {
  allowance: Allowance?,
  ahead: Size = 0,  // bytes that were sent, and have had no receipt
  behind: Size = 0,  // bytes that were read, and have been given none
  pub reader: Reader,  // for receipts, and for all else that's to be counted with them
  sent: ProofOnly<List<u8>> = proof_only([]),  // all but the receipts
}
  // It's never more than 0.8 seconds' worth ahead of the receipts.
  claim if @allowance is some(paced) { 10 * @ahead <= 8 * paced.limit }

pub fn Throttle.new(limit: Limit?) -> Throttle {
  Throttle { allowance: limit.map(given => Allowance(given, Clock.monotonic())), reader: Reader() }
}

pub fn Throttle.limit(self) -> Limit? { @allowance?.limit }

// Sends bytes that earn receipts. Call `settle` before reading anything else.
pub fn Throttle.send(edit self, edit connection: Connection, bytes: [u8]) {
  // The same bytes are sent with any limit or none.
  claim if succeeds { @sent == old @sent + bytes }
  claim @sent.is_prefix_of(old @sent + bytes)
  claim never uses Connection.send except [Throttle.send_piece]
  claim if succeeds and (old self).limit() is some(given) {
    @ahead == old @ahead + bytes.size - Throttle.read_receipt.calls.size * piece_size(given)
  }

  // It may stop anywhere in a message, where an error would be taken for more of it.
  claim if fails { fails :aborted }

  limit = @limit() else return @send_piece(edit connection, bytes)
  var rest = bytes
  while not rest.is_empty() {
    invariant @sent + rest == old @sent + bytes

    piece = rest.first_items(piece_size(limit))
    rest = rest[piece.size..]
    while @ahead + piece.size > max_pieces_ahead * piece_size(limit) {
      invariant @ahead + piece.size + rest.size
        == old @ahead + bytes.size - Throttle.read_receipt.calls.size * piece_size(limit)

      @read_receipt(edit connection, limit)
    }

    @ahead += piece.size
    @send_piece(edit connection, piece)
  }
}

// Sends one of the caller's lines, which are short and earn no receipts.
pub fn Throttle.send_line(edit self, edit connection: Connection, line: [u8]) {
  claim never uses Connection.send except [Throttle.send_piece]

  limit = @limit() else return @send_piece(edit connection, line)
  for piece in line.chunks(piece_size(limit)) { @send_piece(edit connection, piece) }
}

// Reads the receipts that are still due.
pub fn Throttle.settle(edit self, edit connection: Connection) {
  limit = @limit() else return
  while @ahead >= piece_size(limit) { @read_receipt(edit connection, limit) }
}

// Call this after reading bytes that earn receipts.
pub fn Throttle.acknowledge(edit self, connection: Connection, size: Size) {
  limit = @limit() else return
  @behind += size
  while @behind >= piece_size(limit) {
    @behind -= piece_size(limit)
    line = "{receipt}\n"
    @wait_to_spend(line.size)

    // If the line has dropped, a read will say so, but only after all that did arrive.
    _ = Net.write(connection.socket, line)
  }
}

fn Throttle.read_receipt(edit self, edit connection: Connection, limit: Limit) {
  claim if succeeds {
    last Connection.read_line returned text and text == "+".bytes
  }

  // The listener takes a read for the end of a message, and would let an error follow it.
  line = @reader.read_line(edit connection) catch _ { fail EndReason.aborted }
  if line.text != receipt.bytes { fail EndReason.aborted }
  @ahead -= piece_size(limit)
}

fn Throttle.send_piece(edit self, edit connection: Connection, piece: [u8]) {
  claim before Connection.send(_, given) {
    given == piece
      and ((old self).limit() is none or last Allowance.spend(_, piece.size, _) returned :allowed)
  }

  claim Connection.send.calls.size <= 1
  claim if succeeds { Connection.send returned _ }
  claim @sent == old @sent + if Connection.send called { piece } else { [] }

  @wait_to_spend(piece.size)
  @sent = proof_only(@sent + piece)
  wire.send(edit connection, piece)
  if @allowance is not none { connection.flush() }  // Pieces that were held back would be a burst.
}

fn Throttle.wait_to_spend(edit self, size: Size) {
  edit paced = @allowance else return
  while paced.spend(size, Clock.monotonic()) is :wait(delay) {
    if tasks.sleep(delay) is not :woke { fail EndReason.aborted }
  }
}
