// What has crossed the line, as it was on the wire.
pub data Traffic { sent: Size = 0, received: Size = 0, connections: Size = 0 }

pub fn Traffic.add(edit self, more: Traffic) {
  @sent += more.sent
  @received += more.received
  @connections += more.connections
}

pub fn Traffic.report(self) -> Text {
  counts = "sent {@sent.with_commas()} bytes, received {@received.with_commas()}"
  "{counts}, in {@connections.with_noun("connection", "connections")}"
}

expect Traffic { sent: 1_966_456, received: 27_480_113, connections: 2 }.report()
  == "sent 1,966,456 bytes, received 27,480,113, in 2 connections"

expect Traffic { sent: 1, connections: 1 }.report() == "sent 1 bytes, received 0, in 1 connection"
