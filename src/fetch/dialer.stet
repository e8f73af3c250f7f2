// Makes a run's connections, one after another, and decides what follows each that falls short.
import backoff { Backoff }
import net
import settings { Peer, Secret }
import tasks
import server/listener { EndReason }
import /share/protocol { Coding, Limit, Offer, Refusal }
import ./basis { Basis }
import ./download { Download }
import ./interruption { Interruption }
import ./link { Link }
import ./traffic { Traffic }

const first_delay = 1s

pub unique type Dialer {
  server: Peer,
  token: Secret,
  coding: Coding,
  pub readonly limit: Limit?,
  retries: Backoff,  // counts the connections in a row that got no further
  pub readonly traffic: Traffic = Traffic {},
}

pub fn Dialer.new(server: Peer, take token: Secret, coding: Coding, limit: Limit?) -> Dialer {
  claim result.limit == limit

  retries = Backoff(max_attempts: 12, first_delay, max_delay: 1m)
  Dialer { server, token, coding, limit, retries }
}

// Returns the offer once the draft has passed its check. If another connection may get further,
// this fails with an Interruption.
pub fn Dialer.connect_once(edit self, basis: Basis, edit download: Download) -> Offer {
  download.progress.begin_connection(download.draft)
  socket = net.connect(@server.host, @server.port) catch _ { fail Interruption.unreachable }
  var link = Link(socket.id(), @coding, @limit)
  offer = {
    @sign_in(edit link)
    if download.needs_version() { fail download.learn_version(edit link) }
    download.complete(edit link, basis)
  } catch e {
    @traffic.add(link.traffic())
    match e {
      EndReason(_) => fail Interruption.connection_lost
      Refusal(refusal) if refusal is :busy | :changed => fail Interruption.refused(refusal)
      else => fail e
    }
  }

  @traffic.add(link.traffic())
  offer
}

fn Dialer.sign_in(self, edit link: Link) {
  link.send(:hello(copy Str(@token.expose())))
  if @limit is some(given) { link.send(:limit(given)) }
  if @coding is :compressed { link.send(:compress) }
}

// Gets ready for the next connection, or gives up by failing with `interruption`.
pub fn Dialer.recover_from(edit self, interruption: Interruption, edit download: Download) {
  match interruption {
    // These aren't the line's fault, so they cost no wait and no try. They can't go on for ever,
    // since the first happens once in a run, and the rest once after each script that was begun.
    :plain_only => @coding = :plain
    :version_in_doubt | :same_version => {}
    :other_version => download.progress.note_other_version()

    :failed_check => @wait_or_give_up(interruption, edit download)  // It's already been logged.
    :unreachable | :connection_lost | :refused(_) => {
      Log.line("{interruption}, with {download.draft.size} bytes built")
      @wait_or_give_up(interruption, edit download)
    }
  }
}

fn Dialer.wait_or_give_up(edit self, interruption: Interruption, edit download: Download) {
  if download.progress.end_connection(download.draft) {
    @retries.reset()
    _ = tasks.sleep(first_delay)  // `wait` would count this connection as a failure.
  } else if not @retries.wait() {
    fail interruption
  }
}
