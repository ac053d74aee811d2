// Handles one connection: it passes each line to the connection's session, and sends the replies.
import codec
import net
import tasks
import server/listener
import ./ledger { Account, assured_memory, room_fell }
import ./protocol { Reply, generators_text, parse_request, reply_text }
import ./session { Session }

const max_line_size = 4 << 20
const generators_per_write = 4      // at most about 200 KB
const effort_per_slice = 2_000_000  // at most about a millisecond's work

// Only its own connection changes a session, so it has nothing to be woken for, unless it has a
// paused chain. That has to give way when the server runs short, even if its client is silent.
const never_woken = tasks.Notify.new()

// A notebook may sit unused overnight, and it loses its groups if its connection ends.
pub const options: listener.Options = listener.Options {
  idle_timeout: 24h,
  read_timeout: 60s,
  shutdown_timeout: 4s,
  files_per_connection: 0,
  memory_per_connection: assured_memory,
}

// Takes turns between reading a line and doing a slice of work, so that neither holds up the other.
pub fn handle_connection(edit connection: listener.Connection) {
  // No reply is left in the listener's buffer while the session does something else.
  claim before Session.receive(_, _) { has_flushed_replies() }
  claim before Session.work(_, _) { has_flushed_replies() }

  var session = Session.new("g{codec.hex(Random.bytes(6))}-"), account = Account.open()
  var is_working = false
  loop {
    connection.mark_idle()
    input = if is_working or not session.has_paused_build() {
      connection.read_line_or(max_line_size, never_woken, () => is_working)
    } else {
      connection.read_line_or(max_line_size, room_fell, () => account.is_over_allowance())
    }

    account.update_quota(edit session)
    if input is some(line) and not line.trim().is_empty() {
      // The client may be speaking some other protocol, so it gets no second try.
      request = parse_request(line.utf8_lossy())
        else return connection.send("* closing a question begins with its number\n")

      replies = session.receive(request)
      account.record(edit session)
      send_replies(edit connection, replies)
    } else if input is none and listener.is_draining() {
      fail listener.EndReason.draining  // A build could go on for far longer than a shutdown may.
    }

    is_working = session.has_work()
    if is_working {
      replies = session.work(effort_per_slice)
      account.record(edit session)
      send_replies(edit connection, replies)
    }

    if not tasks.yield_now() { fail listener.EndReason.draining }
  }
}

spec fn has_flushed_replies() -> Bool {
  after listener.Connection.send returned _ { listener.Connection.flush returned _ }
}

fn send_replies(edit connection: listener.Connection, replies: [Reply]) {
  if replies.is_empty() { return }
  if replies is [:answer(id, :generators(generators))] {
    // A subgroup's generators may take half as much memory as its chain, once they're text.
    connection.send(reply_text(:answer(id, :generators([]))))
    for piece in generators.chunks(generators_per_write) { connection.send(generators_text(piece)) }
    connection.send("\n")
  } else {
    connection.send(replies.map(reply => "{reply_text(reply)}\n").join(""))
  }

  connection.flush()  // Or else they'd wait for every line that has already arrived.
  connection.mark_idle()
}

// The listener calls this whenever a connection ends, unless handle_connection returned normally.
pub fn send_goodbye(socket: net.Conn, reason: listener.EndReason) {
  why = match reason {
    :full => "the server is full"
    :idle => "the connection was silent for too long"
    :draining => "the server is shutting down"
    :too_long => "a line may have at most {max_line_size} bytes"
    :stopped(_) | :closed | :aborted => return
  }

  _ = Net.write(socket, "* closing {why}\n")
}
