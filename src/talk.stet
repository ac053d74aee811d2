// Handles one connection: it passes each line to the connection's session, and sends the replies.
import codec
import net
import runtime
import tasks
import server/listener
import ./protocol { Reply, generators_text, parse_request, reply_text }
import ./session { Quota, Session, max_memory }

const max_line_size = 4 << 20
const assured_memory = 4 << 20  // A session may hold this much even when the server is short of it.
const squeeze = 4  // A session may hold this many times what the server has to spare.
const generators_per_write = 4  // at most about 200 KB
const effort_per_slice = 2_000_000  // at most about a millisecond's work

// Only its own connection changes a session, so it has nothing to be woken for, unless it has a
// paused chain. That has to give way when the server runs short, even if its client is silent.
const never_woken = tasks.Notify.new()
const quota_fell = tasks.Notify.new()

// A notebook may sit unused overnight, and it loses its groups if its connection ends.
pub const options: listener.Options = listener.Options {
  idle_timeout: 24h,
  read_timeout: 60s,
  shutdown_timeout: 4s,
  files_per_connection: 0,
  memory_per_connection: assured_memory,
}

// Takes turns between reading a line and doing a slice of work, so that neither holds up the other.
pub fn handle_connection(edit connection: listener.Connection) {
  // No reply is left in the listener's buffer while the session does something else.
  claim before Session.receive(_, _) { has_flushed_replies() }
  claim before Session.work(_, _) { has_flushed_replies() }

  var session = Session.new("g{codec.hex(Random.bytes(6))}-", Quota { squeeze })
  loop {
    connection.mark_idle()
    input = read_line_or_work(edit connection, session)
    quota = current_quota()
    if quota < session.quota.memory { quota_fell.wake_all() }
    session.quota.memory = quota
    if input is some(line) and not line.trim().is_empty() {
      // The client may be speaking some other protocol, so it gets no second try.
      request = parse_request(line.utf8_lossy())
        else return connection.send("* closing a question begins with its number\n")

      send_replies(edit connection, session.receive(request))
    } else if input is none and listener.is_draining() {
      fail listener.EndReason.draining  // A build could go on for far longer than a shutdown may.
    }

    send_replies(edit connection, session.work(effort_per_slice))
    if not tasks.yield_now() { fail listener.EndReason.draining }
  }
}

// Returns none if the session has work to do, or may have to make room, before a line arrives.
fn read_line_or_work(edit connection: listener.Connection, session: Session) -> List<u8>? {
  has_work = session.has_work()
  if has_work or not session.has_paused_build() {
    return connection.read_line_or(max_line_size, never_woken, () => has_work)
  }

  // The session has already made what room it can for the quota that it has.
  needed = min(session.memory(), session.quota.memory)
  key = if needed > assured_memory { quota_fell } else { never_woken }
  connection.read_line_or(max_line_size, key, () => current_quota() < needed)
}

spec fn has_flushed_replies() -> Bool {
  after listener.Connection.send returned _ { listener.Connection.flush returned _ }
}

// At three quarters of the process's limit the runtime ends large connections, with all of their
// groups. Stopping well short of that costs a client only the chain that was growing.
fn current_quota() -> Size {
  used = runtime.read(:memory) else return max_memory
  limit = runtime.read(:memory_limit) else return max_memory
  quota_for((limit / 5 * 3).checked_sub(used) else panic("no machine holds 2^63 bytes"))
}

// How much each session may hold while the server has `room` bytes to spare. It falls gradually, so
// that the largest session is the first to give up a build.
fn quota_for(room: Int) -> Size {
  claim assured_memory <= result <= max_memory
  claim if room < 0 { result == assured_memory }
  claim if room >= max_memory { result == max_memory }

  squeeze * room.clamp(assured_memory / squeeze, max_memory / squeeze)
}

// A session that's within its quota can't push one of half its size over the quota, even if it
// grows by an eighth before the server's memory is measured again.
claim every room: Size {
  every large: Size {
    if large <= quota_for(room) { large / 2 <= quota_for(room - large / 8) }
  }
}

fn send_replies(edit connection: listener.Connection, replies: [Reply]) {
  if replies.is_empty() { return }
  if replies is [:answer(id, :generators(generators))] {
    // A subgroup's generators may take half as much memory as its chain, once they're text.
    connection.send(reply_text(:answer(id, :generators([]))))
    for piece in generators.chunks(generators_per_write) { connection.send(generators_text(piece)) }
    connection.send("\n")
  } else {
    connection.send(replies.map(reply => "{reply_text(reply)}\n").join(""))
  }

  connection.flush()  // Or else they'd wait for every line that has already arrived.
  connection.mark_idle()
}

// The listener calls this whenever a connection ends, unless handle_connection returned normally.
pub fn send_goodbye(socket: net.Conn, reason: listener.EndReason) {
  why = match reason {
    :full => "the server is full"
    :idle => "the connection was silent for too long"
    :draining => "the server is shutting down"
    :too_long => "a line may have at most {max_line_size} bytes"
    :stopped(_) | :closed | :aborted => return
  }

  _ = Net.write(socket, "* closing {why}\n")
}
