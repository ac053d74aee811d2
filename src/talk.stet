// Handles one connection: it passes each line to the connection's session, and sends the replies.
import codec
import net
import tasks
import server/listener
import ./ledger { Account, room_fell }
import ./protocol { Reply, Request, generators_text, parse_request, reply_text, unread_request }
import ./session { Session }

const max_line_size = 4 << 20
const short_line_size = 64 << 10    // enough for any one permutation
const copies_per_line = 4           // in the listener's buffer, as bytes, as text and as words
const generators_per_write = 4      // at most about 200 KB
const effort_per_slice = 2_000_000  // at most about a millisecond's work

// Only its own connection changes a session, so it has nothing to be woken for, unless it has a
// paused chain or part of a long line. Those give way when the server runs short, even if their
// client is silent.
const never_woken = tasks.Notify.new()

// A notebook may sit unused overnight, and it loses its groups if its connection ends.
pub const options: listener.Options = listener.Options {
  idle_timeout: 24h,
  read_timeout: 60s,
  shutdown_timeout: 4s,
  files_per_connection: 0,
  memory_per_connection: 4 << 20,
}

// Takes turns between reading a line and doing a slice of work, so that neither holds up the other.
pub fn handle_connection(edit connection: listener.Connection) {
  // No reply is left in the listener's buffer while the session does something else.
  claim before Session.receive(_, _) { has_flushed_replies() }
  claim before Session.work(_, _) { has_flushed_replies() }

  var account = Account.open() else fail listener.EndReason.full
  var session = Session.new("g{codec.hex(Random.bytes(6))}-"), is_working = false
  loop {
    connection.mark_idle()
    match read_or_work(edit connection, edit account, session, is_working) {
      :request(request) => {
        account.prepare(edit session, session.memory_for(request))
        replies = session.receive(request)
        account.record(edit session)
        send_replies(edit connection, replies)
        account.repay()
      }
      :blank => {
        account.repay()
        account.prepare(edit session)
      }
      :nothing_yet => {
        // A build could go on for far longer than a shutdown may.
        if listener.is_draining() { fail listener.EndReason.draining }
        if session.is_held_up() { _ = tasks.sleep(1ms) }
        account.prepare(edit session)
      }

      // The client may be speaking some other protocol, so it gets no second try.
      :foreign => return connection.send("* closing a question begins with its number\n")
    }

    is_working = session.has_work()
    if is_working {
      replies = session.work(effort_per_slice)
      account.record(edit session)
      send_replies(edit connection, replies)
    }

    if not tasks.yield_now() { fail listener.EndReason.draining }
  }
}

type Input = request(Request) | blank | foreign | nothing_yet

// Waits for a line, unless the session has work to do or may have to make room. A long line is read
// on a loan, which doubles as the line arrives.
fn read_or_work(
  edit connection: listener.Connection,
  edit account: Account,
  session: Session,
  is_working: Bool,
) -> Input {
  is_paused = not is_working and session.has_paused_build()
  loop {
    if account.must_repay() { return skip_line(edit connection, edit account) }
    max_size = max(account.loan() / copies_per_line, short_line_size)
    key = if is_paused or account.loan() > 0 { room_fell } else { never_woken }
    line = connection.read_line_or(
      max_size,
      key,
      () => is_working or account.must_repay() or (is_paused and account.is_over_allowance()),
    ) catch :too_long {
      if max_size >= max_line_size { fail listener.EndReason.too_long }
      if account.borrow(2 * max_size * copies_per_line) { continue }
      return skip_line(edit connection, edit account)
    }

    text = (line else return :nothing_yet).utf8_lossy()
    if text.trim().is_empty() { return :blank }
    return :request(parse_request(text) else return :foreign)
  }
}

fn skip_line(edit connection: listener.Connection, edit account: Account) -> Input {
  request = unread_request(connection.buffered())
  account.repay()
  connection.skip_line()
  :request(request)
}

spec fn has_flushed_replies() -> Bool {
  after listener.Connection.send returned _ { listener.Connection.flush returned _ }
}

fn send_replies(edit connection: listener.Connection, replies: [Reply]) {
  if replies.is_empty() { return }
  if replies is [:answer(id, :generators(generators))] {
    // A subgroup's generators may take half as much memory as its chain, once they're text.
    connection.send(reply_text(:answer(id, :generators([]))))
    for piece in generators.chunks(generators_per_write) { connection.send(generators_text(piece)) }
    connection.send("\n")
  } else {
    connection.send(replies.map(reply => "{reply_text(reply)}\n").join(""))
  }

  connection.flush()  // Or else they'd wait for every line that has already arrived.
  connection.mark_idle()
}

// The listener calls this whenever a connection ends, unless handle_connection returned normally.
pub fn send_goodbye(socket: net.Conn, reason: listener.EndReason) {
  why = match reason {
    :full => "the server is full"
    :idle => "the connection was silent for too long"
    :draining => "the server is shutting down"
    :too_long => "a line may have at most {max_line_size} bytes"
    :stopped(_) | :closed | :aborted => return
  }

  _ = Net.write(socket, "* closing {why}\n")
}
