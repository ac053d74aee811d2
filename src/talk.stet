// Handles one connection: it passes each line to the connection's session, and sends the replies.
import codec
import net
import tasks
import server/listener
import ./account { Account }
import ./ledger { room_fell }
import ./pace { Input, Pace, Traffic }
import ./protocol { Reply, Request, generators_text, parse_request, reply_text, unread_request }
import ./session { Session }

const max_line_size = 4 << 20
const short_line_size = 64 << 10  // enough for any one permutation
const copies_per_line = 4         // in the listener's buffer, as bytes, as text and as words
const generators_per_write = 4    // at most about 200 KB

// Only its own connection changes a session, so it has nothing to be woken for, unless it has a
// paused chain or part of a long line. Those give way when the server runs short, even if their
// client is silent.
const never_woken = tasks.Notify.new()

// A notebook may sit unused overnight, and it loses its groups if its connection ends.
pub const options: listener.Options = listener.Options {
  idle_timeout: 24h,
  read_timeout: 60s,
  shutdown_timeout: 4s,
  files_per_connection: 0,
  memory_per_connection: 4 << 20,
}

// All that the server holds for one connection.
type Client { account: Account, pace: Pace = Pace.new() }

type ForeignLine {}
type NoRoomForLine {}

// Takes turns between reading lines and doing slices of work, so that neither holds up the other.
pub fn handle_connection(edit connection: listener.Connection) {
  // No reply is left in the listener's buffer while the session does something else.
  claim before Session.receive(_, _) { has_flushed_replies() }
  claim before Session.work(_, _) { has_flushed_replies() }

  session = Session.new("g{codec.hex(Random.bytes(6))}-")
  var client = Client { account: Account.open(session) else fail listener.EndReason.full }
  var is_working = false
  loop {
    connection.mark_idle()
    input = client.take_input(edit connection, is_working) catch ForeignLine {} {
      // The client may be speaking some other protocol, so it gets no second try.
      return connection.send("* closing a question begins with its number\n")
    }

    is_working = client.account.session.has_work()
    if is_working { client.catch_up(edit connection, input) } else { client.pace.rest() }
    if not tasks.yield_now() { fail listener.EndReason.draining }
  }
}

// Deals with the client's next line, or with there being none yet.
fn Client.take_input(edit self, edit connection: listener.Connection, is_working: Bool) -> Input {
  line = @read_line(edit connection, is_working) catch NoRoomForLine {} {
    request = @skip_line(edit connection)
    return @answer(edit connection, request)
  }

  request = parse_line(line else return @go_without_line()) else {
    @account.release_line()
    @account.refresh()
    return :blank_line
  }

  @answer(edit connection, request)
}

// Returns none if the line is blank. It takes the line, so that's freed before it's answered.
fn parse_line(take line: List<u8>) -> Request? {
  text = line.utf8_lossy()
  if text.trim().is_empty() { return none }
  parse_request(text) else fail ForeignLine {}
}

fn Client.go_without_line(edit self) -> Input {
  // A build could go on for far longer than a shutdown may.
  if listener.is_draining() { fail listener.EndReason.draining }
  if @account.session.is_held_up() {
    _ = tasks.sleep(1ms)
    @pace.rest()
  }

  @account.refresh()
  :no_line
}

fn Client.answer(edit self, edit connection: listener.Connection, request: Request) -> Input {
  Traffic.add()
  replies = @account.receive(request)
  @send_replies(edit connection, replies)
  @account.release_line()
  match request {
    :ask(_, _) if replies.last() is none | some(:element(_, _)) => :open_question
    :credit(_, _) => :credit
    else => :easy_line
  }
}

// Works for as long as the pace says, which may be no time at all.
fn Client.catch_up(edit self, edit connection: listener.Connection, input: Input) {
  claim if succeeds { has_flushed_replies() }

  var slice = @pace.after_input(input, () => @account.session.has_turn()) else return
  loop {
    replies = @account.work(slice)
    @send_replies(edit connection, replies)
    slice = @pace.after_slice(slice) else return
    if not @account.session.has_work() or not tasks.yield_now() { return }
  }
}

// Waits for a line, but returns none if the session has work to do or may have to make room. The
// memory that's reserved for a long line doubles as it arrives.
fn Client.read_line(
  edit self,
  edit connection: listener.Connection,
  is_working: Bool,
) -> List<u8>? {
  is_paused = not is_working and @account.session.has_paused_build()
  loop {
    if @account.must_release_line() { fail NoRoomForLine {} }
    max_size = max(@account.line_memory / copies_per_line, short_line_size)
    key = if is_paused or @account.line_memory > 0 { room_fell } else { never_woken }
    return read_line_or(
      edit connection,
      max_size,
      key,
      () => is_working or @account.must_release_line() or (is_paused and @account.must_give_way()),
    ) catch :too_long {
      if max_size >= max_line_size { fail listener.EndReason.too_long }
      if not @account.reserve_line(2 * max_size * copies_per_line) { fail NoRoomForLine {} }
      continue
    }
  }
}

// In a burst, the listener's own lets other tasks run after every line, and each of those turns may
// be a millisecond of another connection's build.
fn read_line_or(
  edit connection: listener.Connection,
  max_size: Int,
  key: tasks.Notify,
  test: concurrent nonblocking fn() -> Bool,
) -> List<u8>? {
  if connection.buffered().first_items(short_line_size).has('\n') {
    return connection.read_line(max_size)
  }

  connection.read_line_or(max_size, key, test)
}

fn Client.skip_line(edit self, edit connection: listener.Connection) -> Request {
  request = unread_request(connection.buffered())
  @account.release_line()
  @give_way_during(() => connection.skip_line())
  request
}

// Runs `wait`, which lasts for as long as the client likes. Other connections may be waiting for
// this one to abandon a chain, so it still does that meanwhile.
fn Client.give_way_during<E>(edit self, wait: fn() fails E) {
  if not @account.has_unfinished_chain() { return wait() }
  tasks.cancel_when_with(edit self, wait, client => {
    while tasks.sleep(10ms) is :woke { client.account.give_way() }
  })
}

spec fn has_flushed_replies() -> Bool {
  after listener.Connection.send returned _ { listener.Connection.flush returned _ }
}

fn Client.send_replies(edit self, edit connection: listener.Connection, replies: [Reply]) {
  claim if succeeds { has_flushed_replies() }

  if replies.is_empty() { return }
  @give_way_during(() => write_replies(edit connection, replies))
}

fn write_replies(edit connection: listener.Connection, replies: [Reply]) {
  claim if succeeds { has_flushed_replies() }

  if replies is [:answer(id, :generators(generators))] {
    // A subgroup's generators may take half as much memory as its chain, once they're text.
    connection.send(reply_text(:answer(id, :generators([]))))
    for piece in generators.chunks(generators_per_write) { connection.send(generators_text(piece)) }
    connection.send("\n")
  } else {
    connection.send(replies.map(reply => "{reply_text(reply)}\n").join(""))
  }

  connection.flush()  // Or else they'd wait for every line that has already arrived.
  connection.mark_idle()
}

// The listener calls this whenever a connection ends, unless handle_connection returned normally.
pub fn send_goodbye(socket: net.Conn, reason: listener.EndReason) {
  why = match reason {
    :full => "the server is full"
    :idle => "the connection was silent for too long"
    :draining => "the server is shutting down"
    :too_long => "a line may have at most {max_line_size} bytes"
    :stopped(_) | :closed | :aborted => return
  }

  _ = Net.write(socket, "* closing {why}\n")
}
