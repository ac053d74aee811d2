// Handles one connection: it passes each line to the connection's session, and sends the replies.
import codec
import net
import server/listener
import ./protocol { parse_request, reply_text }
import ./session { Session }

const max_line_size = 4 << 20

// A notebook may sit unused overnight, and it loses its groups if its connection ends.
pub const options: listener.Options = listener.Options {
  idle_timeout: 24h,
  read_timeout: 60s,
  shutdown_timeout: 4s,
  files_per_connection: 0,
}

pub fn handle_connection(edit connection: listener.Connection) {
  var session = Session.new("g{codec.hex(Random.bytes(6))}-")
  loop {
    connection.mark_idle()
    line = connection.read_line(max_line_size).utf8_lossy()
    if line.is_blank() { continue }

    // The client may be speaking some other protocol, so it gets no second try.
    request = parse_request(line)
      else return connection.send("* closing a question begins with its number\n")

    for reply in session.receive(request) { connection.send("{reply_text(reply)}\n") }
  }
}

// The listener calls this whenever a connection ends, unless handle_connection returned normally.
pub fn send_goodbye(socket: net.Conn, reason: listener.EndReason) {
  why = match reason {
    :full => "the server is full"
    :idle => "the connection was silent for too long"
    :draining => "the server is shutting down"
    :too_long => "a line may have at most {max_line_size} bytes"
    :stopped(_) | :closed | :aborted => return
  }

  _ = Net.write(socket, "* closing {why}\n")
}
