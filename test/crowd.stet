// Checks that no crowd makes the built server reset a connection, or lose a finished chain. PORT is
// a free port.
import exec
import net
import settings
import server/listener { Connection }
import ./client { ask, check, cyclic, make_group, points, start_server }

const full = "* closing the server is full"

// A client that stays connected until it's dropped.
type Guest { socket: net.Conn, connection: Connection }

fn connect(port: net.Port) -> Guest {
  socket = net.connect("127.0.0.1", port)
  connection = listener.wrap_outgoing(socket.id(), 60s)
  Guest { socket, connection }
}

// Returns what follows the answer's `ok`, or none if the server says that it has no room.
fn answer_or_refusal(edit guest: Guest, question: Str) -> Text? {
  reply = ask(edit guest.connection, "1 {question}")
  if reply == full or reply.starts_with("1 error out-of-memory ") { return none }
  reply.strip_prefix("1 ok ") else panic("expected an answer or a refusal, and not {reply}")
}

// A client that has a finished cyclic group.
type Keeper { guest: Guest, group: Text, degree: Size }

fn Keeper.new(port: net.Port, degree: Size) -> Keeper {
  var guest = connect(port)
  group = make_group(edit guest.connection, cyclic(degree))
  check(answer_or_refusal(edit guest, "size {group}") == "{degree}", "a cyclic group's size")
  Keeper { guest, group, degree }
}

fn Keeper.check_unharmed(edit self) {
  check(answer_or_refusal(edit @guest, "orbits {@group}") == points(@degree), "the one orbit")
  check(answer_or_refusal(edit @guest, "size {@group}") == "{@degree}", "the same size")
}

fn build_small_chain(edit guest: Guest) {
  group = answer_or_refusal(edit guest, "group {cyclic(1300)}") else return
  size = answer_or_refusal(edit guest, "size {group}") else return
  check(size == "1300", "a small group's size")
}

fn check_newcomers(port: net.Port) {
  var keepers = List<Keeper>(), newcomers = List<Guest>()
  for degree in [10_000, 8000, 6000, 4000, 3000] { keepers.push(Keeper.new(port, degree)) }
  for _ in 0..45 {
    var newcomer = connect(port)
    build_small_chain(edit newcomer)
    newcomers.push(newcomer)
  }

  for edit keeper in keepers { keeper.check_unharmed() }
}

fn main() {
  port = settings.port("PORT") else panic("PORT isn't set")
  server = start_server(port, "800M")
  check_newcomers(port)
  check(exec.stop(server, :term, 10s) is :exited(0), "a clean stop")
}
