// What the scripts here share: starting the built server, and talking to it over real sockets.
// PROGRAM is the server's path, and PORT is a free port.
import exec
import net
import settings
import server/listener { Connection }
import ./known { factorial, symmetric }

pub fn check(is_true: Bool, what: Str) {
  if not is_true { panic("expected {what}") }
}

fn port() -> net.Port { settings.port("PORT") else panic("PORT isn't set") }

pub fn address() -> Text { "127.0.0.1:{port()}" }

pub fn server_command(arguments: [Text]) -> exec.Command {
  exec.any_program(Env.get("PROGRAM") else panic("PROGRAM isn't set"), arguments)
}

// Use `with_server`, unless it matters how the server ends.
pub fn start_server(memory: Setting, cores: Setting? = none) -> exec.Child {
  command = server_command(["--listen", address()])
  var variables: List<exec.EnvVar> = [exec.EnvVar { name: "STET_MEMORY", value: memory }]
  if cores is some(value) { variables.push(exec.EnvVar { name: "STET_CORES", value }) }
  start = exec.Start { output: :pipe, error: :inherit, settings: variables }
  :started(server) = exec.start(command, start) else panic("the server didn't start")
  check(Exec.stream(server, :output)?.next() is not none, "the server to listen")
  server
}

// Runs `checks` against a new server, which then has to stop cleanly.
pub fn with_server<E>(memory: Setting, cores: Setting? = none, checks: fn() fails E) {
  server = start_server(memory, cores)
  checks()
  check(exec.stop(server, :term, 10s) is :exited(0), "a clean stop")
}

// A client that stays connected until it's dropped.
pub type Guest { socket: net.Conn, pub connection: Connection }

pub fn Guest.new() -> Guest {
  socket = net.connect("127.0.0.1", port())
  connection = listener.wrap_outgoing(socket.id(), 60s)
  Guest { socket, connection }
}

pub fn with_client<E>(talk: fn(edit Connection) fails E) {
  var guest = Guest.new()
  talk(edit guest.connection)
}

pub fn receive(edit connection: Connection) -> Text { connection.read_line(4 << 20).utf8_lossy() }

pub fn ask(edit connection: Connection, lines: Str) -> Text {
  connection.send("{lines}\n")
  receive(edit connection)
}

pub fn ask_for_handle(edit connection: Connection, question: Str) -> Text {
  reply = ask(edit connection, "0 {question}")
  reply.strip_prefix("0 ok ") else panic("no handle in {reply}")
}

pub fn make_group(edit connection: Connection, description: Str) -> Text {
  ask_for_handle(edit connection, "group {description}")
}

pub fn check_size(edit client: Connection, degree: Size) {
  group = make_group(edit client, symmetric(degree))
  check(ask(edit client, "1 size {group}") == "1 ok {factorial(degree)}", "{degree} factorial")
}

pub fn release(edit client: Connection, handle: Str) {
  check(ask(edit client, "0 release {handle}") == "0 ok", "a release")
}

// Returns the handle that the connection's next group will get.
pub fn next_handle(edit client: Connection) -> Text {
  last = make_group(edit client, "1")
  release(edit client, last)
  (prefix, number) = last.cut_last('-')
  "{prefix}-{(number?.to_int() else panic("no number in a handle")) + 1}"
}

// Makes a group, and cancels its size after about this many slices, one for each blank line. The
// lines all go in one write, so that the build gets no others.
pub fn make_paused_group(edit client: Connection, description: Str, slices: Size) -> Text {
  handle = next_handle(edit client)
  lines = "1 group {description}\n2 size {handle}\n{"\n".repeat(slices)}cancel 2"
  check(ask(edit client, lines) == "1 ok {handle}", "the next handle")
  check(receive(edit client) == "2 canceled", "a cancel during the build")
  check(ask(edit client, "3 status {handle}") == "3 ok paused", "the build to be paused")
  handle
}
