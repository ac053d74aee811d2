// Checks that when clients outgrow the built server at the same moment, as many as fit keep their
// chains. PORT is a free port.
import exec
import net
import settings
import ./client { Guest, ask, check, cyclic, points, receive, start_server }

const runs = 20

fn send_now(edit guest: Guest, line: Str) {
  guest.connection.send("{line}\n")
  guest.connection.flush()
}

// Each client makes a cyclic group. Returns how many of them get its size.
fn race(port: net.Port, degrees: [Size]) -> Size {
  lines = degrees.map(degree => "0 group {cyclic(degree)}")
  var guests = degrees.map(_ => Guest.new(port)), groups = List<Text>(), sizes = 0
  for i, line in lines { send_now(edit guests[i], line) }
  for edit guest in guests {
    group = receive(edit guest.connection).strip_prefix("0 ok ") else panic("no handle")
    send_now(edit guest, "1 size {group}")
    groups.push(group)
  }

  for i, degree in degrees {
    edit client = guests[i].connection
    reply = receive(edit client)
    has_size = reply == "1 ok {degree}"
    check(has_size or reply.starts_with("1 error out-of-memory "), "a size or a refusal")
    check(ask(edit client, "2 orbits {groups[i]}") == "2 ok {points(degree)}", "the one orbit")
    status = if has_size { "ready" } else { "abandoned" }
    check(ask(edit client, "3 status {groups[i]}") == "3 ok {status}", "a chain to be {status}")
    if has_size { sizes += 1 }
  }

  sizes
}

fn check_race(port: net.Port, memory: Setting, degrees: [Size], room: Size) {
  for _ in 0..runs {
    server = start_server(port, memory)
    sizes = race(port, degrees)
    check(sizes == room, "{room} of {degrees} to fit, and not {sizes}")
    check(exec.stop(server, :term, 10s) is :exited(0), "a clean stop")
  }
}

fn main() {
  port = settings.port("PORT") else panic("PORT isn't set")
  check_race(port, "400M", [9000, 9000], room: 1)
  check_race(port, "400M", [9000, 8500], room: 1)
  check_race(port, "400M", [8000, 8000, 8000, 8000], room: 1)
  check_race(port, "400M", [5000, 5000, 5000], room: 3)
  check_race(port, "800M", [10_000, 10_000, 10_000], room: 2)
  check_race(port, "200M", [10_000, 10_000], room: 0)
}
