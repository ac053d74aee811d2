// permgroups --listen HOST:PORT
//
// Holds permutation groups for its clients, and answers questions about them. README.md describes
// the protocol.

// A panic would cost a client all of its groups and open questions.
must only panic explicitly

import cli
import cores
import net
import runtime
import tasks
import server/listener
import ./ledger { Accounts, Ledger }
import ./memory { in_range }
import ./pace { LineCount, Traffic }
import ./talk

data Options is cli.Cli {
  listen: net.Address,  // where clients connect
}

// The exit code is 2 for a bad option, and 1 for any other failure.
fn main() {
  Options { listen: address } = cli.read<Options>("permgroups")

  memory_limit = runtime.read(:memory_limit) else Size.max_items()
  serve(address, in_range(Size.of(memory_limit)))
}

// The cores share nothing but the ledger, so each can serve its own connections.
fn serve(address: net.Address, memory_limit: Size) {
  with Ledger = Accounts.new(memory_limit) {
    cores.each(cores.count(), _ => serve_on_core(address))
  }
}

fn serve_on_core(address: net.Address) {
  // allow(per-core-state): only a core's own builds can hold up its lines
  with Traffic = LineCount.new() {
    has_listened = listener.serve(
      address.host,
      address.port,
      talk.options,
      port => Console.line("listening on {address.line_with_port(port)}"),
      connection => talk.handle_connection(edit connection),
      talk.send_goodbye,
    )
    if not has_listened { tasks.quit(1) }
  }
}
