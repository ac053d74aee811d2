// Runs whole conversations with a session, and checks each line against plain.tests.
import ./notation { parse_perm }
import ./pace { TimeSlice }
import ./plain { Images, SmallPoint, Swaps, perm_of, small_degree }
import ./protocol { parse_request, reply_text }
import ./session { Limits, Session }

type Number = Int where 0 <= it < 4  // With so few, steps often name the same question.

type Verb = subgroup | closure

type Ask =
  | size
  | contains(Swaps)
  | within(which_outer: u8)
  | normal(which_outer: u8)
  | orbit(SmallPoint)
  | orbits
  | elements(credit: u8)
  | subgroup(Verb, List<Swaps>)
  | subgroup_of_members(Verb, positions: List<u16>)  // Drawn permutations are seldom all members.
  | stabilizer(SmallPoint, others: List<SmallPoint>)
  | derived
  | release

type Step =
  | group(List<Swaps>)
  | ask(Number, which_group: u8, Ask)
  | ask_released(which_handle: u8)
  | read_generators(which_group: u8)
  | cancel(Number)
  | interrupt(Number, which_group: u8, Ask)  // A drawn cancel seldom comes during a build.
  | credit(Number, u8)
  | work(effort: u8)
  | settle

type Expected =
  | line(Text)
  | handle(elements: Set<Images>)
  | listing(handle: Text, unsent: Set<Text>, credit: Int, size: Int)

// A client that knows what its groups' elements are, and so what each open question has to get.
type Client {
  session: Session,
  groups: Map<Text, Set<Images>> = Map(),
  released: List<Text> = [],
  orders: Map<Text, List<Text>> = Map(),      // as far as any listing of each handle has got
  generators: Map<Text, List<Text>> = Map(),  // the first reply that each handle gave
  open: Map<Int, Expected> = Map(),
  awaited: Map<Int, List<Text>> = Map(),  // the chains that each number's last question waited for
  paused: Set<Text> = Set(),
}

fn Client.say(edit self, line: Str) -> List<Text> {
  @session.receive(parse_request(line) else panic("not a request: {line}")).map(reply_text)
}

fn Client.send(edit self, line: Str) {
  for reply in @say(line) { @check(reply) }
}

fn Client.work(edit self, effort: Size) {
  for reply in @session.work(TimeSlice { effort }) { @check(reply_text(reply)) }
}

fn Client.check(edit self, line: Str) {
  (number, rest) = line.cut(' ')
  id = number.to_int() else panic("unexpected notice: {line}")
  text = rest else ""
  match take (@open.swap_remove(id) else panic("no question is open for: {line}")) {
    :line(expected) => { expect text == expected }
    :handle(elements) => {
      handle = text.strip_prefix("ok ") else panic("no handle: {line}")
      expect not @groups.has(handle) and not @released.has(handle)
      @groups[handle] = elements
    }
    :listing(handle, unsent, credit, size) => {
      element = text.strip_prefix("element ") else {
        expect unsent.is_empty() and text == "ok {size}"
        return
      }

      edit order = @orders.get_or_insert(handle, ["()"])
      position = size - unsent.size
      if position == order.size { order.push(element) }
      expect order[position] == element

      var left = unsent
      expect credit > 0 and left.swap_remove(element)
      @open[id] = :listing(handle, left, credit - 1, size)
    }
  }
}

fn orbit_text(elements: Set<Images>, point: Int) -> Text {
  plain.orbit(elements, SmallPoint(point)).map(x => "{x + 1}").join(",")
}

fn subgroup_question(
  verb: Verb,
  handle: Str,
  elements: Set<Images>,
  perms: [Images],
) -> (Text, Expected) {
  line = "{verb.name} {handle} {perms.map(plain.cycles_text).join(" ")}"
  if perms.find_where(perm => not elements.has(perm)) is some(stranger) {
    return (line, :line("error not-a-member permutation {stranger + 1} isn't in the group"))
  }

  match verb {
    :subgroup => (line, :handle(plain.all_products(small_degree, perms)))
    :closure => (line, :handle(plain.normal_closure(perms, elements)))
  }
}

fn Client.ask(edit self, id: Int, handle: Text, ask: Ask) {
  elements = @groups[handle]
  (line, expected): (Text, Expected) = match ask {
    :size => ("size {handle}", :line("ok {elements.size}"))
    :contains(swaps) => {
      perm = perm_of(swaps).images
      ("contains {handle} {plain.cycles_text(perm)}", :line("ok {elements.has(perm)}"))
    }
    :within(which) => {
      outer = @groups.key_at(which % @groups.size)
      ("within {handle} {outer}", :line("ok {@groups[outer].has_all(elements)}"))
    }
    :normal(which) => {
      outer = @groups.key_at(which % @groups.size)
      ("normal {handle} {outer}", :line("ok {plain.is_normal(elements, @groups[outer])}"))
    }
    :orbit(point) => ("orbit {handle} {point + 1}", :line("ok {orbit_text(elements, point)}"))
    :orbits => {
      orbits = Set.of(List.filled_by(small_degree, point => orbit_text(elements, point)))
      ("orbits {handle}", :line("ok {orbits.keys().join(" ")}"))
    }
    :elements(credit) => {
      texts = Set.of(elements.map(plain.cycles_text))
      ("elements {handle} {credit}", :listing(handle, texts, credit, elements.size))
    }
    :subgroup(verb, drawn) =>
      subgroup_question(verb, handle, elements, drawn.map(swaps => perm_of(swaps).images))
    :subgroup_of_members(verb, positions) => {
      members = elements.keys()
      subgroup_question(verb, handle, elements, positions.map(at => members[at % members.size]))
    }
    :stabilizer(point, others) => {
      points = others + [point]
      fixing = Set.of(elements.keys().filter(images => points.all(x => images[x] == x)))
      ("stabilizer {handle} {points.map(x => "{x + 1}").join(" ")}", :handle(fixing))
    }
    :derived => ("derived {handle}", :handle(plain.derived(elements)))
    :release => ("release {handle}", :line("ok"))
  }

  if @open.has(id) {
    expect @say("{id} {line}") == ["* error id-in-use {id}"]
    return
  }

  if ask is :release {
    @groups.swap_remove(handle)
    @released.push(handle)
  }

  awaited = @chains_for(handle, ask)
  for chain in awaited { @paused.swap_remove(chain) }
  @awaited[id] = awaited
  @open[id] = expected
  @send("{id} {line}")
  if ask is :orbit(_) | :orbits | :release { expect not @open.has(id) }
}

fn Client.chains_for(self, handle: Text, ask: Ask) -> List<Text> {
  match ask {
    :orbit(_) | :orbits | :release | :stabilizer(_, _) => []
    :within(which) => [@groups.key_at(which % @groups.size)]
    :normal(which) => [handle, @groups.key_at(which % @groups.size)]
    :size
      | :contains(_)
      | :elements(_)
      | :subgroup(_, _)
      | :subgroup_of_members(_, _)
      | :derived => [handle]
  }
}

fn Client.has_status(edit self, handle: Str, status: Str) -> Bool {
  @say("9 status {handle}") == ["9 ok {status}"]
}

fn Client.cancel(edit self, id: Int) {
  if @open.has(id) {
    for handle in copy @awaited[id] {
      is_awaited = @open.any((other, _) => other != id and @awaited[other].has(handle))
      if not is_awaited and @has_status(handle, "building") { @paused.add(handle) }
    }

    @open[id] = :line("canceled")
  }

  @send("cancel {id}")
  expect not @open.has(id)
}

fn Client.read_generators(edit self, handle: Text) {
  lines = @say("9 generators {handle}")
  expect lines.size == 1 and lines == @generators.get_or_insert(handle, lines)

  words = lines[0].words().list()
  expect words is ["9", "ok", ..]
  perms = words[2..].map(word => parse_perm(word, small_degree).images)
  expect plain.all_products(small_degree, perms) == @groups[handle]
}

fn Client.grant(edit self, id: Int, amount: Int) {
  match edit (@open.get(id) else return @send("credit {id} {amount}")) {
    :listing(_, _, credit, _) => credit += amount
    :line(_) | :handle(_) => return
  }

  @send("credit {id} {amount}")
}

// Once the session has nothing to do, only listings that are out of credit may still be open.
fn Client.settle(edit self) {
  while @session.has_work() { @work(1000) }
  expect @open.all((_, expected) => expected is :listing(_, unsent, 0, _) and not unsent.is_empty())
  for handle in @groups.keys() { expect @paused.has(handle) or @has_status(handle, "ready") }
}

fn Client.take_step(edit self, step: Step) {
  match step {
    :group(drawn) => {
      perms = drawn.map(swaps => perm_of(swaps).images)
      @open[9] = :handle(plain.all_products(small_degree, perms))
      @send("9 group {small_degree} {perms.map(plain.cycles_text).join(" ")}")
      expect not @open.has(9)
    }
    :ask(id, which, ask) => if not @groups.is_empty() {
      @ask(id, @groups.key_at(which % @groups.size), ask)
    }
    :ask_released(which) => if not @released.is_empty() {
      @open[9] = :line("error unknown-handle this connection holds no such group")
      @send("9 size {@released[which % @released.size]}")
      expect not @open.has(9)
    }
    :read_generators(which) => if not @groups.is_empty() {
      @read_generators(@groups.key_at(which % @groups.size))
    }
    :cancel(id) => @cancel(id)
    :interrupt(id, which, ask) => {
      @take_step(:ask(id, which, ask))
      @cancel(id)
    }
    :credit(id, amount) => @grant(id, amount)
    :work(effort) => @work(effort)
    :settle => @settle()
  }

  for handle in @groups.keys() { expect @has_status(handle, "paused") == @paused.has(handle) }
}

test "every question gets its own right answer once, whatever else is asked or canceled" (
  first: List<Swaps>,
  steps: List<Step>,
) {
  // No step makes more than one group.
  room = steps.size + 1
  var client = Client { session: Session.new("g", Limits { groups: room }) }
  client.take_step(:group(first))
  for step in steps { client.take_step(step) }

  client.settle()
  for id in client.open.keys() { client.grant(id, 720) }
  client.settle()
  expect client.open.is_empty()
  for handle in client.groups.keys() { client.read_generators(handle) }

  // Releasing every handle gives back all of the room, so no group was left behind.
  for handle in client.groups.keys() { client.ask(0, handle, :release) }
  for _ in 0..room { client.take_step(:group([])) }
  expect client.say("0 group 1") == ["0 error too-many-groups release one first"]
}
