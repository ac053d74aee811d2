// Runs whole conversations with a session, and checks each line against plain.tests.
import ./notation { parse_perm, perm_text }
import ./plain { Images, SmallPoint, Swaps, perm_of, small_degree }
import ./protocol { parse_request, reply_text }
import ./session { Session }

type Number = Int where 0 <= it < 4  // With so few, steps often name the same question.

type Ask =
  | size
  | contains(Swaps)
  | orbit(SmallPoint)
  | elements(credit: u8)
  | subgroup(Swaps)
  | stabilizer(SmallPoint)
  | release

type Step =
  | group(List<Swaps>)
  | ask(Number, which_group: u8, Ask)
  | cancel(Number)
  | credit(Number, u8)
  | work(effort: u8)
  | settle

type Expected =
  | line(Text)
  | handle(elements: Set<Images>)
  | listing(unsent: Set<Images>, credit: Int, size: Int)

// A client that knows what its groups' elements are, and so what each open question has to get.
type Client {
  session: Session = Session.new("g"),
  groups: Map<Text, Set<Images>> = Map(),
  open: Map<Int, Expected> = Map(),
}

fn Client.send(edit self, line: Str) {
  for reply in @session.receive(parse_request(line) else panic("not a request: {line}")) {
    @check(reply_text(reply))
  }
}

fn Client.work(edit self, effort: Size) {
  for reply in @session.work(effort) { @check(reply_text(reply)) }
}

fn Client.check(edit self, line: Str) {
  (number, rest) = line.cut(' ')
  id = number.to_int() else panic("unexpected notice: {line}")
  text = rest else ""
  match take (@open.swap_remove(id) else panic("no question is open for: {line}")) {
    :line(expected) => { expect text == expected }
    :handle(elements) => {
      handle = text.strip_prefix("ok ") else panic("no handle: {line}")
      expect not @groups.has(handle)
      @groups[handle] = elements
    }
    :listing(unsent, credit, size) => {
      element = text.strip_prefix("element ") else {
        expect unsent.is_empty() and text == "ok {size}"
        return
      }

      var left = unsent
      expect credit > 0 and left.swap_remove(parse_perm(element, small_degree).images)
      @open[id] = :listing(left, credit - 1, size)
    }
  }
}

fn Client.ask(edit self, id: Int, handle: Text, ask: Ask) {
  elements = @groups[handle]
  (line, expected): (Text, Expected) = match ask {
    :size => ("size {handle}", :line("ok {elements.size}"))
    :contains(swaps) => {
      perm = perm_of(swaps)
      ("contains {handle} {perm_text(perm)}", :line("ok {elements.has(perm.images)}"))
    }
    :orbit(point) => {
      orbit = plain.orbit(elements, point).map(x => "{x + 1}").join(",")
      ("orbit {handle} {point + 1}", :line("ok {orbit}"))
    }
    :elements(credit) => ("elements {handle} {credit}", :listing(elements, credit, elements.size))
    :subgroup(swaps) => {
      perm = perm_of(swaps)
      outcome: Expected = if elements.has(perm.images) {
        :handle(plain.closure(small_degree, [perm.images]))
      } else {
        :line("error not-a-member permutation 1 isn't in the group")
      }

      ("subgroup {handle} {perm_text(perm)}", outcome)
    }
    :stabilizer(point) => {
      fixing = Set.of(elements.keys().filter(images => images[point] == point))
      ("stabilizer {handle} {point + 1}", :handle(fixing))
    }
    :release => ("release {handle}", :line("ok"))
  }

  if ask is :release { @groups.swap_remove(handle) }
  @open[id] = expected
  @send("{id} {line}")
  if ask is :orbit(_) | :release { expect not @open.has(id) }
}

fn Client.grant(edit self, id: Int, amount: Int) {
  match edit (@open.get(id) else return @send("credit {id} {amount}")) {
    :listing(_, credit, _) => credit += amount
    :line(_) | :handle(_) => return
  }

  @send("credit {id} {amount}")
}

// Once the session has nothing to do, only listings that are out of credit may still be open.
fn Client.settle(edit self) {
  while @session.has_work() { @work(1000) }
  expect @open.all((_, expected) => expected is :listing(unsent, 0, _) and not unsent.is_empty())
}

fn Client.take_step(edit self, step: Step) {
  match step {
    :group(drawn) => {
      perms = drawn.map(swaps => perm_of(swaps))
      @open[9] = :handle(plain.closure(small_degree, perms.map(perm => perm.images)))
      @send("9 group {small_degree} {perms.map(perm_text).join(" ")}")
      expect not @open.has(9)
    }
    :ask(id, which, ask) => if not @open.has(id) and not @groups.is_empty() {
      @ask(id, @groups.key_at(which % @groups.size), ask)
    }
    :cancel(id) => {
      if @open.has(id) { @open[id] = :line("canceled") }
      @send("cancel {id}")
      expect not @open.has(id)
    }
    :credit(id, amount) => @grant(id, amount)
    :work(effort) => @work(effort)
    :settle => @settle()
  }
}

test "every question gets its own right answer once, whatever else is asked or canceled" (
  first: List<Swaps>,
  steps: List<Step>,
) {
  var client = Client {}
  client.take_step(:group(first))
  for step in steps { client.take_step(step) }

  client.settle()
  for id in client.open.keys() { client.grant(id, 720) }
  client.settle()
  expect client.open.is_empty()
}
