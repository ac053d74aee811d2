// The lines that a client sends, and the replies that it gets. README.md describes them.
import big { Nat }
import ./group { Status }
import ./listing { Credit }
import ./notation { perm_text, point_text }
import ./perm { Degree, Perm, Point, max_degree }

pub const max_generators = 1000
const max_words = max_generators + 3  // as in `N group DEGREE PERM…`

// The client numbers each question, and every reply to it begins with that number.
pub type Id = Int where it >= 0
pub type Handle = Text

// Points and permutations are still text here, since their range depends on the handle's group.
pub type Question =
  | group(degree: Degree, generators: List<Text>)
  | release(Handle)
  | status(Handle)
  | orbit(Handle, point: Text)
  | orbits(Handle)
  | generators(Handle)
  | size(Handle)
  | contains(Handle, perm: Text)
  | within(inner: Handle, outer: Handle)
  | normal(inner: Handle, outer: Handle)
  | elements(Handle, Credit)
  | subgroup(Handle, generators: List<Text>)
  | closure(Handle, perms: List<Text>)
  | derived(Handle)
  | stabilizer(Handle, points: Text)  // There may be too many to hold as separate words.

pub type Request =
  | ask(Id, Question)
  | cancel(Id)
  | credit(Id, Credit)
  | malformed_question(Id, why: Text)
  | unread_question(Id)  // There was no memory to read its line.
  | malformed_message(why: Text)

pub type Refusal =
  | bad_request(why: Text)
  | unknown_handle
  | different_degrees
  | not_a_member(position: Size)
  | too_many_groups
  | too_many_questions
  | out_of_memory

pub type Answer =
  | handle(Handle)
  | released
  | status(Status)
  | orbits(List<List<Point>>)
  | generators(List<Frozen<Perm>>)
  | size(Nat)
  | verdict(Bool)
  | listed(count: Int)
  | canceled
  | refused(Refusal)

// An Answer is the last line that its question gets.
pub type Reply = answer(Id, Answer) | element(Id, Perm) | id_in_use(Id) | bad_message(why: Text)

type Malformed { why: Text }

// Returns none if the line isn't of this protocol at all.
pub fn parse_request(line: Str) -> Request? {
  words = first_words(line, max_words + 1)  // One too many is enough to refuse it.
  match words {
    ["cancel", word] if parse_count(word) is some(id) => :cancel(id)
    ["cancel", ..] => :malformed_message("cancel takes a question's number")
    ["credit", word, amount]
      if parse_count(word) is some(id) and parse_count(amount) is some(credit) =>
        :credit(id, credit)
    ["credit", ..] => :malformed_message("credit takes a question's number and a count")
    else => {
      id = try parse_count(try words.first())
      :ask(id, parse_question(words[1..], line)) catch Malformed { why } {
        :malformed_question(id, why)
      }
    }
  }
}

// Stands in for a line that there was no memory to read, of which `start` is the beginning.
pub fn unread_request(start: [u8]) -> Request {
  // A word that has nothing after it may have been cut short.
  if start.words().first() is some(word)
      and word.size < start.trim_start().size
      and parse_count(word) is some(id) {
    return :unread_question(id)
  }

  :malformed_message("there's no memory to read so long a line")
}

fn first_words(line: Str, count: Size) -> List<Str> {
  var words = List<Str>()
  for word in line.words() {
    if words.size == count { break }
    words.push(word)
  }

  words
}

fn after_words(line: Str, count: Size) -> Str {
  var rest = line.trim()
  for word in first_words(line, count) { rest = rest.trim_prefix(word).trim_start() }
  rest
}

// `words` are the line's first few after its number.
fn parse_question(words: [Str], line: Str) -> Question {
  match words {
    ["group", degree, ..] => :group(parse_degree(degree), parse_generators(words[2..]))
    ["release", handle] => :release(handle)
    ["status", handle] => :status(handle)
    ["orbit", handle, point] => :orbit(handle, point)
    ["orbits", handle] => :orbits(handle)
    ["generators", handle] => :generators(handle)
    ["size", handle] => :size(handle)
    ["contains", handle, perm] => :contains(handle, perm)
    ["within", inner, outer] => :within(inner, outer)
    ["normal", inner, outer] => :normal(inner, outer)
    ["elements", handle, credit] => :elements(handle, parse_credit(credit))
    ["subgroup", handle, ..] => :subgroup(handle, parse_generators(words[2..]))
    ["closure", handle, ..] => :closure(handle, parse_generators(words[2..]))
    ["derived", handle] => :derived(handle)
    ["stabilizer", handle, _, ..] => :stabilizer(handle, after_words(line, 3))
    else => fail Malformed { why: "unknown question, or the wrong number of arguments" }
  }
}

fn parse_count(word: [u8]) -> Id? { Id.of(try word.to_u64()) }

fn parse_degree(word: Str) -> Degree {
  if parse_count(word) is some(count) and Degree.of(count) is some(degree) { return degree }
  fail Malformed { why: "a degree is a number from 1 to {max_degree}" }
}

fn parse_credit(word: Str) -> Credit {
  parse_count(word) else fail Malformed { why: "credit is a number from 0 to {Int.max_value()}" }
}

fn parse_generators(words: [Str]) -> List<Text> {
  if words.size > max_generators {
    fail Malformed { why: "a group may have at most {max_generators} starting permutations" }
  }

  words.map(word => copy word)
}

// Returns the reply's line, without its line ending.
pub fn reply_text(reply: Reply) -> Text {
  match reply {
    :answer(id, answer) => "{id} {answer_text(answer)}"
    :element(id, perm) => "{id} element {perm_text(perm)}"
    :id_in_use(id) => "* error id-in-use {id}"
    :bad_message(why) => "* error bad-request {why}"
  }
}

fn answer_text(answer: Answer) -> Text {
  match answer {
    :handle(handle) => "ok {handle}"
    :released => "ok"
    :status(status) => "ok {status.name}"
    :orbits(orbits) => "ok {orbits.map(orbit => orbit.map(point_text).join(",")).join(" ")}"
    :generators(generators) => "ok{generators_text(generators)}"
    :size(size) => "ok {size.decimal()}"
    :verdict(is_true) => "ok {is_true}"
    :listed(count) => "ok {count}"
    :canceled => "canceled"
    :refused(refusal) => "error {refusal_text(refusal)}"
  }
}

// Each permutation has a space before it.
pub fn generators_text(generators: [Frozen<Perm>]) -> Text {
  generators.map(perm => " {perm_text(perm.value)}").join("")
}

fn refusal_text(refusal: Refusal) -> Text {
  match refusal {
    :bad_request(why) => "bad-request {why}"
    :unknown_handle => "unknown-handle this connection holds no such group"
    :different_degrees => "bad-request the two groups have different degrees"
    :not_a_member(position) => "not-a-member permutation {position + 1} isn't in the group"
    :too_many_groups => "too-many-groups release one first"
    :too_many_questions => "too-many-questions finish or cancel one first"
    :out_of_memory => "out-of-memory the group doesn't fit in the memory that's left"
  }
}
