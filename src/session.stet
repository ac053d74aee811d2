// One connection's groups and open questions. It uses no ports and never waits: its owner passes it
// each request, and calls `work` for as long as `has_work` is true.
//
// A chain's build belongs to its group, and not to any question. Questions only read the chain,
// though a cancel pauses a build that no other question waits for, until the next one that does.
// The terms that the claims use are defined in promises.stet.
part session/room, promises, proofs/session

import ./chain { lists_members }
import ./effort { Effort }
import ./group { Group, Status }
import ./job { Ending, Job, Turn }
import ./listing { Credit, Listing }
import ./members { Members }
import ./memory { add_memory, in_range, perm_memory }
import ./normal { NormalityCheck }
import ./notation {
  NotationError, are_perms, check_perms, parse_perm, parse_perms, parse_point, parse_points,
}
import ./pending { Pending, Wanted }
import ./perm { Degree, Perm, Point }
import ./protocol { Answer, Handle, Id, Question, Refusal, Reply, Request }

// `pending` records what the client asked and has been sent. Only proofs keep it.
type OpenQuestion {
  id: Id,
  handle: Handle,
  job: Job,
  pending: ProofOnly<Pending>,
  last_turn: Size = 0,  // the effort that its latest turn took
}

// `normal` needs a second group's chain. For any other question, this is its only handle.
fn OpenQuestion.inner_handle(self) -> read Handle {
  if @job is :normal(inner, _) { inner } else { @handle }
}

fn OpenQuestion.needs(self, handle: Str) -> Bool { @handle == handle or @inner_handle() == handle }

type Outcome = answered(Answer) | opened(Handle, Job)

pub const max_memory = 512 << 20
pub const squeeze = 4  // A session may hold this many times what the server has to spare.

pub data Quota {
  groups: Size = 1000,
  open_questions: Size = 1000,
  memory: Size = max_memory,  // for the client's own groups, whatever any question holds
  spare: Int = max_memory,    // what's left in the server after every group and every question
  reprieve: Size = 0,         // what `memory` will gain from chains that have to give way first
}

// The most that the client's own groups may hold without losing a chain.
fn Quota.with_reprieve(self) -> Int { @memory + @reprieve }

// How much a session may hold in all. Unlike `memory`, this falls as questions take up the server.
fn Quota.with_questions(self) -> Size { min(@memory, squeeze * @spare.clamp(0, max_memory)) }

// The bytes that a client's own groups hold, that its open questions do, and that have been set
// aside for the request that's being read.
pub data Usage {
  groups: Size = 0,
  unfinished: Size = 0,  // the part of `groups` that's in chains which could be abandoned
  questions: Size = 0,
  loans: Size = 0,
  is_giving_way: Bool = false,  // The session is about to abandon a chain.
}

pub type Session {
  handle_prefix: Text,
  pub quota: Quota,  // Lowering it stops growth, but takes away no finished chain.
  groups_made: Size = 0,
  groups: Map<Handle, Group> = Map(),  // those that are held, or that an open question is about
  held: Set<Handle> = Set(),  // the handles that the client may use
  open: List<OpenQuestion> = [],  // in the order that they get their turns
  given: ProofOnly<SpecSet<Handle>> = proof_only(SpecSet()),  // every handle that it has ever held
}
  claim every handle in @held { @groups.has(handle) and @given.has(handle) }

  // The handles that are yet to be made are new.
  claim every number: Size {
    if number > @groups_made { is_unknown("{@handle_prefix}{number}", @groups, @given) }
  }

  // Each open question's job is what the client asked for, on the group that it asked about.
  claim every question in @open { has_its_group(question, @groups, @given) }
  claim every j in 0..@open.size {
    every i in 0..j { are_apart(@open[i], @open[j]) }
  }

  // No question is ever left waiting for a build that's paused.
  claim every question in @open { has_no_pause(question, @groups) }

// Give each session a different prefix, so that a handle that a notebook kept from an earlier
// connection is refused, and isn't taken for some other group.
pub fn Session.new(take handle_prefix: Text, quota: Quota = Quota {}) -> Session {
  claim result.held.is_empty() and result.open.is_empty()

  Session { handle_prefix, quota }
}

pub fn Session.receive(edit self, request: Request) -> List<Reply> {
  // No request changes the group that a handle names, or loses any of the work on its chain, except
  // to release that handle.
  claim if request is :ask(id, question) and (old self).accepts(request, id) {
    @keeps_groups_but_for_pauses(old self, released_by(question))
  } else {
    @keeps_groups_but_for_pauses(old self, none)
  }

  // Only a cancel pauses a build, and only a question that's left waiting for it resumes it.
  claim match request {
    :cancel(id) => @has_paused_for(old self, id)
    :ask(id, _) if (old self).accepts(request, id) => @has_resumed_for(old self, id)
    else => identical(@groups, old @groups)
  }

  // No request costs any group its chain, even one that has been released.
  claim @abandons_nothing(old self)

  // The client holds only the handles that it was sent, and is never sent one twice.
  claim @has_given(old self, result)

  // A question gets the response that's promised for it, given what its handle names now.
  claim if request is :ask(id, question) and (old self).accepts(request, id) {
    @has_responded(old self, id, question, result)
  }

  // Credit goes to the listing that it names.
  claim if request is :credit(id, credit) { @has_granted(old self, id, credit, result) }

  // A faulty or unread line, or a question whose number is in use, gets just an error.
  claim match request {
    :ask(id, _) | :malformed_question(id, _) | :unread_question(id)
      if (old self).open_count(id) > 0 => result is [:id_in_use(used)] and used == id
    :malformed_question(id, _) => only_answer(result, id) is some(:refused(:bad_request(_)))
    :unread_question(id) => only_answer(result, id) is some(:refused(:out_of_memory))
    :malformed_message(_) => result is [:bad_message(_)]
    else => true
  }

  // A request has no effect on any open question but its own.
  claim every id: Id {
    (old self).accepts(request, id)
      or is_about(request, id)
      or identical(@pending(id), (old self).pending(id))
  }

  // A cancel always ends its question, if that's open.
  claim if request is :cancel(id) {
    if (old self).open_count(id) == 0 {
      result.is_empty()
    } else {
      only_answer(result, id) is some(:canceled)
    }
  }

  // A cancel leaves every other question as it was, along with its groups.
  claim if request is :cancel(id) {
    @held == old @held and @keeps_others_jobs_and_groups(old self, id)
  }

  // A question about orbits or generators is answered at once.
  claim if request is :ask(id, :orbit(_, _) | :orbits(_) | :generators(_))
      and (old self).open_count(id) == 0 {
    result is [:answer(answered, _)] and answered == id
  }

  // No question is answered twice, or dropped without an answer.
  claim every id: Id {
    @open_count(id) + answer_count(result, id)
      == (old self).open_count(id) + if (old self).accepts(request, id) { 1 } else { 0 }
  }

  match request {
    // An error with this number would pass for the open question's answer.
    :ask(id, _) | :malformed_question(id, _) | :unread_question(id)
      if @position_of(id) is not none => [:id_in_use(id)]
    :ask(id, question) => @ask(id, question)
    :cancel(id) => @cancel(id)
    :credit(id, credit) => @grant(id, credit)
    :malformed_question(id, why) => [:answer(id, :refused(:bad_request(why)))]
    :unread_question(id) => [:answer(id, :refused(:out_of_memory))]
    :malformed_message(why) => [:bad_message(why)]
  }
}

fn Session.position_of(self, id: Id) -> Int? { @open.find_where(question => question.id == id) }

fn Session.ask(edit self, id: Id, question: Question) -> List<Reply> {
  proved require every other in @open { other.id != id }
  claim @has_responded(old self, id, question, result) and @keeps_others_pending(old self, id)
  claim @keeps_groups_but_for_pauses(old self, released_by(question))
    and @has_given(old self, result)
  claim @has_resumed_for(old self, id)
  claim @has_taken_on(old self, id, result)
  claim @abandons_nothing(old self)

  outcome = @begin(question) catch e {
    match e {
      NotationError(mistake) => :answered(:refused(:bad_request("{mistake}")))
      Refusal(refusal) => :answered(:refused(refusal))
    }
  }

  match take outcome {
    :answered(answer) => {
      prove @has_responded(old self, id, question, [:answer(id, answer)])
      [:answer(id, answer)]
    }
    :opened(handle, job) => {
      spec pending = @pending_for(question, handle, job, @groups[handle])
      spec begun = self
      replies = @admit(OpenQuestion { id, handle, job, pending: proof_only(pending) })

      // Without this step, the proof takes over a minute.
      proof admitting_responds(old self, begun, self, id, question, pending, replies)
      replies
    }
  }
}

fn Session.admit(edit self, take question: OpenQuestion) -> List<Reply> {
  proved require @can_open(question)
  proved require if question.job is :within(inner, _, _) { @held.has(inner) }
  claim @has_admitted(old self, (old question).id, (old question).pending, result)
  claim @keeps_others_pending(old self, (old question).id)
  claim @keeps_groups_but_for_pauses(old self, none) and @has_given(old self, result)
  claim @has_resumed_for(old self, (old question).id)
  claim @has_taken_on(old self, (old question).id, result)
  claim @abandons_nothing(old self)

  if @open.size >= @quota.open_questions {
    return [@close(question, :refused(:too_many_questions))]
  }

  memory = @job_memory(question)
  ends_at_once = question.job is :contains(_) and @can_proceed(question)
  if memory > 0 and not ends_at_once and not @has_room_for(memory) {
    return [@close(question, :refused(:out_of_memory))]
  }

  // With one chain abandoned, the question is about to be refused, and won't wait for the other.
  if @chain_status(question) is not :abandoned {
    @groups[question.handle].resume_build()
    @groups[question.inner_handle()].resume_build()
  }

  @give_turn(question, effort: 0)
}

// Answers a question that needs no chain, and works out the job of one that does.
fn Session.begin(edit self, question: Question) -> Outcome {
  claim @abandons_nothing(old self) and @keeps_groups_exactly(old self, released_by(question))
  claim if succeeds and result is :opened(handle, job) {
    pending = @pending_for(question, handle, job, @groups[handle])
    (old self).means(question, pending) and @is_set_for(old self, pending)
  }

  claim if succeeds and result is :answered(answer) { @has_given(old self, [:answer(0, answer)]) }
  claim if fails { identical(self, old self) }
  claim every handle: Handle {
    released_by(question) == handle or @is_paused(handle) == (old self).is_paused(handle)
  }

  match question {
    :group(degree, texts) => {
      @check_room_for_perms(texts, degree)
      group = Group.new(degree, parse_perms(texts, degree))
      :answered(@hand_over(@add_group(group)))
    }
    :release(handle) => {
      if not @held.swap_remove(handle) { fail Refusal.unknown_handle }
      @drop_if_unused(handle)
      :answered(:released)
    }
    :status(handle) => :answered(:status(@group(handle).status()))
    :orbit(handle, point) => {
      group = @group(handle)
      :answered(:orbits([group.orbits.orbit_of(parse_point(point, group.degree))]))
    }
    :orbits(handle) => :answered(:orbits(@group(handle).orbits.all()))
    :generators(handle) => :answered(:generators(@group(handle).generators))
    :size(handle) => {
      _ = @group(handle)
      :opened(handle, :size)
    }
    :contains(handle, perm) => :opened(handle, :contains(parse_perm(perm, @group(handle).degree)))

    // It keeps only the inner group's generators, so releasing that group still stops its build.
    :within(inner, outer) => {
      @check_comparable(inner, outer)
      :opened(outer, :within(inner, @group(inner).generators, 0))
    }
    :normal(inner, outer) => {
      @check_comparable(inner, outer)
      :opened(outer, :normal(inner, NormalityCheck.new()))
    }
    :elements(handle, credit) => {
      _ = @group(handle)
      :opened(handle, :elements(Listing.new(credit)))
    }
    :subgroup(handle, texts) => {
      degree = @group(handle).degree
      @check_room_for_perms(texts, degree)
      :opened(handle, :subgroup(parse_perms(texts, degree), 0))
    }
    :closure(handle, texts) => {
      degree = @group(handle).degree
      @check_room_for_perms(texts, degree)
      :opened(handle, :closure(parse_perms(texts, degree), 0))
    }
    :derived(handle) => {
      _ = @group(handle)
      :opened(handle, :derived)
    }

    // The client doesn't hold the new group until it's finished, so a cancel drops only that one.
    :stabilizer(handle, points) => {
      group = @group(handle)
      :opened(@add_group(group.rebased(parse_points(points, group.degree))), :stabilizer)
    }
  }
}

fn Session.group(self, handle: Str) -> read Group {
  if not @held.has(handle) { fail Refusal.unknown_handle }
  @groups[handle]
}

fn Session.check_comparable(self, inner: Str, outer: Str) {
  if @group(inner).degree != @group(outer).degree { fail Refusal.different_degrees }
}

fn Session.add_group(edit self, take group: Group) -> Handle {
  claim if succeeds { @is_out_of_reach(result) and not (old @groups).has(result) }

  if @groups.size >= @quota.groups { fail Refusal.too_many_groups }
  if not @has_room_for(group.memory) { fail Refusal.out_of_memory }
  @groups_made += 1
  handle = "{@handle_prefix}{@groups_made}"
  @groups[handle] = group
  handle
}

fn Session.hand_over(edit self, take handle: Handle) -> Answer {
  proved require @is_out_of_reach(handle)

  @held.add(handle)
  @given = proof_only(@given.with_key(handle))
  :handle(handle)
}

fn Session.drop_if_unused(edit self, handle: Str) {
  if @held.has(handle) or @is_needed(handle) { return }
  @groups.swap_remove(handle)
}

fn Session.is_needed(self, handle: Str) -> Bool { @open.any(question => question.needs(handle)) }

// The answer may already be on its way, so it's no mistake to cancel a question that isn't open.
fn Session.cancel(edit self, id: Id) -> List<Reply> {
  claim @has_paused_for(old self, id) and @keeps_groups_but_for_pauses(old self, none)
  claim @keeps_others_jobs_and_groups(old self, id) and @keeps_others_pending(old self, id)
  claim @abandons_nothing(old self)

  position = @position_of(id) else return []
  proof needs_what_it_waits_for(self)
  prove identical(@pending(id), some(@open[position].pending))
  question = @open.remove(position)
  @pause_if_unneeded(question.handle)
  @pause_if_unneeded(question.inner_handle())
  [@close(question, :canceled)]
}

// Pausing a build that another question is waiting for would leave that one with no answer.
fn Session.pause_if_unneeded(edit self, handle: Str) {
  proved require @groups.has(handle)

  if not @is_needed(handle) { @groups[handle].pause_build() }
}

// Like a cancel, credit may cross its listing's last line.
fn Session.grant(edit self, id: Id, credit: Credit) -> List<Reply> {
  claim @has_granted(old self, id, credit, result) and @keeps_others_pending(old self, id)

  edit question = @open.first_where(each => each.id == id) else return []
  if edit question.job is :elements(listing) {
    if listing.grant(credit) {
      question.pending =
        proof_only(Pending { ..question.pending, credit: question.pending.credit + credit })
      return []
    }

    return [:bad_message("listing {id} would have more than {Int.max_value()} credits in all")]
  }

  [:bad_message("question {id} isn't a listing")]
}

// Ends a question that isn't in `open`.
fn Session.close(edit self, question: OpenQuestion, take answer: Answer) -> Reply {
  claim @has_only_dropped(old self)

  @drop_if_unused(question.handle)
  if question.job is :normal(inner, _) { @drop_if_unused(inner) }
  :answer(question.id, answer)
}

pub fn Session.has_work(self) -> Bool {
  // A session rests only if all of its open questions are listings that have used their credit.
  claim result or every question in @open {
    question.pending.wanted is :elements and question.pending.sent.size == question.pending.credit
  }

  // A paused build gives a session nothing to do, for as long as its chain fits.
  claim if result and @open.is_empty() {
    (any _, group in @groups { group.status() is :building })
      or @client_memory() > @quota.memory + @quota.reprieve
  }

  if @build_count() > 0 or @has_turn() { return true }
  prove every question in @open { @chain_status(question) is :ready }
  prove every question in @open {
    question.job is :elements(listing) and not listing.has_credit()
  }

  @burden() is not none
}

// True if some open question is ready for its turn.
pub fn Session.has_turn(self) -> Bool { @open.any(question => @can_proceed(question)) }

// Shares `effort` among the running builds, and then gives one question a turn. If the builds
// have outgrown the quota, it makes room instead. `turnaround` is about the effort that it takes to
// go from one call to the next.
pub fn Session.work(edit self, effort: Size, turnaround: Size = 0) -> List<Reply> {
  // All that's sent is for one open question, and is true of the group that it was asked about.
  claim (result.is_empty() and identical(@open, old @open)) or any question in old @open {
    (old self).pending(question.id) is some(pending)
      and @has_served(old self, question.id, pending, result)
      and @keeps_others_pending(old self, question.id)
  }

  // Each handle goes on naming the same group, and a finished chain stays as it is. So does a
  // paused one, unless it's abandoned, and no other becomes paused.
  claim every handle in old @held {
    @named(handle) is some(group) and group.continues((old @groups)[handle])
  }

  // A chain is given up only if the client's own groups are over the quota, whatever it has asked,
  // and would still be once the chains that go first had gone.
  claim @abandons_nothing(old self)
    or (old self).client_memory() > old @quota.memory + old @quota.reprieve

  claim @has_given(old self, result)

  // No question is answered twice, or dropped without an answer.
  claim every id: Id {
    @open_count(id) + answer_count(result, id) == (old self).open_count(id)
  }

  burden = @burden()
  position = match burden {
    none => {
      @build_chains(effort, turnaround)
      @open.find_where(question => @can_proceed(question)) else return []
    }
    some(:build(handle)) => {
      @abandon_build(handle)
      return []
    }
    some(:question(heaviest)) => heaviest
  }

  spec next = @open[position]
  prove identical((old self).pending(next.id), some(next.pending))
  @serve_or_refuse(@open.remove(position), burden is not none, effort)
}

// A question that was picked for the memory that it holds is refused, unless it's about to end.
fn Session.serve_or_refuse(
  edit self,
  take question: OpenQuestion,
  is_burden: Bool,
  effort: Size,
) -> List<Reply> {
  proved require @can_open(question)
  proved require has_no_pause(question, @groups)
  proved require not is_burden or may_hold_memory(question, @held)
  claim @has_served(old self, (old question).id, (old question).pending, result)
  claim @keeps_others_pending(old self, (old question).id)
  claim @keeps_groups_exactly(old self, none) and @has_given(old self, result)
  claim @has_taken_on(old self, (old question).id, result)
  claim @abandons_nothing(old self)

  if is_burden and (@chain_status(question) is :building or question.job.is_lengthy()) {
    return [@close(question, :refused(:out_of_memory))]
  }

  @give_turn(question, effort)
}

fn Session.build_chains(edit self, effort: Size, turnaround: Size) {
  claim @has_only_built(old self) and @abandons_nothing(old self)

  build_count = @build_count()
  if build_count == 0 or @quota.spare < 0 or @is_reprieved() { return }

  share = @build_share(effort, turnaround, build_count)
  for _, edit group in @groups { group.build(share) }
  proof jobs_survive(@open, old @groups, @groups)
}

// What each running build may spend in this slice.
fn Session.build_share(self, effort: Size, turnaround: Size, build_count: Size) -> Size {
  proved require build_count > 0 and @quota.spare >= 0

  // A build grows by about a byte for each unit, and so may those on other cores.
  var most = min(@quota.spare / 8, max_memory)

  // Only a slice's last step may go over the quota, or luck would decide which chains fit.
  if Size.of(@quota.memory - i128(@client_memory())) is some(room) { most = min(most, room / 8) }

  // A question's turn may be far shorter than a slice, so the builds get only as much as it takes,
  // or what it takes to go from one slice to the next.
  if @open.first_where(question => @can_proceed(question)) is some(next) {
    return min(max(next.last_turn, turnaround), most).ceil_div(build_count)
  }

  // There's nothing else to do, so some build may as well take a step.
  least = @groups.filter_map((_, group) => group.overdraft()).min() else 0
  max(min(effort, most) / build_count, least)
}

fn Session.build_count(self) -> Size { @groups.count((_, group) => group.status() is :building) }

pub fn Session.has_paused_build(self) -> Bool {
  @groups.any((_, group) => group.status() is :paused)
}

// The worse status of the one or two chains that the question needs.
fn Session.chain_status(self, question: OpenQuestion) -> Status {
  proved require has_groups(question, @groups)

  status = @groups[question.handle].status()
  :normal(inner, _) = question.job else return status
  inner_status = @groups[inner].status()
  if status is :abandoned or inner_status is :ready { status } else { inner_status }
}

fn Session.can_proceed(self, question: OpenQuestion) -> Bool {
  proved require has_groups(question, @groups)

  match @chain_status(question) {
    :building | :paused => false
    :ready => if question.job is :elements(listing) { listing.has_credit() } else { true }
    :abandoned => true
  }
}

// Does a slice of the job of a question that isn't in `open`. Unless that answers the question, it
// goes to the back.
fn Session.give_turn(edit self, take question: OpenQuestion, effort: Size) -> List<Reply> {
  proved require @can_open(question)
  proved require has_no_pause(question, @groups) or @chain_status(question) is :abandoned
  claim @has_served(old self, (old question).id, (old question).pending, result)
  claim @keeps_others_pending(old self, (old question).id)
  claim @keeps_groups_exactly(old self, none) and @has_given(old self, result)
  claim @has_taken_on(old self, (old question).id, result)
  claim @abandons_nothing(old self)

  if @chain_status(question) is :abandoned { return [@close(question, :refused(:out_of_memory))] }
  turn = question.take_turn(@groups[question.handle], @groups[question.inner_handle()], effort)
  var replies: List<Reply> = turn.elements.map(perm => :element(question.id, perm))
  prove elements_for(replies, question.id) == turn.elements
  if take turn.ending is some(ending) {
    replies.push(@finish(question, ending))
  } else {
    @open.push(question)
  }

  replies
}

// Does a slice of the job, unless one of its chains isn't finished.
fn OpenQuestion.take_turn(edit self, group: Group, inner: Group, effort: Size) -> Turn {
  proved require @job.serves(@pending, group, inner)
  proved require @job is :normal(_, _) or identical(inner, group)
  claim @id == old @id and @handle == old @handle and @inner_handle() == (old self).inner_handle()
  claim identical(@pending, (old @pending).after_sending(result.elements))
  claim (@job is :stabilizer) == (old @job is :stabilizer)
  claim (result.ending is some(:make_stabilizer))
    == (@job is :stabilizer and group.status() is :ready)
  claim @pending.has_sent_rightly()
  claim if result.ending is some(ending) {
    ending.suits(@pending, group)
  } else {
    @job.serves(@pending, group, inner)
      and not (group.status() is :ready and is_kept_waiting(@pending, result.elements))
  }

  chain = group.chain() else return Turn {}
  inner_chain = inner.chain() else return Turn {}
  var allowed = Effort.new(effort)
  turn = @job.take_turn(chain, inner_chain, edit allowed)
  @last_turn = Size.of(effort - i128(allowed.left)) else panic("no turn takes 2^56 units")
  @pending = proof_only(@pending.after_sending(turn.elements))
  proof lists_members(chain, @pending.sent)
  turn
}

// Ends a question that isn't in `open`, as its job has decided.
fn Session.finish(edit self, question: OpenQuestion, take ending: Ending) -> Reply {
  proved require @groups.has(question.handle)
    and ending.suits(question.pending, @groups[question.handle])
  proved require @can_conclude(question.handle, ending)
  claim result is :answer(id, answer)
    and id == question.id
    and @has_ended(old self, question.pending, answer)
  claim identical(@open, old @open)
  claim @keeps_groups_exactly(old self, none) and @has_given(old self, [result])
  claim @abandons_nothing(old self)

  answer = @conclude(question.handle, ending) catch refusal { :refused(refusal) }
  @close(question, answer)
}

fn Session.conclude(edit self, handle: Handle, take ending: Ending) -> Answer {
  proved require @can_conclude(handle, ending)
  claim @abandons_nothing(old self)
  claim if succeeds {
    @has_given(old self, [:answer(0, result)])
  } else {
    identical(self, old self)
  }

  match take ending {
    :answer(answer) => answer
    :make_subgroup(generators) =>
      @hand_over(@add_group(Group.new(@groups[handle].degree, generators)))
    :make_closure(chain) => @hand_over(@add_group(Group.from_chain(chain)))
    :make_stabilizer => {
      growth = @growth_to_come(@groups[handle])
      @groups[handle].narrow_to_stabilizer()
      if growth is some(bytes) and i128(@client_memory()) + bytes > @quota.memory {
        return :refused(:out_of_memory)
      }

      @hand_over(handle)
    }
  }
}
