// One connection's groups and open questions. It uses no ports and never waits: its owner passes it
// each request, and calls `work` for as long as `has_work` is true.
//
// A chain's build belongs to its group, and not to any question. Questions only read the chain,
// though a cancel pauses a build that no other question waits for, until the next one that does.
//
// This file handles requests. The parts in session/ have the work between them, the pausing and the
// memory policy, and promises.stet defines the terms that the claims use.
part session/work, session/pausing, session/room, promises, proofs/session

import ./chain { Chain, lists_members }
import ./effort { Effort }
import ./group { Group, Status }
import ./job { Ending, Job, Turn }
import ./listing { Credit, Listing }
import ./members { Members }
import ./memory { add_memory, in_range, perm_memory }
import ./normal { NormalityCheck }
import ./notation {
  NotationError, are_perms, check_perms, parse_perm, parse_perms, parse_point, parse_points,
}
import ./pace { TimeSlice }
import ./pending { Pending, Wanted }
import ./perm { Degree, Perm, Point }
import ./protocol { Answer, Handle, Id, Question, Refusal, Reply, Request }
import ./quota { Quota, Usage, max_memory }

// The groups whose chains a question needs. The first is the one that it's about, and `normal A B`
// is about B and needs A too.
type Handles = List<Handle> where 1 <= it.size <= 2

// `pending` records what the client asked and has been sent. Only proofs keep it.
type OpenQuestion {
  id: Id,
  handles: Handles,
  job: Job,
  pending: ProofOnly<Pending>,
  last_turn: Size = 0,  // the effort that its latest turn took
}

fn OpenQuestion.handle(self) -> read Handle { @handles[0] }

fn OpenQuestion.needs(self, handle: Str) -> Bool { @handles.any(needed => needed == handle) }

type Outcome = answered(Answer) | opened(Handles, Job)

pub data Limits { groups: Size = 1000, open_questions: Size = 1000 }

pub type Session {
  handle_prefix: Text,
  limits: Limits,
  pub quota: Quota = Quota {},  // Lowering it stops growth, but takes away no finished chain.
  groups_made: Size = 0,
  groups: Map<Handle, Group> = Map(),  // those that are held, or that an open question is about
  held: Set<Handle> = Set(),  // the handles that the client may use
  open: List<OpenQuestion> = [],  // in the order that they get their turns
  given: ProofOnly<SpecSet<Handle>> = proof_only(SpecSet()),  // every handle that it has ever held
}
  claim every handle in @held { @groups.has(handle) and @given.has(handle) }

  // The handles that are yet to be made are new.
  claim every number: Size {
    if number > @groups_made { is_unknown("{@handle_prefix}{number}", @groups, @given) }
  }

  // Each open question's job is what the client asked for, on the group that it asked about.
  claim every question in @open { has_its_group(question, @groups, @given) }
  claim every j in 0..@open.size {
    every i in 0..j { are_apart(@open[i], @open[j]) }
  }

  // No question is ever left waiting for a build that's paused.
  claim every question in @open { has_no_pause(question, @groups) }

// Give each session a different prefix, so that a handle that a notebook kept from an earlier
// connection is refused, and isn't taken for some other group.
pub fn Session.new(take handle_prefix: Text, limits: Limits = Limits {}) -> Session {
  claim result.held.is_empty() and result.open.is_empty()

  Session { handle_prefix, limits }
}

pub fn Session.receive(edit self, request: Request) -> List<Reply> {
  // No request changes the group that a handle names, or loses any of the work on its chain, except
  // to release that handle.
  claim if request is :ask(id, question) and (old self).accepts(request, id) {
    @keeps_groups_but_for_pauses(old self, released_by(question))
  } else {
    @keeps_groups_but_for_pauses(old self, none)
  }

  // Only a cancel pauses a build, and only a question that's left waiting for it resumes it.
  claim match request {
    :cancel(id) => @has_paused_for(old self, id)
    :ask(id, _) if (old self).accepts(request, id) => @has_resumed_for(old self, id)
    else => identical(@groups, old @groups)
  }

  // No request costs any group its chain, even one that has been released.
  claim @abandons_nothing(old self)

  // The client holds only the handles that it was sent, and is never sent one twice.
  claim @has_given(old self, result)

  // A question gets the response that's promised for it, given what its handle names now.
  claim if request is :ask(id, question) and (old self).accepts(request, id) {
    @has_responded(old self, id, question, result)
  }

  // Credit goes to the listing that it names.
  claim if request is :credit(id, credit) { @has_granted(old self, id, credit, result) }

  // A faulty or unread line, or a question whose number is in use, gets just an error.
  claim match request {
    :ask(id, _) | :malformed_question(id, _) | :unread_question(id)
      if (old self).open_count(id) > 0 => result is [:id_in_use(used)] and used == id
    :malformed_question(id, _) => only_answer(result, id) is some(:refused(:bad_request(_)))
    :unread_question(id) => only_answer(result, id) is some(:refused(:out_of_memory))
    :malformed_message(_) => result is [:bad_message(_)]
    else => true
  }

  // A request has no effect on any open question but its own.
  claim every id: Id {
    (old self).accepts(request, id)
      or is_about(request, id)
      or identical(@pending(id), (old self).pending(id))
  }

  // A cancel always ends its question, if that's open.
  claim if request is :cancel(id) {
    if (old self).open_count(id) == 0 {
      result.is_empty()
    } else {
      only_answer(result, id) is some(:canceled)
    }
  }

  // A cancel leaves every other question as it was, along with its groups.
  claim if request is :cancel(id) {
    @held == old @held and @keeps_others_jobs_and_groups(old self, id)
  }

  // A question about orbits or generators is answered at once.
  claim if request is :ask(id, :orbit(_, _) | :orbits(_) | :generators(_))
      and (old self).open_count(id) == 0 {
    result is [:answer(answered, _)] and answered == id
  }

  // No question is answered twice, or dropped without an answer.
  claim every id: Id {
    @open_count(id) + answer_count(result, id)
      == (old self).open_count(id) + if (old self).accepts(request, id) { 1 } else { 0 }
  }

  match request {
    // An error with this number would pass for the open question's answer.
    :ask(id, _) | :malformed_question(id, _) | :unread_question(id)
      if @position_of(id) is not none => [:id_in_use(id)]
    :ask(id, question) => @ask(id, question)
    :cancel(id) => @cancel(id)
    :credit(id, credit) => @grant(id, credit)
    :malformed_question(id, why) => [:answer(id, :refused(:bad_request(why)))]
    :unread_question(id) => [:answer(id, :refused(:out_of_memory))]
    :malformed_message(why) => [:bad_message(why)]
  }
}

fn Session.position_of(self, id: Id) -> Int? { @open.find_where(question => question.id == id) }

fn Session.ask(edit self, id: Id, question: Question) -> List<Reply> {
  proved require every other in @open { other.id != id }
  claim @has_responded(old self, id, question, result) and @keeps_others_pending(old self, id)
  claim @keeps_groups_but_for_pauses(old self, released_by(question))
    and @has_given(old self, result)
  claim @has_resumed_for(old self, id)
  claim @has_taken_on(old self, id, result)
  claim @abandons_nothing(old self)

  outcome = @begin(question) catch e {
    match e {
      NotationError(mistake) => :answered(:refused(:bad_request("{mistake}")))
      Refusal(refusal) => :answered(:refused(refusal))
    }
  }

  match take outcome {
    :answered(answer) => {
      prove @has_responded(old self, id, question, [:answer(id, answer)])
      [:answer(id, answer)]
    }
    :opened(handles, job) => {
      spec pending = @pending_for(question, handles, job, @groups[handles[0]])
      spec begun = self
      replies = @admit(OpenQuestion { id, handles, job, pending: proof_only(pending) })

      // Without this step, the proof takes over a minute.
      proof admitting_responds(old self, begun, self, id, question, pending, replies)
      replies
    }
  }
}

fn Session.admit(edit self, take question: OpenQuestion) -> List<Reply> {
  proved require @can_open(question)
  proved require if question.job is :within(source, _, _) { @held.has(source) }
  claim @has_admitted(old self, (old question).id, (old question).pending, result)
  claim @keeps_others_pending(old self, (old question).id)
  claim @keeps_groups_but_for_pauses(old self, none) and @has_given(old self, result)
  claim @has_resumed_for(old self, (old question).id)
  claim @has_taken_on(old self, (old question).id, result)
  claim @abandons_nothing(old self)

  if @open.size >= @limits.open_questions {
    return [@close(question, :refused(:too_many_questions))]
  }

  if not @has_room_to_open(question) { return [@close(question, :refused(:out_of_memory))] }

  prove every handle in @held {
    question.pending.waits_for(handle) == question.handles.has(handle)
  }

  // With one chain abandoned, the question is about to be refused, and won't wait for the other.
  if @chain_status(question) is not :abandoned {
    @resume_builds(question.handles)
    proof job_survives_pauses(question, old @groups, @groups)
  }

  @give_turn(question, effort: 0)
}

// Answers a question that needs no chain, and works out the job of one that does.
fn Session.begin(edit self, question: Question) -> Outcome {
  claim @abandons_nothing(old self) and @keeps_groups_exactly(old self, released_by(question))
  claim if succeeds and result is :opened(handles, job) {
    pending = @pending_for(question, handles, job, @groups[handles[0]])
    (old self).means(question, pending) and @is_set_for(old self, pending)
  }

  claim if succeeds and result is :answered(answer) { @has_given(old self, [:answer(0, answer)]) }
  claim if fails { identical(self, old self) }
  claim every handle: Handle {
    released_by(question) == handle or @is_paused(handle) == (old self).is_paused(handle)
  }

  match question {
    :group(degree, texts) => {
      @check_room_for_perms(texts, degree)
      group = Group.new(degree, parse_perms(texts, degree))
      :answered(@hand_over(@add_group(group)))
    }
    :release(handle) => {
      if not @held.swap_remove(handle) { fail Refusal.unknown_handle }
      @drop_if_unused(handle)
      :answered(:released)
    }
    :status(handle) => :answered(:status(@group(handle).status()))
    :orbit(handle, point) => {
      group = @group(handle)
      :answered(:orbits([group.orbits.orbit_of(parse_point(point, group.degree))]))
    }
    :orbits(handle) => :answered(:orbits(@group(handle).orbits.all()))
    :generators(handle) => :answered(:generators(@group(handle).generators))
    :size(handle) => {
      _ = @group(handle)
      :opened([handle], :size)
    }
    :contains(handle, perm) => :opened([handle], :contains(parse_perm(perm, @group(handle).degree)))

    // It keeps only the inner group's generators, so releasing that group still stops its build.
    :within(inner, outer) => {
      @check_comparable(inner, outer)
      :opened([outer], :within(inner, @group(inner).generators, 0))
    }
    :normal(inner, outer) => {
      @check_comparable(inner, outer)
      :opened([outer, inner], :normal(NormalityCheck.new()))
    }
    :elements(handle, credit) => {
      _ = @group(handle)
      :opened([handle], :elements(Listing.new(credit)))
    }
    :subgroup(handle, texts) => {
      degree = @group(handle).degree
      @check_room_for_perms(texts, degree)
      :opened([handle], :checking(:subgroup, parse_perms(texts, degree), 0))
    }
    :closure(handle, texts) => {
      degree = @group(handle).degree
      @check_room_for_perms(texts, degree)
      :opened([handle], :checking(:closure, parse_perms(texts, degree), 0))
    }
    :derived(handle) => {
      _ = @group(handle)
      :opened([handle], :derived)
    }

    // The client doesn't hold the new group until it's finished, so a cancel drops only that one.
    :stabilizer(handle, points) => {
      group = @group(handle)
      :opened([@add_group(group.rebased(parse_points(points, group.degree)))], :stabilizer)
    }
  }
}

fn Session.group(self, handle: Str) -> read Group {
  if not @held.has(handle) { fail Refusal.unknown_handle }
  @groups[handle]
}

fn Session.check_comparable(self, inner: Str, outer: Str) {
  if @group(inner).degree != @group(outer).degree { fail Refusal.different_degrees }
}

fn Session.add_group(edit self, take group: Group) -> Handle {
  claim if succeeds { @is_out_of_reach(result) and not (old @groups).has(result) }

  if @groups.size >= @limits.groups { fail Refusal.too_many_groups }
  if not @has_room_for(group.memory.total) { fail Refusal.out_of_memory }
  @groups_made += 1
  handle = "{@handle_prefix}{@groups_made}"
  @groups[handle] = group
  handle
}

fn Session.hand_over(edit self, take handle: Handle) -> Answer {
  proved require @is_out_of_reach(handle)

  @held.add(handle)
  @given = proof_only(@given.with_key(handle))
  :handle(handle)
}

fn Session.drop_if_unused(edit self, handle: Str) {
  if @held.has(handle) or @is_needed(handle) { return }
  @groups.swap_remove(handle)
}

fn Session.is_needed(self, handle: Str) -> Bool { @open.any(question => question.needs(handle)) }

// Like a cancel, credit may cross its listing's last line.
fn Session.grant(edit self, id: Id, credit: Credit) -> List<Reply> {
  claim @has_granted(old self, id, credit, result) and @keeps_others_pending(old self, id)

  edit question = @open.first_where(each => each.id == id) else return []
  if edit question.job is :elements(listing) {
    if listing.grant(credit) {
      question.pending =
        proof_only(Pending { ..question.pending, credit: question.pending.credit + credit })
      return []
    }

    return [:bad_message("listing {id} would have more than {Int.max_value()} credits in all")]
  }

  [:bad_message("question {id} isn't a listing")]
}

// Ends a question that isn't in `open`.
fn Session.close(edit self, question: OpenQuestion, take answer: Answer) -> Reply {
  claim @has_only_dropped(old self)

  for handle in question.handles { @drop_if_unused(handle) }
  :answer(question.id, answer)
}
