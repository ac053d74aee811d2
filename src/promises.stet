// What a session promises its client, in the terms that its claims use. This is all proof code.
part of session

pub spec fn Session.open_count(self, id: Id) -> Int { @open.count(question => question.id == id) }

// True if the request is a question with this number, and the number is free.
pub spec fn Session.accepts(self, request: Request, id: Id) -> Bool {
  request is :ask(asked, _) | :malformed_question(asked, _) | :unread_question(asked)
    and asked == id
    and @open_count(id) == 0
}

pub spec fn answer_count(replies: [Reply], id: Id) -> Int {
  replies.count(reply => reply is :answer(answered, _) and answered == id)
}

// The group that the client means by a handle, if it holds that handle.
pub spec fn Session.named(self, handle: Handle) -> Group? {
  if @held.has(handle) { @groups.get(handle) } else { none }
}

pub spec fn released_by(question: Question) -> Handle? {
  if question is :release(handle) { handle } else { none }
}

// True if each handle that the client held names just what it did, apart from one that it released.
pub spec fn Session.keeps_groups_exactly(self, before: Session, released: Handle?) -> Bool {
  every handle in before.held {
    if released == handle {
      not @held.has(handle)
    } else {
      identical(@named(handle), before.named(handle))
    }
  }
}

// True if each handle that the client held names just what it did, apart from one that it released,
// and apart from whether its build is paused.
pub spec fn Session.keeps_groups_but_for_pauses(self, before: Session, released: Handle?) -> Bool {
  every handle in before.held {
    if released == handle {
      not @held.has(handle)
    } else {
      @named(handle) is some(group) and group.has_same_work(before.groups[handle])
    }
  }
}

// True if question `id` is open, and needs this group's chain.
pub spec fn Session.waits_for(self, id: Id, handle: Handle) -> Bool {
  @pending(id) is some(pending) and pending.waits_for(handle)
}

// True if no build has been paused, and just those that question `id` waits for have been resumed.
pub spec fn Session.has_resumed_for(self, before: Session, id: Id) -> Bool {
  every handle in @held {
    @is_paused(handle) == (before.is_paused(handle) and not @waits_for(id, handle))
  }
}

// True if no build has been resumed, and just those that question `id` alone was waiting for have
// been paused. Every other group that the client holds is exactly as it was.
pub spec fn Session.has_paused_for(self, before: Session, id: Id) -> Bool {
  every handle in @held {
    if before.is_building(handle)
        and before.waits_for(id, handle)
        and every other in @open { not other.pending.waits_for(handle) } {
      @is_paused(handle)
    } else {
      identical(@groups.get(handle), before.groups.get(handle))
    }
  }
}

// True if every question but `id` is waiting for just what it was, and has been sent nothing more.
pub spec fn Session.keeps_others_pending(self, before: Session, id: Id) -> Bool {
  every other: Id {
    other == id or identical(@pending(other), before.pending(other))
  }
}

// True if every question but `id` is still open and just as it was, and so are its groups.
pub spec fn Session.keeps_others_jobs_and_groups(self, before: Session, id: Id) -> Bool {
  (every question in before.open {
    question.id == id or @open.any(other => identical(other, question))
  })
    and every question in @open {
      every handle in question.handles { identical(@groups.get(handle), before.groups.get(handle)) }
    }
}

// True if the client has gained just the handles that `replies` give it, and never had them before.
pub spec fn Session.has_given(self, before: Session, replies: [Reply]) -> Bool {
  every handle: Handle {
    if replies.last() is some(:answer(_, :handle(new))) and new == handle {
      @held.has(handle) and not before.given.has(handle)
    } else {
      (before.held.has(handle) or not @held.has(handle))
        and @given.has(handle) == before.given.has(handle)
    }
  }
}

// What a well-formed question asks, at the moment that it arrives.
pub spec type Meaning =
  | new_group(Degree, List<Perm>)
  | release
  | status(Status)
  | orbit(Members, Point)
  | orbits(Members)
  | generators(Members)
  | pending(Pending)

pub spec fn Session.subject(self, handle: Handle) -> Group fails Refusal {
  @named(handle) else fail Refusal.unknown_handle
}

// The first of two groups that a question compares.
pub spec fn Session.compared(self, inner: Handle, outer: Handle) -> Members fails Refusal {
  if @subject(inner).degree != @subject(outer).degree { fail Refusal.different_degrees }
  @subject(inner).members()
}

pub spec fn Session.meaning(self, question: Question) -> Meaning fails NotationError | Refusal {
  match question {
    :group(degree, texts) => :new_group(degree, parse_perms(texts, degree))
    :release(handle) => {
      _ = @subject(handle)
      :release
    }
    :status(handle) => :status(@subject(handle).status())
    :orbit(handle, text) =>
      :orbit(@subject(handle).members(), parse_point(text, @subject(handle).degree))
    :orbits(handle) => :orbits(@subject(handle).members())
    :generators(handle) => :generators(@subject(handle).members())
    :size(handle) => :pending(@wanting(handle, :size))
    :contains(handle, text) =>
      :pending(@wanting(handle, :contains(parse_perm(text, @subject(handle).degree))))
    :within(inner, outer) => :pending(@wanting(outer, :within(@compared(inner, outer))))
    :normal(inner, outer) => :pending(@wanting(outer, :normal(inner, @compared(inner, outer))))
    :elements(handle, credit) => :pending(Pending { ..@wanting(handle, :elements), credit })
    :subgroup(handle, texts) =>
      :pending(@wanting(handle, :subgroup(parse_perms(texts, @subject(handle).degree))))
    :closure(handle, texts) =>
      :pending(@wanting(handle, :closure(parse_perms(texts, @subject(handle).degree))))
    :derived(handle) => :pending(@wanting(handle, :derived))
    :stabilizer(handle, text) =>
      :pending(@wanting(handle, :stabilizer(parse_points(text, @subject(handle).degree))))
  }
}

pub spec fn Session.wanting(self, handle: Handle, wanted: Wanted) -> Pending fails Refusal {
  Pending { handle, members: @subject(handle).members(), wanted }
}

// Returns none unless the question has a list of permutations, and their degree is known.
pub spec fn Session.has_valid_perms(self, question: Question) -> Bool? {
  match question {
    :group(degree, texts) => are_perms(texts, degree)
    :subgroup(handle, texts) | :closure(handle, texts) =>
      are_perms(texts, (try @named(handle)).degree)
    else => none
  }
}

// The answer, if `replies` are just one answer to this question.
pub spec fn only_answer(replies: [Reply], id: Id) -> Answer? {
  if replies is [:answer(answered, answer)] and answered == id { answer } else { none }
}

// True if `replies` are the right ones for a question that has just arrived at `before`.
pub spec fn Session.has_responded(
  self,
  before: Session,
  id: Id,
  question: Question,
  replies: [Reply],
) -> Bool {
  answer = only_answer(replies, id)

  // These two refusals come before the list of permutations is made, since it may not fit.
  if before.has_valid_perms(question) is some(is_valid) {
    if not is_valid { return answer is some(:refused(:bad_request(_))) }
    if answer is some(:refused(:out_of_memory)) { return true }
  }

  meaning = before.meaning(question) catch e {
    return match e {
      NotationError(_) => answer is some(:refused(:bad_request(_)))
      Refusal(refusal) => answer is some(:refused(said)) and said == refusal
    }
  }

  match meaning {
    :new_group(degree, perms) => answer is some(given)
      and (before.has_no_room(given)
        or (@members_given(given) is some(members) and members.are_generated_by(degree, perms)))
    :release => answer is some(:released)
    :status(status) => answer is some(:status(said)) and said == status
    :orbit(members, point) => answer is some(:orbits([points])) and members.has_orbit(point, points)
    :orbits(members) => answer is some(:orbits(orbits)) and members.has_orbits(orbits)
    :generators(members) => answer is some(:generators(given)) and given == members.generators
    :pending(pending) => @has_admitted(before, id, pending, replies)
      or (pending.wanted is :stabilizer(_) and answer is some(given) and before.has_no_room(given))
  }
}

// If the answer is a handle, this is the group that it names.
pub spec fn Session.members_given(self, answer: Answer) -> Members? {
  if answer is :handle(handle) and @named(handle) is some(group) { group.members() } else { none }
}

// True if `answer` refuses to make a group because of a limit. When memory runs out is only tested.
pub spec fn Session.has_no_room(self, answer: Answer) -> Bool {
  answer is :refused(:out_of_memory)
    or (answer is :refused(:too_many_groups) and @groups.size >= @limits.groups)
}

// What the open question with this number is waiting for.
pub spec fn Session.pending(self, id: Id) -> Pending? {
  if @open.first_where(question => question.id == id) is some(question) {
    question.pending
  } else {
    none
  }
}

pub spec fn is_about(request: Request, id: Id) -> Bool {
  request is :cancel(about) | :credit(about, _) and about == id
}

// True if a new question has had its first turn, or else there was no room for it.
pub spec fn Session.has_admitted(
  self,
  before: Session,
  id: Id,
  pending: Pending,
  replies: [Reply],
) -> Bool {
  @has_served(before, id, pending, replies) or match only_answer(replies, id) {
    some(:refused(:too_many_questions)) => before.open.size >= before.limits.open_questions
    some(:refused(:out_of_memory)) => pending.wanted is :subgroup(_) | :closure(_)
    else => false
  }
}

pub spec fn Session.is_ready(self, handle: Handle) -> Bool {
  @groups.get(handle) is some(group) and group.status() is :ready
}

pub spec fn Session.is_building(self, handle: Handle) -> Bool {
  @groups.get(handle) is some(group) and group.status() is :building
}

pub spec fn Session.is_paused(self, handle: Handle) -> Bool {
  @groups.get(handle) is some(group) and group.status() is :paused
}

pub spec fn Session.is_abandoned(self, handle: Handle) -> Bool {
  @groups.get(handle) is some(group) and group.status() is :abandoned
}

pub spec fn Session.abandons_nothing(self, before: Session) -> Bool {
  every handle: Handle {
    if @is_abandoned(handle) { before.is_abandoned(handle) }
  }
}

pub spec fn elements_for(replies: [Reply], id: Id) -> [Perm] {
  replies.filter_map(reply => if reply is :element(listing, perm) and listing == id {
    perm
  } else {
    none
  })
}

// True if `replies` are a turn of question `id`, which was waiting for `earlier`. A turn sends any
// elements that are due, and then either ends the question or leaves it waiting.
pub spec fn Session.has_served(
  self,
  before: Session,
  id: Id,
  earlier: Pending,
  replies: [Reply],
) -> Bool {
  elements = elements_for(replies, id)
  pending = earlier.after_sending(elements)
  pending.has_sent_rightly() and match replies.last() {
    some(:answer(answered, answer)) => answered == id
      and replies.size == elements.size + 1
      and @pending(id) is none
      and @has_ended(before, pending, answer)
    else => replies.size == elements.size
      and identical(@pending(id), some(pending))
      and not (before.is_ready(pending.handle) and is_kept_waiting(pending, elements))
  }
}

// True if the answer is a true one, or else refuses the question for want of room.
pub spec fn Session.has_ended(self, before: Session, pending: Pending, answer: Answer) -> Bool {
  // A stabilizer has counted as a group since it was asked for.
  if pending.wanted is :stabilizer(_) and answer is :refused(:too_many_groups) { return false }

  pending.is_answered_by(answer, @members_given(answer))
    or (answer is :refused(:out_of_memory) and before.may_lack_memory_for(pending))
    or (pending.makes_group() and before.has_no_room(answer))
}

// A size or a listing holds no memory of its own, so it waits for as long as its chain is kept.
pub spec fn Session.may_lack_memory_for(self, pending: Pending) -> Bool {
  match pending.wanted {
    :size | :elements => @is_abandoned(pending.handle)
    :normal(inner, _) => not (@holds_ready(inner) and @holds_ready(pending.handle))
    :contains(_) | :within(_) | :subgroup(_) | :stabilizer(_) => not @is_ready(pending.handle)
    :closure(_) | :derived => true
  }
}

pub spec fn Session.holds_ready(self, handle: Handle) -> Bool {
  @held.has(handle) and @is_ready(handle)
}

// True if a turn that sent `elements`, and no answer, has done less than a finished chain allows.
pub spec fn is_kept_waiting(pending: Pending, elements: [Perm]) -> Bool {
  pending.wanted is :size | :contains(_)
    or (elements.is_empty() and pending.sent.size < pending.credit)
}

// True if the credit has been added to listing `id`, or else refused or ignored with no effect.
pub spec fn Session.has_granted(
  self,
  before: Session,
  id: Id,
  credit: Credit,
  replies: [Reply],
) -> Bool {
  pending = before.pending(id) else return replies.is_empty() and @pending(id) is none
  if pending.wanted is :elements and pending.credit + credit <= Int.max_value() {
    replies.is_empty()
      and identical(@pending(id), some(Pending { ..pending, credit: pending.credit + credit }))
  } else {
    replies is [:bad_message(_)] and identical(@pending(id), some(pending))
  }
}
