// What a session promises its client, in the terms that its claims use. This is all proof code.
part of session

pub spec fn Session.open_count(self, id: Id) -> Int { @open.count(question => question.id == id) }

// True if the request is a question with this number, and the number is free.
pub spec fn Session.accepts(self, request: Request, id: Id) -> Bool {
  request is :ask(asked, _) | :malformed_question(asked, _) and asked == id and @open_count(id) == 0
}

pub spec fn answer_count(replies: [Reply], id: Id) -> Int {
  replies.count(reply => reply is :answer(answered, _) and answered == id)
}

// The group that the client means by a handle, if it holds that handle.
pub spec fn Session.named(self, handle: Handle) -> Group? {
  if @held.has(handle) { @groups.get(handle) } else { none }
}

// True if the client has gained just the handles that `replies` give it, and never had them before.
pub spec fn Session.has_given(self, before: Session, replies: [Reply]) -> Bool {
  every handle: Handle {
    if replies.last() is some(:answer(_, :handle(new))) and new == handle {
      @held.has(handle) and not before.given.has(handle)
    } else {
      (before.held.has(handle) or not @held.has(handle))
        and @given.has(handle) == before.given.has(handle)
    }
  }
}

// What a well-formed question asks, at the moment that it arrives.
pub spec type Meaning =
  | new_group(Degree, List<Perm>)
  | release
  | status(Status)
  | orbit(Members, Point)
  | orbits(Members)
  | needs_chain

pub spec fn Session.subject(self, handle: Handle) -> Group fails Refusal {
  @named(handle) else fail Refusal.unknown_handle
}

pub spec fn Session.meaning(self, question: Question) -> Meaning fails NotationError | Refusal {
  match question {
    :group(degree, texts) => :new_group(degree, parse_perms(texts, degree))
    :release(handle) => {
      _ = @subject(handle)
      :release
    }
    :status(handle) => :status(@subject(handle).status())
    :orbit(handle, text) =>
      :orbit(@subject(handle).members(), parse_point(text, @subject(handle).degree))
    :orbits(handle) => :orbits(@subject(handle).members())
    else => :needs_chain
  }
}

// The answer, if `replies` are just one answer to this question.
pub spec fn only_answer(replies: [Reply], id: Id) -> Answer? {
  if replies is [:answer(answered, answer)] and answered == id { answer } else { none }
}

// True if `replies` are the right ones for a question that has just arrived at `before`.
pub spec fn Session.has_responded(
  self,
  before: Session,
  id: Id,
  question: Question,
  replies: [Reply],
) -> Bool {
  answer = only_answer(replies, id)
  meaning = before.meaning(question) catch e {
    return match e {
      NotationError(_) => answer is some(:refused(:bad_request(_)))
      Refusal(_) => answer is some(:refused(:unknown_handle))
    }
  }

  match meaning {
    :new_group(degree, perms) => answer is some(given)
      and (before.has_no_room(given)
        or (@members_given(given) is some(members) and members.are_generated_by(degree, perms)))
    :release => answer is some(:released)
    :status(status) => answer is some(:status(said)) and said == status
    :orbit(members, point) => answer is some(:orbits([points])) and members.has_orbit(point, points)
    :orbits(members) => answer is some(:orbits(orbits)) and members.has_orbits(orbits)
    :needs_chain => true
  }
}

// If the answer is a handle, this is the group that it names.
pub spec fn Session.members_given(self, answer: Answer) -> Members? {
  if answer is :handle(handle) and @named(handle) is some(group) { group.members() } else { none }
}

// True if `answer` refuses to make a group because of a quota. When memory runs out is only tested.
pub spec fn Session.has_no_room(self, answer: Answer) -> Bool {
  answer is :refused(:out_of_memory)
    or (answer is :refused(:too_many_groups) and @groups.size >= @quota.groups)
}
