// What a session keeps true of its handles and its open questions.
part of session

spec fn is_unknown(handle: Str, groups: Map<Handle, Group>, given: SpecSet<Handle>) -> Bool {
  not groups.has(handle) and not given.has(handle)
}

// True of a group that neither the client nor any open question can reach.
spec fn Session.is_out_of_reach(self, handle: Handle) -> Bool {
  @groups.has(handle)
    and not @given.has(handle)
    and every other in @open { other.handle() != handle }
}

spec fn has_groups(question: OpenQuestion, groups: Map<Handle, Group>) -> Bool {
  every handle in question.handles { groups.has(handle) }
}

spec fn second_group(handles: Handles, groups: Map<Handle, Group>) -> Group? {
  if handles is [_, handle] { groups.get(handle) } else { none }
}

spec fn is_served(question: OpenQuestion, groups: Map<Handle, Group>) -> Bool {
  has_groups(question, groups)
    and if question.pending.wanted is :normal(inner, _) {
      question.handles is [_, second] and second == inner
    } else {
      question.handles is [_]
    }
    and question.job.serves(
      question.pending,
      groups[question.handle()],
      second_group(question.handles, groups),
    )
}

proof fn only_normal_needs_two(question: OpenQuestion, groups: Map<Handle, Group>) {
  require is_served(question, groups)
  claim question.job is :normal(_) or question.handles is [_]
}

// A stabilizer's group isn't the client's yet, and any other question's is or was.
spec fn has_its_group(
  question: OpenQuestion,
  groups: Map<Handle, Group>,
  given: SpecSet<Handle>,
) -> Bool {
  is_served(question, groups)
    and (question.job is :stabilizer or question.pending.handle == question.handle())
    and every handle in question.handles { given.has(handle) == (question.job is not :stabilizer) }
}

spec fn has_no_pause(question: OpenQuestion, groups: Map<Handle, Group>) -> Bool {
  has_groups(question, groups)
    and every handle in question.handles { groups[handle].status() is not :paused }
}

// The groups that a question's job needs are those that its client would say it's waiting for.
proof fn needs_what_it_waits_for(session: Session) {
  claim every question in session.open {
    every handle in session.held { question.pending.waits_for(handle) == question.needs(handle) }
  }
}

// Two questions never share a number, or a group that one of them is going to change.
spec fn are_apart(a: OpenQuestion, b: OpenQuestion) -> Bool {
  a.id != b.id and (a.job is not :stabilizer or a.handle() != b.handle())
}

spec fn Session.can_open(self, question: OpenQuestion) -> Bool {
  has_its_group(question, @groups, @given) and every other in @open { are_apart(other, question) }
}

// What a question that has just been given this job and these groups is waiting for.
spec fn Session.pending_for(
  self,
  question: Question,
  handles: Handles,
  job: Job,
  group: Group,
) -> Pending {
  wanted: Wanted = match job {
    :size => :size
    :contains(perm) => :contains(perm)
    :within(_, generators, _) =>
      :within(Members { degree: group.degree, generators: generators.value })
    :normal(_) =>
      :normal(handles[handles.size - 1], (second_group(handles, @groups) else group).members())
    :elements(_) => :elements
    :checking(:subgroup, generators, _) => :subgroup(generators)
    :checking(:closure, perms, _) => :closure(perms)
    :derived | :closing(_) => :derived  // No question starts as `closing`.
    :stabilizer => :stabilizer(group.leading_points())
  }

  named = if question is :stabilizer(parent, _) { parent } else { handles[0] }
  credit = if job is :elements(listing) { listing.granted } else { 0 }
  Pending { handle: named, members: group.members(), wanted, credit }
}

spec fn Session.means(self, question: Question, pending: Pending) -> Bool {
  meaning = @meaning(question) catch _ { return false }
  meaning is :pending(meant) and identical(meant, pending) and @has_valid_perms(question) != false
}

// True if nothing that the answer depends on has changed, though a stabilizer has gained its group.
spec fn Session.is_set_for(self, before: Session, pending: Pending) -> Bool {
  identical(self, Session { ..before, groups: @groups, groups_made: @groups_made })
    and if pending.wanted is :stabilizer(_) {
      @is_ready(pending.handle) == before.is_ready(pending.handle)
    } else {
      identical(self, before)
    }
}

proof fn admitting_responds(
  before: Session,
  begun: Session,
  after: Session,
  id: Id,
  question: Question,
  pending: Pending,
  replies: [Reply],
) {
  require before.means(question, pending), begun.is_set_for(before, pending)
  require after.has_admitted(begun, id, pending, replies)
  claim after.has_responded(before, id, question, replies)

  prove after.has_admitted(before, id, pending, replies)  // This keeps the proof quick.
}

// True if question `asked` has been either opened or answered, and no other has been either.
spec fn Session.has_taken_on(self, before: Session, asked: Id, replies: [Reply]) -> Bool {
  every id: Id {
    @open_count(id) + answer_count(replies, id)
      == before.open_count(id) + if id == asked { 1 } else { 0 }
  }
}

spec fn all_continue(groups: Map<Handle, Group>, later: Map<Handle, Group>) -> Bool {
  later.size == groups.size
    and every handle, group in groups { later.get(handle) is some(now) and now.continues(group) }
}

// True if nothing has changed but unfinished builds.
spec fn Session.has_only_built(self, before: Session) -> Bool {
  identical(self, Session { ..before, groups: @groups }) and all_continue(before.groups, @groups)
}

// True if nothing has changed, except that some groups may be gone.
spec fn Session.has_only_dropped(self, before: Session) -> Bool {
  identical(self, Session { ..before, groups: @groups }) and every handle: Handle {
    if @groups.has(handle) { identical(@groups.get(handle), before.groups.get(handle)) }
  }
}

// True if nothing has changed, except that these groups' builds have been paused where no open
// question needs them.
spec fn Session.has_only_paused(self, before: Session, handles: [Handle]) -> Bool {
  @has_only_paused_or_resumed(before) and every handle: Handle {
    if handles.has(handle) and every question in before.open { not question.handles.has(handle) } {
      if before.is_building(handle) {
        @is_paused(handle)
      } else {
        identical(@groups.get(handle), before.groups.get(handle))
      }
    } else {
      identical(@groups.get(handle), before.groups.get(handle))
    }
  }
}

// True if nothing has changed, except that these groups' builds have been resumed.
spec fn Session.has_only_resumed(self, before: Session, handles: [Handle]) -> Bool {
  @has_only_paused_or_resumed(before) and every handle: Handle {
    @is_paused(handle) == (before.is_paused(handle) and not handles.has(handle))
  }
}

spec fn Session.has_only_paused_or_resumed(self, before: Session) -> Bool {
  identical(self, Session { ..before, groups: @groups })
    and all_have_same_work(before.groups, @groups)
}

spec fn all_have_same_work(groups: Map<Handle, Group>, later: Map<Handle, Group>) -> Bool {
  later.size == groups.size and every handle: Handle {
    if groups.get(handle) is some(group) {
      later.get(handle) is some(now) and now.has_same_work(group)
    } else {
      not later.has(handle)
    }
  }
}

// Work on the chains doesn't disturb the jobs that are waiting for them.
proof fn jobs_survive(open: [OpenQuestion], groups: Map<Handle, Group>, later: Map<Handle, Group>) {
  require all_continue(groups, later)
  require every question in open { is_served(question, groups) }

  claim every question in open { is_served(question, later) }
}

// Nor does pausing or resuming a build.
proof fn job_survives_pauses(
  question: OpenQuestion,
  groups: Map<Handle, Group>,
  later: Map<Handle, Group>,
) {
  require all_have_same_work(groups, later), is_served(question, groups)
  claim is_served(question, later)
}

spec fn Session.can_conclude(self, handle: Handle, ending: Ending) -> Bool {
  @groups.get(handle) is some(group) and match ending {
    :answer(answer) => answer is not :handle(_)
    :make_closure(_) => true
    :make_subgroup(generators) => every perm in generators { perm.images.size == group.degree }
    :make_stabilizer => @is_out_of_reach(handle) and group.status() is :ready
  }
}

spec fn may_hold_memory(question: OpenQuestion, held: Set<Handle>) -> Bool {
  match question.job {
    :size | :elements(_) => false
    :normal(_) => any handle in question.handles { not held.has(handle) }
    else => true
  }
}
