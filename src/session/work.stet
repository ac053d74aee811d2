// What a session does between requests: it builds its chains, and gives its open questions turns.
part of session

pub fn Session.has_work(self) -> Bool {
  // A session rests only if all of its open questions are listings that have used their credit.
  claim result or every question in @open {
    question.pending.wanted is :elements and question.pending.sent.size == question.pending.credit
  }

  // A paused build gives a session nothing to do, for as long as its chain fits.
  claim if result and @open.is_empty() {
    (any _, group in @groups { group.status() is :building })
      or @usage().groups > @quota.memory + @quota.reprieve
  }

  if @build_count() > 0 or @has_turn() { return true }
  prove every question in @open { @chain_status(question) is :ready }
  prove every question in @open {
    question.job is :elements(listing) and not listing.has_credit()
  }

  @burden(@usage()) is not none
}

// True if some open question is ready for its turn.
pub fn Session.has_turn(self) -> Bool { @open.any(question => @can_proceed(question)) }

// Gives each running build its share of the slice, and then gives one question a turn. If the
// session has outgrown its quota, it makes room instead.
pub fn Session.work(edit self, slice: TimeSlice) -> List<Reply> {
  // All that's sent is for one open question, and is true of the group that it was asked about.
  claim (result.is_empty() and identical(@open, old @open)) or any question in old @open {
    (old self).pending(question.id) is some(pending)
      and @has_served(old self, question.id, pending, result)
      and @keeps_others_pending(old self, question.id)
  }

  // Each handle goes on naming the same group, and a finished chain stays as it is. So does a
  // paused one, unless it's abandoned, and no other becomes paused.
  claim every handle in old @held {
    @named(handle) is some(group) and group.continues((old @groups)[handle])
  }

  // A chain is given up only if the client's own groups are over the quota, whatever it has asked,
  // and would still be once the chains that go first had gone.
  claim @abandons_nothing(old self)
    or (old self).usage().groups > old @quota.memory + old @quota.reprieve

  claim @has_given(old self, result)

  // No question is answered twice, or dropped without an answer.
  claim every id: Id {
    @open_count(id) + answer_count(result, id) == (old self).open_count(id)
  }

  usage = @usage()
  burden = @burden(usage)
  position = match burden {
    none => {
      @build_chains(slice, usage)
      @open.find_where(question => @can_proceed(question)) else return []
    }
    some(:build(handle)) => {
      @abandon_build(handle)
      return []
    }
    some(:question(heaviest)) => heaviest
  }

  spec next = @open[position]
  prove identical((old self).pending(next.id), some(next.pending))
  @serve_or_refuse(@open.remove(position), burden is not none, slice.effort)
}

// A question that was picked for the memory that it holds is refused, unless it's about to end.
fn Session.serve_or_refuse(
  edit self,
  take question: OpenQuestion,
  is_burden: Bool,
  effort: Size,
) -> List<Reply> {
  proved require @can_open(question)
  proved require has_no_pause(question, @groups)
  proved require not is_burden or may_hold_memory(question, @held)
  claim @has_served(old self, (old question).id, (old question).pending, result)
  claim @keeps_others_pending(old self, (old question).id)
  claim @keeps_groups_exactly(old self, none) and @has_given(old self, result)
  claim @has_taken_on(old self, (old question).id, result)
  claim @abandons_nothing(old self)

  if is_burden and not @is_about_to_end(question) {
    return [@close(question, :refused(:out_of_memory))]
  }

  @give_turn(question, effort)
}

fn Session.build_chains(edit self, slice: TimeSlice, usage: Usage) {
  claim @has_only_built(old self) and @abandons_nothing(old self)

  share = @build_share(slice, usage) else return
  for _, edit group in @groups { group.build(share) }
  proof jobs_survive(@open, old @groups, @groups)
}

// What each running build may spend in this slice, or none if no build can go on.
fn Session.build_share(self, slice: TimeSlice, usage: Usage) -> Size? {
  build_count = @build_count()
  if build_count == 0 { return none }
  most = try @build_limit(usage)
  if @open.first_where(question => @can_proceed(question)) is some(next) {
    return slice.share_beside_turn(next.last_turn, most, build_count)
  }

  least = @groups.filter_map((_, group) => group.overdraft()).min() else 0
  slice.share_alone(least, most, build_count)
}

fn Session.build_count(self) -> Size { @groups.count((_, group) => group.status() is :building) }

// The worse status of the one or two chains that the question needs. This runs for each open
// question after every line, where a call or a loop would slow a line by a tenth or more.
inline fn Session.chain_status(self, question: OpenQuestion) -> Status {
  proved require has_groups(question, @groups)

  status = @groups[question.handle()].status()
  [_, handle] = question.handles else return status
  second = @groups[handle].status()
  if status is :abandoned or second is :ready { status } else { second }
}

inline fn Session.can_proceed(self, question: OpenQuestion) -> Bool {
  proved require has_groups(question, @groups)

  match @chain_status(question) {
    :building | :paused => false
    :ready => if question.job is :elements(listing) { listing.has_credit() } else { true }
    :abandoned => true
  }
}

// Does a slice of the job of a question that isn't in `open`. Unless that answers the question, it
// goes to the back.
fn Session.give_turn(edit self, take question: OpenQuestion, effort: Size) -> List<Reply> {
  proved require @can_open(question)
  proved require has_no_pause(question, @groups) or @chain_status(question) is :abandoned
  claim @has_served(old self, (old question).id, (old question).pending, result)
  claim @keeps_others_pending(old self, (old question).id)
  claim @keeps_groups_exactly(old self, none) and @has_given(old self, result)
  claim @has_taken_on(old self, (old question).id, result)
  claim @abandons_nothing(old self)

  if @chain_status(question) is :abandoned { return [@close(question, :refused(:out_of_memory))] }
  turn = question.take_turn(@groups, effort)
  var replies: List<Reply> = turn.elements.map(perm => :element(question.id, perm))
  prove elements_for(replies, question.id) == turn.elements
  if take turn.ending is some(ending) {
    replies.push(@finish(question, ending))
  } else {
    @open.push(question)
  }

  replies
}

// Does a slice of the job, unless one of its chains isn't finished.
fn OpenQuestion.take_turn(edit self, groups: Map<Handle, Group>, effort: Size) -> Turn {
  proved require is_served(self, groups)
  spec group = groups[(old self).handle()]
  claim @id == old @id and @handles == old @handles
  claim identical(@pending, (old @pending).after_sending(result.elements))
  claim (@job is :stabilizer) == (old @job is :stabilizer)
  claim (result.ending is some(:make_stabilizer))
    == (@job is :stabilizer and group.status() is :ready)
  claim @pending.has_sent_rightly()
  claim if result.ending is some(ending) {
    ending.suits(@pending, group)
  } else {
    is_served(self, groups)
      and not (group.status() is :ready and is_kept_waiting(@pending, result.elements))
  }

  chain = groups[@handle()].chain() else return Turn {}
  var second: read Chain? = none, allowed = Effort.new(effort)
  if @handles is [_, handle] { second = groups[handle].chain() else return Turn {} }
  spec inner = second_group(@handles, groups)
  prove @job.serves(@pending, group, inner)
  prove if inner is some(g) {
    second is some(c) and g.chain() is some(d) and identical(c, d)
  }

  turn = @job.take_turn(chain, second, edit allowed)
  @last_turn = Size.of(effort - i128(allowed.left)) else panic("no turn takes 2^56 units")
  @pending = proof_only(@pending.after_sending(turn.elements))
  proof lists_members(chain, @pending.sent)
  prove if turn.ending is some(ending) { ending.suits(@pending, group) }
  turn
}

// Ends a question that isn't in `open`, as its job has decided.
fn Session.finish(edit self, question: OpenQuestion, take ending: Ending) -> Reply {
  proved require @groups.has(question.handle())
    and ending.suits(question.pending, @groups[question.handle()])
  proved require @can_conclude(question.handle(), ending)
  claim result is :answer(id, answer)
    and id == question.id
    and @has_ended(old self, question.pending, answer)
  claim identical(@open, old @open)
  claim @keeps_groups_exactly(old self, none) and @has_given(old self, [result])
  claim @abandons_nothing(old self)

  answer = @conclude(question.handle(), ending) catch refusal { :refused(refusal) }
  @close(question, answer)
}

fn Session.conclude(edit self, handle: Handle, take ending: Ending) -> Answer {
  proved require @can_conclude(handle, ending)
  claim @abandons_nothing(old self)
  claim if succeeds {
    @has_given(old self, [:answer(0, result)])
  } else {
    identical(self, old self)
  }

  match take ending {
    :answer(answer) => answer
    :make_subgroup(generators) =>
      @hand_over(@add_group(Group.new(@groups[handle].degree, generators)))
    :make_closure(chain) => @hand_over(@add_group(Group.from_chain(chain)))
    :make_stabilizer => {
      growth = @growth_to_come(@groups[handle])
      prove every other in @open { not other.handles.has(handle) }
      @groups[handle].narrow_to_stabilizer()
      prove every other in @open {
        identical(second_group(other.handles, @groups), second_group(other.handles, old @groups))
      }

      prove every other in @open { is_served(other, @groups) }
      if growth is some(bytes) and not @has_room_to_grow(bytes) { return :refused(:out_of_memory) }

      @hand_over(handle)
    }
  }
}
