// A session's memory policy: what it holds, what it has room for, and what gives way when it holds
// too much.
//
// A refused question can be asked again, but an abandoned chain is lost to every question. So a
// chain is judged only by the client's own groups, and what the questions hold never counts against
// it.
part of session

// --- The margins ---

// A build grows by about a byte for each unit of effort, and so may those on other cores. So one
// slice may spend only this much of the room that's left.
fn slice_growth(room: Int) -> Int { room / 8 }

// How far questions may take a session over its limit. Without this, a chain that will never fit
// would push out every question on its way up.
fn question_overrun(limit: Size) -> Size { limit / 8 }

// How much more one chain of a group may hold than another that starts at other points.
fn base_margin(chain_memory: Int) -> Int { chain_memory / 8 }

// Questions that hold no more than this are too small to be worth refusing.
fn negligible_beside(groups: Size) -> Size { groups / 64 }

// --- What a session holds ---

// Every byte that the session holds is counted here, and just once.
pub fn Session.usage(self) -> Usage {
  var groups = 0, unfinished = 0, questions = 0
  for question in @open { add_memory(edit questions, @job_memory(question)) }
  for _, group in @groups {
    add_memory(edit groups, group.memory.total)
    add_memory(edit unfinished, group.memory.build)
  }

  // This runs for every line, so it looks up just the few that aren't the client's own.
  for handle in @paid_for() {
    memory = @groups[handle].memory
    add_memory(edit questions, memory.total)
    groups = in_range(groups.checked_sub(memory.total))
    unfinished = in_range(unfinished.checked_sub(memory.build))
  }

  Usage {
    groups: in_range(Size.of(groups)),
    unfinished: in_range(Size.of(unfinished)),
    questions: in_range(Size.of(questions)),
  }
}

// The groups that are kept only for jobs that pay for them. The rest are the client's own.
fn Session.paid_for(self) -> Set<Handle> {
  claim every handle in result { @groups.has(handle) and not @held.has(handle) }
  claim every question in @open {
    question.job.pays_for_groups() or not result.has(question.handle())
  }

  var handles = Set<Handle>()
  if @groups.size == @held.size { return handles }
  for question in @open {
    if not question.job.pays_for_groups() { continue }
    for handle in question.handles {
      if not @held.has(handle) { handles.add(handle) }
    }
  }

  for question in @open {
    if not question.job.pays_for_groups() { handles.swap_remove(question.handle()) }
  }

  handles
}

// What a question holds apart from its groups.
fn Session.job_memory(self, question: OpenQuestion) -> Int {
  proved require @groups.has(question.handle())

  // A thousand listings may stay open, and this runs for every line, so don't look up their groups.
  if question.job is :elements(_) { return 0 }

  // These generators are counted with their group, for as long as the client holds that.
  if question.job is :within(source, _, _) and @held.has(source) { return 0 }
  question.job.memory(@groups[question.handle()].degree)
}

// --- What it has room for ---

fn Session.has_room_for(self, bytes: Int) -> Bool {
  @usage().total() + i128(bytes) <= @quota.with_questions()
}

fn Session.has_room_to_open(self, question: OpenQuestion) -> Bool {
  proved require has_groups(question, @groups)

  memory = @job_memory(question)
  ends_at_once = question.job is :contains(_) and @can_proceed(question)
  memory <= 0 or ends_at_once or @has_room_for(memory)
}

// A permutation may take thousands of times the memory of its text, so the quota comes first.
fn Session.check_room_for_perms(self, texts: [Text], degree: Degree) {
  bytes = perms_memory(texts, degree)
  if bytes <= @quota.spare and @has_room_for(bytes) { return }
  check_perms(texts, degree)
  fail Refusal.out_of_memory
}

// What `receive` will take for the request's permutations, if that many bytes are spare.
pub fn Session.memory_for(self, request: Request) -> Size {
  match request {
    :ask(_, :group(degree, texts)) => perms_memory(texts, degree)
    :ask(_, :subgroup(handle, texts) | :closure(handle, texts))
      if @groups.get(handle) is some(group) => perms_memory(texts, group.degree)
    else => 0
  }
}

fn perms_memory(texts: [Text], degree: Degree) -> Size {
  in_range(Size.of(texts.size * perm_memory(degree)))
}

// The room that a finished stabilizer has to leave for the client's unfinished chains, or none if
// there aren't any. Only its parent's growth can be foreseen: `rebased` is another chain of the
// same group, so the parent's will be about as large.
fn Session.growth_to_come(self, rebased: Group) -> Int? {
  paid_for = @paid_for()
  var expected = rebased.memory.total, growth = 0, has_unfinished = false
  add_memory(edit expected, base_margin(rebased.memory.total))
  for handle, group in @groups {
    if not group.is_unfinished() or paid_for.has(handle) { continue }
    has_unfinished = true
    if group.generators == rebased.generators and 0 <= group.memory.total < expected {
      add_memory(edit growth, expected - group.memory.total)
    }
  }

  if has_unfinished { growth } else { none }
}

fn Session.has_room_to_grow(self, growth: Int) -> Bool {
  @usage().groups + i128(growth) <= @quota.memory
}

// The most effort that the builds may spend in one slice, or none if they have to wait.
fn Session.build_limit(self, usage: Usage) -> Size? {
  if @is_waiting_for_room() { return none }
  most = min(slice_growth(@quota.spare), max_memory)

  // Only a slice's last step may go over the quota, or luck would decide which chains fit.
  if usage.groups > @quota.memory { return most }
  min(most, slice_growth(@quota.memory - usage.groups))
}

// True if the server is over its budget, or if the client's groups are over the quota only until
// other connections give up chains.
fn Session.is_waiting_for_room(self) -> Bool {
  @quota.spare < 0
    or (@quota.reprieve > 0 and @quota.memory < @usage().groups <= @quota.with_reprieve())
}

// True if there are builds, and they're waiting for other connections to give up some memory.
pub fn Session.is_held_up(self) -> Bool { @is_waiting_for_room() and @build_count() > 0 }

// --- What gives way ---

// What has to give up its memory before the builds can go on.
type Burden = build(Handle) | question(position: Size)

fn Session.burden(self, usage: Usage) -> Burden? {
  claim match result {
    some(:build(handle)) => @groups.has(handle) and usage.groups > @quota.with_reprieve()
    some(:question(position)) => position < @open.size and may_hold_memory(@open[position], @held)
    none => true
  }

  limit = @quota.with_questions()
  if usage.total() <= limit { return none }
  is_room_wanted =
    @quota.spare < 0 or @build_count() > 0 or @open.any(question => question.job is :closing(_))
  if not is_room_wanted and not @has_paused_build() { return none }
  if @quota.is_outgrown_by(usage) and @chain_to_abandon() is some(handle) { return :build(handle) }
  if not is_room_wanted or usage.total() <= limit + question_overrun(limit) { return none }

  // The limit also dips while another connection gives way, and so little is no help with that.
  if @quota.spare >= 0 and usage.questions <= negligible_beside(usage.groups) { return none }
  :question(try @question_to_refuse())
}

// The largest of the client's unfinished chains. A released group's build goes on only for a
// question, so it never costs the client a held one that fits without it.
fn Session.chain_to_abandon(self) -> Handle? {
  claim if result is some(handle) { @groups.has(handle) }

  paid_for = @paid_for()
  var kept = 0, unfinished = List<Handle>()
  for handle, group in @groups {
    invariant every candidate in unfinished { @groups.has(candidate) }

    if paid_for.has(handle) { continue }
    if @held.has(handle) or group.status() is :ready { add_memory(edit kept, group.memory.total) }
    if group.is_unfinished() { unfinished.push(handle) }
  }

  if kept <= @quota.with_reprieve() { unfinished.retain(handle => not @held.has(handle)) }
  unfinished.max_by(handle => @groups[handle].memory.total)
}

// The position of the open question that holds most, if any holds anything.
fn Session.question_to_refuse(self) -> Size? {
  claim if result is some(position) {
    position < @open.size and may_hold_memory(@open[position], @held)
  }

  paid_for = @paid_for()
  heaviest = try @open.find_max_by(question => @weight(question, paid_for))
  proof only_normal_needs_two(@open[heaviest], @groups)
  if @weight(@open[heaviest], paid_for) > 0 { heaviest } else { none }
}

// A question's part of `usage().questions`. A group that several pay for counts toward each.
fn Session.weight(self, question: OpenQuestion, paid_for: Set<Handle>) -> Int {
  proved require has_groups(question, @groups)
  claim result == @job_memory(question) or any handle in question.handles { paid_for.has(handle) }

  var total = @job_memory(question)
  var handles = question.handles.filter(handle => paid_for.has(handle))
  handles.dedup()  // `normal` may name one group twice.
  for handle in handles { add_memory(edit total, @groups[handle].memory.total) }
  total
}

// True if a question that's a burden will free its memory soon enough without being refused.
fn Session.is_about_to_end(self, question: OpenQuestion) -> Bool {
  proved require has_groups(question, @groups)

  @chain_status(question) is not :building and not question.job.is_lengthy()
}

// Abandons a chain if `work` would, but does nothing else. Returns false if there's none to
// abandon.
pub fn Session.abandon_if_outgrown(edit self) -> Bool {
  claim @has_only_built(old self)
  claim identical(self, old self)
    or (old self).usage().groups > old @quota.memory + old @quota.reprieve

  some(:build(handle)) = @burden(@usage()) else return false
  @abandon_build(handle)
  true
}

fn Session.abandon_build(edit self, handle: Handle) {
  proved require @groups.has(handle)
  claim @has_only_built(old self)

  @groups[handle].abandon_build()
}
