// A session's memory policy: what it holds, what it has room for, and what gives way when it holds
// too much.
part of session

// What has to give up its memory before the builds can go on.
type Burden = build(Handle) | question(position: Size)

pub fn Session.usage(self) -> Usage {
  groups = in_range(Size.of(@client_memory()))
  questions = in_range(Size.of(i128(@memory()) - groups))
  unfinished = in_range(Size.of(@unfinished_memory()))
  Usage { groups, unfinished, questions }
}

fn Session.unfinished_memory(self) -> Int {
  paid_for = @paid_for()
  var total = 0
  for handle, group in @groups {
    if group.is_unfinished() and not paid_for.has(handle) {
      add_memory(edit total, group.build_memory())
    }
  }

  total
}

fn Session.memory(self) -> Int {
  var total = 0
  for question in @open { add_memory(edit total, @job_memory(question)) }
  for _, group in @groups { add_memory(edit total, group.memory) }
  total
}

fn Session.job_memory(self, question: OpenQuestion) -> Int {
  proved require @groups.has(question.handle)

  // A thousand listings may stay open, and this runs for every line, so don't look up their groups.
  if question.job is :elements(_) { return 0 }

  // These generators are counted with their group, for as long as the client holds that.
  if question.job is :within(inner, _, _) and @held.has(inner) { return 0 }
  question.job.memory(@groups[question.handle].degree)
}

// The memory that this question holds, apart from the client's own groups.
fn Session.question_memory(self, question: OpenQuestion, paid_for: Set<Handle>) -> Int {
  proved require has_groups(question, @groups)

  var total = @job_memory(question)
  outer = question.handle
  inner = question.inner_handle()
  if paid_for.has(outer) { add_memory(edit total, @groups[outer].memory) }
  if inner != outer and paid_for.has(inner) { add_memory(edit total, @groups[inner].memory) }
  total
}

// The groups that are kept only for jobs that pay for them. The rest are the client's own.
fn Session.paid_for(self) -> Set<Handle> {
  claim every handle in result { @groups.has(handle) and not @held.has(handle) }
  claim every question in @open {
    question.job.pays_for_groups() or not result.has(question.handle)
  }

  var handles = Set<Handle>()
  if @groups.size == @held.size { return handles }
  for question in @open {
    if not question.job.pays_for_groups() { continue }
    if not @held.has(question.handle) { handles.add(question.handle) }
    if not @held.has(question.inner_handle()) { handles.add(question.inner_handle()) }
  }

  for question in @open {
    if not question.job.pays_for_groups() { handles.swap_remove(question.handle) }
  }

  handles
}

fn Session.client_memory(self) -> Int {
  paid_for = @paid_for()
  var total = 0
  for handle, group in @groups {
    if paid_for.is_empty() or not paid_for.has(handle) { add_memory(edit total, group.memory) }
  }

  total
}

fn Session.has_room_for(self, bytes: Int) -> Bool {
  var total = @memory()
  add_memory(edit total, bytes)
  total <= @quota.with_questions()
}

// A permutation may take thousands of times the memory of its text, so the quota comes first.
fn Session.check_room_for_perms(self, texts: [Text], degree: Degree) {
  bytes = perms_memory(texts, degree)
  if bytes <= @quota.spare and @has_room_for(bytes) { return }
  check_perms(texts, degree)
  fail Refusal.out_of_memory
}

// What `receive` will take for the request's permutations, if that many bytes are spare.
pub fn Session.memory_for(self, request: Request) -> Size {
  match request {
    :ask(_, :group(degree, texts)) => perms_memory(texts, degree)
    :ask(_, :subgroup(handle, texts) | :closure(handle, texts))
      if @groups.get(handle) is some(group) => perms_memory(texts, group.degree)
    else => 0
  }
}

fn perms_memory(texts: [Text], degree: Degree) -> Size {
  in_range(Size.of(texts.size * perm_memory(degree)))
}

// The room that a finished stabilizer has to leave for the client's unfinished chains, or none if
// there aren't any. Only its parent's growth can be foreseen: `rebased` is another chain of the
// same group, so the parent's will be about as large.
fn Session.growth_to_come(self, rebased: Group) -> Int? {
  paid_for = @paid_for()
  var expected = rebased.memory, growth = 0, has_unfinished = false
  add_memory(edit expected, rebased.memory / 8)
  for handle, group in @groups {
    if not group.is_unfinished() or paid_for.has(handle) { continue }
    has_unfinished = true
    if group.generators == rebased.generators and 0 <= group.memory < expected {
      add_memory(edit growth, expected - group.memory)
    }
  }

  if has_unfinished { growth } else { none }
}

// True if the builds are waiting for other connections to give up some memory.
pub fn Session.is_held_up(self) -> Bool {
  (@quota.spare < 0 or @is_reprieved()) and @build_count() > 0
}

// True if the client's groups are over the quota only until other connections give up chains.
fn Session.is_reprieved(self) -> Bool {
  @quota.reprieve > 0 and @quota.memory < @client_memory() <= @quota.with_reprieve()
}

// A refused question can be asked again, but an abandoned chain is lost to every question. So what
// the questions hold never counts against a chain.
fn Session.burden(self) -> Burden? {
  claim match result {
    some(:build(handle)) => @groups.has(handle) and @client_memory() > @quota.with_reprieve()
    some(:question(position)) => position < @open.size and may_hold_memory(@open[position], @held)
    none => true
  }

  memory = @memory()
  limit = @quota.with_questions()
  if memory <= limit { return none }
  is_room_wanted =
    @quota.spare < 0 or @build_count() > 0 or @open.any(question => question.job is :closing(_))
  if not is_room_wanted and not @has_paused_build() { return none }
  if @client_memory() > @quota.with_reprieve() and @chain_to_abandon() is some(handle) {
    return :build(handle)
  }

  // Without this margin, a chain that will never fit would push out every question on its way up.
  if not is_room_wanted or memory <= limit + limit / 8 { return none }

  // The limit also dips while another connection gives way, and so little is no help with that.
  own = @client_memory()
  if @quota.spare >= 0 and i128(memory) - own <= own / 64 { return none }
  paid_for = @paid_for()
  heaviest = try @open.find_max_by(question => @question_memory(question, paid_for))
  if @question_memory(@open[heaviest], paid_for) > 0 { :question(heaviest) } else { none }
}

// The largest of the client's unfinished chains. A released group's build goes on only for a
// question, so it never costs the client a held one that fits without it.
fn Session.chain_to_abandon(self) -> Handle? {
  claim if result is some(handle) { @groups.has(handle) }

  paid_for = @paid_for()
  var kept = 0, unfinished = List<Handle>()
  for handle, group in @groups {
    if paid_for.has(handle) { continue }
    if @held.has(handle) or group.status() is :ready { add_memory(edit kept, group.memory) }
    if group.is_unfinished() { unfinished.push(handle) }
  }

  if kept <= @quota.with_reprieve() { unfinished.retain(handle => not @held.has(handle)) }
  unfinished.max_by(handle => @groups[handle].memory)
}

// Abandons a chain if `work` would, but does nothing else. Returns false if there's none to
// abandon.
pub fn Session.abandon_if_outgrown(edit self) -> Bool {
  claim @has_only_built(old self)
  claim identical(self, old self)
    or (old self).client_memory() > old @quota.memory + old @quota.reprieve

  some(:build(handle)) = @burden() else return false
  @abandon_build(handle)
  true
}

fn Session.abandon_build(edit self, handle: Handle) {
  proved require @groups.has(handle)
  claim @has_only_built(old self)

  @groups[handle].abandon_build()
}
