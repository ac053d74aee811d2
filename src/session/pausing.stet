// Canceling a question, which pauses any build that nothing else waits for, until the next
// question that does.
part of session

// The answer may already be on its way, so it's no mistake to cancel a question that isn't open.
fn Session.cancel(edit self, id: Id) -> List<Reply> {
  claim @has_paused_for(old self, id) and @keeps_groups_but_for_pauses(old self, none)
  claim @keeps_others_jobs_and_groups(old self, id) and @keeps_others_pending(old self, id)
  claim @abandons_nothing(old self)

  position = @position_of(id) else return []
  proof needs_what_it_waits_for(self)
  prove identical(@pending(id), some(@open[position].pending))
  question = @open.remove(position)
  @pause_unneeded_builds(question.handles)
  [@close(question, :canceled)]
}

// Pausing a build that another question is waiting for would leave that one with no answer.
fn Session.pause_unneeded_builds(edit self, handles: Handles) {
  proved require every handle in handles { @groups.has(handle) }
  claim @has_only_paused(old self, handles)

  for at, handle in handles {
    invariant @has_only_paused(old self, handles[..at])

    if not @is_needed(handle) { @groups[handle].pause_build() }
  }
}

fn Session.resume_builds(edit self, handles: Handles) {
  proved require every handle in handles { @groups.has(handle) }
  claim @has_only_resumed(old self, handles)

  for at, handle in handles {
    invariant @has_only_resumed(old self, handles[..at])

    @groups[handle].resume_build()
  }
}

pub fn Session.has_paused_build(self) -> Bool {
  @groups.any((_, group) => group.status() is :paused)
}
