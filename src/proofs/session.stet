// What a session keeps true of its handles and its open questions.
part of session

spec fn is_unknown(handle: Str, groups: Map<Handle, Group>, given: SpecSet<Handle>) -> Bool {
  not groups.has(handle) and not given.has(handle)
}

// True of a group that neither the client nor any open question can reach.
spec fn Session.is_spare(self, handle: Handle) -> Bool {
  @groups.has(handle) and not @given.has(handle) and every other in @open { other.handle != handle }
}

// A stabilizer's group isn't the client's yet, and any other question's is or was.
spec fn has_its_group(
  question: OpenQuestion,
  groups: Map<Handle, Group>,
  given: SpecSet<Handle>,
) -> Bool {
  groups.has(question.handle) and given.has(question.handle) == (question.job is not :stabilizer)
}

// Two questions never share a number, or a group that one of them is going to change.
spec fn are_apart(a: OpenQuestion, b: OpenQuestion) -> Bool {
  a.id != b.id and (a.job is not :stabilizer or a.handle != b.handle)
}

spec fn Session.can_open(self, question: OpenQuestion) -> Bool {
  has_its_group(question, @groups, @given) and every other in @open { are_apart(other, question) }
}
