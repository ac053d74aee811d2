// An open question as its client sees it, and the answers that are true of it. This is all proof
// code, and knows nothing of chains or jobs.
import ./members { Members }
import ./perm { Perm, Point }
import ./protocol { Answer, Handle }

pub spec type Wanted =
  | size
  | contains(Perm)
  | within(inner: Members)
  | normal(handle: Handle, inner: Members)
  | elements
  | subgroup(List<Perm>)
  | closure(List<Perm>)
  | derived
  | stabilizer(List<Point>)

pub spec data Pending {
  handle: Handle,
  members: Members,  // the group that the handle named when the question was asked
  wanted: Wanted,
  credit: Int = 0,        // all that the client has granted for this question
  sent: List<Perm> = [],  // all the elements that it has been sent
}

pub spec fn Pending.after_sending(self, elements: [Perm]) -> Pending {
  Pending { ..self, sent: @sent + elements }
}

// True if the question can't be answered until this group's chain is finished.
pub spec fn Pending.waits_for(self, handle: Handle) -> Bool {
  match @wanted {
    :stabilizer(_) => false
    :normal(inner, _) => handle == @handle or handle == inner
    else => handle == @handle
  }
}

// True if the client has been sent only members, none of them twice, and no more than it asked for.
pub spec fn Pending.has_sent_rightly(self) -> Bool {
  @sent.size <= @credit and @members.has_distinct(@sent)
}

// If `answer` is a handle, `made` is the group that it names.
pub spec fn Pending.is_answered_by(self, answer: Answer, made: Members?) -> Bool {
  match @wanted {
    :size => answer is :size(size) and @members.has_size(size.value())
    :contains(perm) => answer is :verdict(is_member) and is_member == @members.has(perm)
    :within(inner) => answer is :verdict(is_within) and is_within == inner.are_within(@members)
    :normal(_, inner) =>
      answer is :verdict(is_normal) and is_normal == inner.are_normal_in(@members)
    :elements => answer is :listed(count) and count == @sent.size and @members.are_listed_by(@sent)
    :subgroup(perms) => match perms.find_where(perm => not @members.has(perm)) {
      some(first) => answer is :refused(:not_a_member(position)) and position == first
      none => made is some(subgroup) and subgroup.are_generated_by(@members.degree, perms)
    }
    :closure(perms) => match perms.find_where(perm => not @members.has(perm)) {
      some(first) => answer is :refused(:not_a_member(position)) and position == first
      none => made is some(closure) and closure.are_closure(@members, perms)
    }
    :derived => made is some(derived) and derived.are_derived(@members)
    :stabilizer(points) => made is some(stabilizer) and stabilizer.are_stabilizer(@members, points)
  }
}

// True if the answer should be a handle to a new group.
pub spec fn Pending.makes_group(self) -> Bool {
  @wanted is :derived | :stabilizer(_)
    or (@wanted is :subgroup(perms) | :closure(perms) and perms.all(perm => @members.has(perm)))
}
