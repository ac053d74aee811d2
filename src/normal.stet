// Normal subgroups. The work here is on pairs of generators, of which there may be a million, so
// it's done a slice at a time.
import ./chain { Chain }
import ./members { Members }
import ./perm { Perm, conjugate }

// How far a walk through pairs has got, a row at a time.
type Cursor { row: Size = 0, column: Size = 0 }

spec fn Cursor.has_passed(self, row: Int, column: Int) -> Bool {
  row < @row or (row == @row and column < @column)
}

fn Cursor.next_row(edit self) {
  @row += 1
  @column = 0
}

// True if `members` have the conjugates of `perms` by `conjugators`, as far as the cursor has got.
spec fn Cursor.has_conjugated(
  self,
  members: Members,
  perms: [Frozen<Perm>],
  conjugators: [Frozen<Perm>],
) -> Bool {
  every row, perm in perms {
    every column, by in conjugators {
      if @has_passed(row, column) { members.has(conjugate(perm.value, by.value)) }
    }
  }
}

// Finds out whether one group is a normal subgroup of another.
pub type NormalityCheck { cursor: Cursor = Cursor {} }

pub fn NormalityCheck.new() -> NormalityCheck { NormalityCheck {} }

pub spec fn NormalityCheck.is_new(self) -> Bool { @cursor.row == 0 and @cursor.column == 0 }

// True if the groups have passed all that has been checked.
pub spec fn NormalityCheck.is_passing(self, inner: Chain, outer: Chain) -> Bool {
  opaque
  perms = inner.essential_generators()
  @cursor.has_conjugated(inner.members(), perms, outer.essential_generators())
    and every row, perm in perms { row >= @cursor.row or outer.has(perm.value) }
}

// Takes at least one step, and returns none if it moves about `effort` points without finding out.
pub fn NormalityCheck.advance(edit self, inner: Chain, outer: Chain, effort: Size) -> Bool? {
  proved require inner.degree == outer.degree and (@is_new() or @is_passing(inner, outer))
  claim @is_passing(inner, outer)
  claim if result is some(is_normal) { is_normal == inner.members().are_normal_in(outer.members()) }

  var spent = 0
  while spent <= effort {
    perm = inner.essential_generators().get(@cursor.row) else return true
    if outer.essential_generators().get(@cursor.column) is some(by) {
      if not inner.contains(perm.conjugated_by(by.value)) { return false }
      spent += inner.sifting_effort()
      @cursor.column += 1
    } else {
      if not outer.contains(perm.value) { return false }
      spent += outer.sifting_effort()
      @cursor.next_row()
    }
  }

  none
}
