// Stands in for time, so that builds and questions can share it with no clock. One unit is what it
// takes to move one point. Work is charged as it's done, and never by the most that it could take.

// What a piece of work may still spend. A step isn't cut short, so this can be overdrawn.
pub type Effort { pub readonly left: Int }

pub fn Effort.new(units: Size) -> Effort { Effort { left: units } }

pub fn Effort.is_overdrawn(self) -> Bool { @left < 0 }

pub fn Effort.grant(edit self, units: Int) {
  @left = @left.checked_add(units) else panic("no slice takes 2^63 units")
}

pub fn Effort.spend(edit self, units: Int) {
  @left = @left.checked_sub(units) else panic("no slice takes 2^63 units")
}

pub type PermCount = Int where 1 <= it <= 4

// Charges for making or multiplying `count` permutations, each of which has a small fixed cost too.
pub fn Effort.spend_on_perms(edit self, count: PermCount, degree: Size) {
  @spend(count * (degree + 16))
}
