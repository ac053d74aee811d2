// A group as the server holds it: its orbits from the start, and its chain once that's built.
import ./chain { Builder, Chain }
import ./effort { Effort }
import ./members { Members }
import ./memory { add_memory, in_range, perm_memory }
import ./orbits { Orbits }
import ./perm { Degree, Perm, Point }

const fixed_memory = 1024  // for its handle, and its places in a session's tables

type Progress = building(Builder) | paused(Builder) | finished(Chain) | abandoned

// About how many bytes a group holds.
pub data Footprint {
  total: Int,
  build: Int,  // the part that abandoning its unfinished chain would free
}

fn Progress.memory(self, degree: Degree, generators: [Frozen<Perm>]) -> Int {
  var total = match self {
    :building(builder) | :paused(builder) => builder.memory()
    :finished(chain) => chain.memory()
    :abandoned => 0
  }

  add_memory(edit total, (generators.size + 1) * perm_memory(degree) + fixed_memory)
  total
}

fn Progress.footprint(self, degree: Degree, generators: [Frozen<Perm>]) -> Footprint {
  total = @memory(degree, generators)
  if self is :finished(_) { return Footprint { total, build: 0 } }
  kept = Progress.abandoned.memory(degree, generators)
  Footprint { total, build: in_range(total.checked_sub(kept)) }
}

pub type Status = building | paused | ready | abandoned

pub type Group {
  pub readonly degree: Degree,
  pub readonly orbits: Orbits,
  pub readonly generators: Frozen<List<Frozen<Perm>>>,  // `within` shares the whole list.
  progress: Progress,
  effort: Effort = Effort.new(0),  // What a long step overdraws comes out of the next slices.

  // A session adds these up for every line, so it's kept at hand.
  pub readonly memory: Footprint,
}
  claim @memory.total == @progress.memory(@degree, @generators.value)
  claim @memory.build
    == if @progress is :finished(_) {
      0
    } else {
      @memory.total - Progress.abandoned.memory(@degree, @generators.value)
    }
  claim every generator in @generators.value { generator.images.size == @degree }

  // The orbits and the chain are those of this group's own generators.
  claim @orbits.are_of(Members { degree: @degree, generators: @generators.value })
  claim match @progress {
    :building(builder) | :paused(builder) =>
      builder.degree == @degree and builder.generators == @generators.value
    :finished(chain) => chain.degree == @degree and chain.generators == @generators.value
    :abandoned => true
  }

pub spec fn Group.members(self) -> Members {
  Members { degree: @degree, generators: @generators.value }
}

// True if this is the same group as `earlier`, and nothing has changed but that a running build has
// gone on, or an unfinished one has been abandoned.
pub spec fn Group.continues(self, earlier: Group) -> Bool {
  @members() == earlier.members()
    and @starts_at(earlier.leading_points())
    and match earlier.progress {
      :building(_) => @progress is not :paused(_)
      :paused(_) => identical(self, earlier) or @progress is :abandoned
      :finished(_) | :abandoned => identical(self, earlier)
    }
}

// True if this is exactly `earlier`, except that its build may have been paused or resumed.
pub spec fn Group.has_same_work(self, earlier: Group) -> Bool {
  @members() == earlier.members()
    and identical(@orbits, earlier.orbits)
    and match earlier.progress {
      :building(before) | :paused(before) =>
        @progress is :building(builder) | :paused(builder) and identical(builder, before)
      :finished(_) | :abandoned => identical(self, earlier)
    }
}

pub spec fn Group.leading_points(self) -> [Point] {
  match @progress {
    :building(builder) | :paused(builder) => builder.leading_points()
    :finished(chain) => chain.leading_points()
    :abandoned => []
  }
}

// True unless the group has a chain, finished or not, that starts at some other points.
pub spec fn Group.starts_at(self, points: [Point]) -> Bool {
  @progress is :abandoned or @leading_points() == points
}

pub fn Group.new(degree: Degree, take perms: List<Perm>) -> Group {
  require perms.all(perm => perm.images.size == degree)
  claim result.members().are_generated_by(degree, old perms) and result.status() is :building

  var generators = List<Frozen<Perm>>()
  for perm in take perms { generators.push(Frozen.of(perm)) }
  orbits = Orbits.new(degree, generators)
  progress = Progress.building(Builder.new(degree, generators))
  memory = progress.footprint(degree, generators)
  Group { degree, orbits, generators: Frozen.of(generators), progress, memory }
}

pub fn Group.from_chain(take chain: Chain) -> Group {
  claim result.members() == (old chain).members() and result.status() is :ready

  degree = chain.degree
  orbits = Orbits.new(degree, chain.generators)
  generators = Frozen.of(chain.generators)
  progress = Progress.finished(chain)
  memory = progress.footprint(degree, generators.value)
  Group { degree, orbits, generators, progress, memory }
}

// Returns the same group, with a new build of its own whose first bases are among `points`.
pub fn Group.rebased(self, points: List<Point>) -> Group {
  proved require every point in points { point < @degree }
  claim result.degree == @degree
    and result.generators == @generators
    and result.leading_points() == points
    and result.status() is :building

  progress = Progress.building(Builder.starting_at(points, @degree, @generators.value))
  memory = progress.footprint(@degree, @generators.value)
  Group { degree: @degree, orbits: @orbits, generators: @generators, progress, memory }
}

// Turns a group from `rebased`, once its chain is finished, into the stabilizer of its points.
pub fn Group.narrow_to_stabilizer(edit self) {
  proved require @status() is :ready
  claim @members().are_stabilizer((old self).members(), (old self).leading_points())

  if edit @progress is :finished(chain) {
    chain.drop_leading_levels()
    @generators = Frozen.of(chain.generators)
    @orbits = Orbits.new(@degree, chain.generators)
  } else {
    never
  }

  @memory = @progress.footprint(@degree, @generators.value)
}

pub fn Group.status(self) -> Status {
  match @progress {
    :building(_) => :building
    :paused(_) => :paused
    :finished(_) => :ready
    :abandoned => :abandoned
  }
}

pub fn Group.is_unfinished(self) -> Bool { @progress is :building(_) | :paused(_) }

// Returns none until the chain is finished.
pub fn Group.chain(self) -> read Chain? {
  if @progress is :finished(chain) { chain } else { none }
}

// The least share of a slice for which a running build takes a step.
pub fn Group.overdraft(self) -> Size? {
  if @progress is not :building(_) { return none }
  Size.of(max(-i128(@effort.left), 0)) else panic("no step takes 2^56 units")
}

// Does a slice of the work on the chain, if there's any left and it isn't paused.
pub fn Group.build(edit self, share: Size) {
  claim @continues(old self)
  claim (@status() is :abandoned) == ((old self).status() is :abandoned)

  if edit @progress is :building(builder) {
    @effort.grant(share)
    if @effort.is_overdrawn() { return }
    builder.advance(edit @effort)
    if builder.is_finished() {
      @progress = :finished(replace(edit builder, Builder.new(@degree, [])).finish())
    }

    @memory = @progress.footprint(@degree, @generators.value)
  }
}

pub fn Group.pause_build(edit self) {
  claim @has_same_work(old self) and @status() is not :building

  @progress = match replace(edit @progress, :abandoned) {
    :building(builder) => :paused(builder)
    other => other
  }
}

pub fn Group.resume_build(edit self) {
  claim @has_same_work(old self) and @status() is not :paused

  @progress = match replace(edit @progress, :abandoned) {
    :paused(builder) => :building(builder)
    other => other
  }
}

// Frees an unfinished chain for good. The group keeps its generators and orbits, so it still serves
// any question that doesn't need this chain, such as a stabilizer, which builds its own.
pub fn Group.abandon_build(edit self) {
  claim @continues(old self)

  if not @is_unfinished() { return }
  @progress = :abandoned
  @memory = @progress.footprint(@degree, @generators.value)
}
