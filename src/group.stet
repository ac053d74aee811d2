// A group as the server holds it: its orbits from the start, and its chain once that's built.
import ./chain { Builder, Chain }
import ./orbits { Orbits }
import ./perm { Degree, Perm, Point, perm_memory }

type Progress = building(Builder) | finished(Chain) | abandoned

pub type Status = building | ready | abandoned

pub type Group {
  pub readonly degree: Degree,
  pub readonly orbits: Orbits,
  generators: List<Frozen<Perm>>,
  progress: Progress,
}

pub fn Group.new(degree: Degree, take perms: List<Perm>) -> Group {
  var generators = List<Frozen<Perm>>()
  for perm in take perms { generators.push(Frozen.of(perm)) }
  orbits = Orbits.new(degree, generators)
  Group { degree, orbits, generators, progress: :building(Builder.new(degree, generators)) }
}

// Returns the same group, with a new build of its own whose first base is `point`.
pub fn Group.rebased(self, point: Point) -> Group {
  progress = Progress.building(Builder.starting_at(point, @degree, @generators))
  Group { degree: @degree, orbits: @orbits, generators: @generators, progress }
}

// Turns a group from `rebased`, once its chain is finished, into the stabilizer of its point.
pub fn Group.narrow_to_stabilizer(edit self) {
  if edit @progress is :finished(chain) {
    chain.drop_first_level()
    @generators = chain.generators
    @orbits = Orbits.new(@degree, @generators)
  } else {
    panic("the chain isn't finished")
  }
}

pub fn Group.status(self) -> Status {
  match @progress {
    :building(_) => :building
    :finished(_) => :ready
    :abandoned => :abandoned
  }
}

// About how many bytes the group holds.
pub fn Group.memory(self) -> Int {
  chain_memory = match @progress {
    :building(builder) => builder.memory()
    :finished(chain) => chain.memory()
    :abandoned => 0
  }

  (@generators.size + 1) * perm_memory(@degree) + chain_memory
}

// Returns none until the chain is finished.
pub fn Group.chain(self) -> read Chain? {
  if @progress is :finished(chain) { chain } else { none }
}

// Does a slice of the work on the chain, if there's any left.
pub fn Group.build(edit self, effort: Size) {
  if edit @progress is :building(builder) {
    builder.advance(effort)
    if builder.is_finished() {
      @progress = :finished(replace(edit builder, Builder.new(@degree, [])).finish())
    }
  }
}

// Frees an unfinished chain. The group then answers only questions about orbits.
pub fn Group.abandon_build(edit self) {
  if @progress is :building(_) { @progress = :abandoned }
}
