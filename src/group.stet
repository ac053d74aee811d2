// A group as the server holds it: its orbits from the start, and its chain once that's built.
import ./chain { Builder, Chain }
import ./orbits { Orbits }
import ./perm { Degree, Perm }

type Progress = building(Builder) | finished(Chain)

pub type Status = building | ready

pub type Group { pub readonly degree: Degree, pub readonly orbits: Orbits, progress: Progress }

pub fn Group.new(degree: Degree, take generators: List<Perm>) -> Group {
  orbits = Orbits.new(degree, generators)
  Group { degree, orbits, progress: :building(Builder.new(degree, generators)) }
}

pub fn Group.status(self) -> Status {
  match @progress {
    :building(_) => :building
    :finished(_) => :ready
  }
}

// Returns none until the chain is finished.
pub fn Group.chain(self) -> read Chain? {
  if @progress is :finished(chain) { chain } else { none }
}

// Does a slice of the work on the chain, if there's any left.
pub fn Group.build(edit self, effort: Size) {
  if edit @progress is :building(builder) {
    builder.advance(effort)
    if builder.is_finished() {
      @progress = :finished(replace(edit builder, Builder.new(@degree, [])).finish())
    }
  }
}
