// One connection's groups and questions. It uses no ports and never waits.
import ./notation { NotationError, parse_perm, parse_point }
import ./orbits { Orbits }
import ./perm { Degree, Perm }
import ./protocol { Answer, Handle, Question, Refusal, Reply, Request }

data Group { degree: Degree, generators: List<Perm>, orbits: Orbits }

fn Group.new(degree: Degree, take generators: List<Perm>) -> Group {
  orbits = Orbits.new(degree, generators)
  Group { degree, generators, orbits }
}

pub type Session { handle_prefix: Text, groups_made: Size = 0, groups: Map<Handle, Group> = Map() }

// Give each session a different prefix, so that a handle that a notebook kept from an earlier
// connection is refused, and isn't taken for some other group.
pub fn Session.new(take handle_prefix: Text) -> Session { Session { handle_prefix } }

pub fn Session.receive(edit self, request: Request) -> List<Reply> {
  match request {
    :ask(id, question) => {
      answer = @ask(question) catch e {
        match e {
          NotationError(mistake) => :refused(:bad_request("{mistake}"))
          Refusal(refusal) => :refused(refusal)
        }
      }

      [:answer(id, answer)]
    }
    :malformed(id, why) => [:answer(id, :refused(:bad_request(why)))]
  }
}

fn Session.ask(edit self, question: Question) -> Answer {
  match question {
    :group(degree, texts) => {
      :handle(@add_group(Group.new(degree, texts.map(text => parse_perm(text, degree)))))
    }
    :orbit(handle, point) => {
      group = @group(handle)
      :orbits([group.orbits.orbit_of(parse_point(point, group.degree))])
    }
    :orbits(handle) => :orbits(@group(handle).orbits.all())
  }
}

fn Session.group(self, handle: Str) -> read Group {
  @groups.get(handle) else fail Refusal.unknown_handle
}

fn Session.add_group(edit self, take group: Group) -> Handle {
  @groups_made += 1
  handle = "{@handle_prefix}{@groups_made}"
  @groups[handle] = group
  handle
}
