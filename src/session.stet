// One connection's groups and questions. It uses no ports and never waits.
import ./notation { NotationError, parse_perm }
import ./perm { Degree, Perm }
import ./protocol { Answer, Handle, Question, Refusal, Reply, Request }

data Group { degree: Degree, generators: List<Perm> }

pub type Session { handle_prefix: Text, groups_made: Size = 0, groups: Map<Handle, Group> = Map() }

// Give each session a different prefix, so that a handle that a notebook kept from an earlier
// connection is refused, and isn't taken for some other group.
pub fn Session.new(take handle_prefix: Text) -> Session { Session { handle_prefix } }

pub fn Session.receive(edit self, request: Request) -> List<Reply> {
  match request {
    :ask(id, question) => {
      answer = @ask(question) catch e { :refused(:bad_request("{e}")) }
      [:answer(id, answer)]
    }
    :malformed(id, why) => [:answer(id, :refused(:bad_request(why)))]
  }
}

fn Session.ask(edit self, question: Question) -> Answer {
  match question {
    :group(degree, texts) => {
      :handle(@add_group(Group { degree, generators: texts.map(text => parse_perm(text, degree)) }))
    }
  }
}

fn Session.add_group(edit self, take group: Group) -> Handle {
  @groups_made += 1
  handle = "{@handle_prefix}{@groups_made}"
  @groups[handle] = group
  handle
}
