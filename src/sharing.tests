// A plain model of which answers each audit gets, written from NOTES.md. Audits are numbered in the
// order that they start.
import ./small_web { Place, Web }

// `last_beside` is the last audit to start before this one ended.
data Member { needs: Set<Int> = Set(), answers: Map<Int, Place> = Map(), last_beside: Int? = none }
data Given { answer: Place, users: List<Int> }

pub type Sharing { members: List<Member> = [], given: Map<Int, Given> = Map() }

pub fn Sharing.new() -> Sharing { Sharing {} }

pub fn Sharing.start(edit self) { @members.push(Member {}) }

pub fn Sharing.end(edit self, audit: Int) { @members[audit].last_beside = @members.size - 1 }

pub fn Sharing.is_running(self, audit: Int) -> Bool { @members[audit].last_beside is none }

// An audit uses any answer that another one used while both were running. It's safe to repeat.
pub fn Sharing.need(edit self, audit: Int, place: Int) {
  if not @members[audit].needs.add(place) { return }
  var given = @given.swap_remove(place) else return
  if given.users.any(user => audit <= (@members[user].last_beside else audit)) {
    @members[audit].answers[place] = given.answer
    given.users.push(audit)
    @given[place] = given
  }
}

// The running audits that need this place, and have no answer to use.
pub fn Sharing.waiting_for(self, place: Int) -> List<Int> {
  List.filled_by(@members.size, audit => audit).filter(audit => {
    member = @members[audit]
    @is_running(audit) and member.needs.has(place) and not member.answers.has(place)
  })
}

pub fn Sharing.settle(edit self, place: Int, answer: Place) {
  users = @waiting_for(place)
  for user in users { @members[user].answers[place] = answer }
  @given[place] = Given { answer, users }
}

pub fn Sharing.needs_of(self, audit: Int) -> Set<Int> { @members[audit].needs }

pub fn Sharing.web_seen_by(self, audit: Int) -> Web {
  small_web.known_from(@members[audit].answers)
}
