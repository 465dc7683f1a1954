// A plain model of which answers each audit gets, written from NOTES.md. Audits are numbered in the
// order that they start.
import ./small_web { Place, Web }

// `last_beside` is the last audit to start before this one ended.
data Member {
  is_fresh: Bool,
  needs: Set<Int> = Set(),
  answers: Map<Int, Place> = Map(),
  last_beside: Int? = none,
}

// A request's date is the number of audits that had started when it went out.
data Given { answer: Place, date: Int, users: List<Int> }

pub type Sharing {
  members: List<Member> = [],
  needs: List<(Int, Int)> = [],        // each audit and place, in the order that they were needed
  outstanding: Map<Int, Int> = Map(),  // each request's date
  given: Map<Int, Given> = Map(),
}

pub fn Sharing.new() -> Sharing { Sharing {} }

pub fn Sharing.start(edit self, is_fresh: Bool) { @members.push(Member { is_fresh }) }

pub fn Sharing.end(edit self, audit: Int) { @members[audit].last_beside = @members.size - 1 }

pub fn Sharing.is_running(self, audit: Int) -> Bool { @members[audit].last_beside is none }

// It's safe to repeat.
pub fn Sharing.need(edit self, audit: Int, place: Int) {
  if not @members[audit].needs.add(place) { return }
  @needs.push((audit, place))
  if not @outstanding.has(place) { @share(audit, place) }
}

// An audit uses any answer that another one used while both were running, unless it's too old.
fn Sharing.share(edit self, audit: Int, place: Int) {
  if @is_too_old(@given.get(place)?.date else return, audit) { return }
  var given = @given.swap_remove(place) else return
  if given.users.any(user => audit <= (@members[user].last_beside else audit)) {
    @members[audit].answers[place] = given.answer
    given.users.push(audit)
    @given[place] = given
  }
}

fn Sharing.is_too_old(self, date: Int, audit: Int) -> Bool {
  @members[audit].is_fresh and audit >= date
}

// The running audits that need this place, and have no answer to use.
pub fn Sharing.waiting_for(self, place: Int) -> List<Int> {
  @needs
    .filter(need => need.1 == place)
    .map(need => need.0)
    .filter(audit => @is_running(audit) and not @members[audit].answers.has(place))
}

pub fn Sharing.request(edit self, place: Int) { @outstanding[place] = @members.size }

pub fn Sharing.settle(edit self, place: Int, answer: Place) {
  date = @outstanding.swap_remove(place) else panic("only a request is settled")
  users = @waiting_for(place).filter(audit => not @is_too_old(date, audit))
  for user in users { @members[user].answers[place] = answer }
  @given[place] = Given { answer, date, users: (@given.get(place)?.users else []) + users }
}

// The request's caller has left.
pub fn Sharing.lose(edit self, place: Int) {
  @outstanding.swap_remove(place)
  for audit in @waiting_for(place) { @share(audit, place) }
}

pub fn Sharing.needs_of(self, audit: Int) -> Set<Int> { @members[audit].needs }

pub fn Sharing.web_seen_by(self, audit: Int) -> Web {
  small_web.known_from(@members[audit].answers)
}
