// Every host's line. A URL waits in its host's line until it's admitted, and may then be requested.
import shared_state { KeyQueue, Table, Visitor }
import ./address
import ./host { Host }
import ./inboxes { CallerId }

pub type Hosts {
  pub readonly limit: Size,
  by_name: Table<Text, Host> = Table(),

  // The hosts where each caller has a line, in turn. One may stay here until its turn comes, after
  // that line has gone.
  rounds: Table<CallerId, KeyQueue<Text>> = Table(),
}
  claim every method { @limit == old @limit }
  claim every name: Text {
    if @by_name.get(name) is some(host) { host.limit == @limit }
  }

  claim every name: Text, url: Text {
    if @by_name.get(name) is some(host) and host.waiting.has(url) {
      name_for(url) == name and not host.outstanding.has(url)
    }
  }

pub spec type Place = absent | waiting | admitted

pub spec fn Hosts.place_of(self, url: Text) -> Place {
  opaque

  name = name_for(url) else return :absent
  host = @by_name.get(name) else return :absent
  if host.outstanding.has(url) {
    :admitted
  } else if host.waiting.has(url) {
    :waiting
  } else {
    :absent
  }
}

pub spec fn Hosts.has_places_of(self, other: Hosts) -> Bool {
  every url: Text { @place_of(url) == other.place_of(url) }
}

// Whether these are the places of `before`, but for this one.
pub spec fn Hosts.has_moved(self, before: Hosts, url: Text, place: Place) -> Bool {
  every other: Text {
    @place_of(other) == if other == url { place } else { before.place_of(other) }
  }
}

// This is `address.host_of`, which proofs needn't look into.
pub spec fn name_for(url: Text) -> Text? {
  opaque

  if url.size > Size.max_items() { return none }
  if address.host_of(url) returns name { return name }
  none
}

pub fn host_of(url: Str) -> Text {
  claim name_for(url) == result

  address.host_of(url)
}

pub fn Hosts.new(limit: Size) -> Hosts {
  claim result.limit == limit and every url: Text { result.place_of(url) is :absent }

  Hosts { limit }
}

pub fn Hosts.is_empty(self) -> Bool { @by_name.is_empty() and @rounds.is_empty() }

pub fn Hosts.visit_tables(edit self, edit visitor: Visitor) {
  claim @has_places_of(old self)

  @rounds.visit_with_rows(edit visitor, visit_round)
  @by_name.visit_with_rows(edit visitor, Host.visit_tables)
  prove every name: Text { @by_name.has(name) == (old @by_name).has(name) }

  prove every name: Text, url: Text {
    if @by_name.get(name) is some(host) and (old @by_name).get(name) is some(before) {
      host.waiting.has(url) == before.waiting.has(url)
    }
  }
}

fn visit_round(edit round: KeyQueue<Text>, edit visitor: Visitor) { round.visit(edit visitor) }

// Puts the URL in the caller's line at its host, unless it has been admitted.
pub fn Hosts.join_line(edit self, caller: CallerId, url: Str) {
  claim @has_moved(
    old self,
    url,
    if (old self).place_of(url) is :admitted { :admitted } else { :waiting },
  )

  name = host_of(url)
  edit host = @by_name.get_or_insert(name, Host(@limit))
  if host.outstanding.has(url) { return }
  host.join_line(caller, url)
  @rounds.get_or_insert(caller, KeyQueue()).push_back(name)
}

// Moves the URL to the front of this caller's line, if it's there.
pub fn Hosts.move_to_front(edit self, caller: CallerId, url: Str) {
  claim @has_places_of(old self)

  if edit @by_name.get_to_edit(host_of(url)) is some(host) { host.move_to_front(caller, url) }
}

// The caller's next turn at this admitted URL's host comes after everyone else's.
pub fn Hosts.give_way(edit self, caller: CallerId, url: Str) {
  claim @has_places_of(old self)

  @by_name.at_to_edit(host_of(url)).give_way(caller)
}

// Takes a URL that's waiting or admitted out of this caller's line, if it's there.
pub fn Hosts.leave_line_of(edit self, caller: CallerId, url: Str) {
  claim @has_places_of(old self)

  @by_name.at_to_edit(host_of(url)).leave_line_of(caller, url)
}

// Returns false, and does nothing, if the URL isn't waiting.
pub fn Hosts.leave_line(edit self, url: Str) -> Bool {
  claim result == ((old self).place_of(url) is :waiting)
  claim if result { @has_moved(old self, url, :absent) } else { @has_places_of(old self) }

  name = host_of(url)
  edit host = @by_name.at_to_edit(name)
  if not host.leave_line(url) { return false }
  if host.is_idle() { @by_name.remove(name) }
  true
}

// Whose turn it is at the named host, of the callers that have room.
pub fn Hosts.next_caller(self, name: Str, has_room: fn(CallerId) -> Bool) -> CallerId? {
  (try @by_name.get(name)).rota.next_caller(has_room)
}

// Moves on to the next host that has room and a line for this caller, and returns its name.
pub fn Hosts.next_open_to(edit self, caller: CallerId) -> Text? {
  claim @has_places_of(old self)

  edit round = try @rounds.get_to_edit(caller)
  for _ in 0..round.size() {
    name = round.pop_front() else panic("a round shrinks by one host at most")
    host = @by_name.get(name) else continue
    if not host.rota.has_line_for(caller) { continue }
    round.push_back(name)
    if host.has_room() { return name }
  }

  none
}

// Admits the first URL in the caller's line at the named host, if that host has room.
pub fn Hosts.admit(edit self, name: Str, caller: CallerId) -> Text? {
  claim if result is some(url) {
    (old self).place_of(url) is :waiting and @has_moved(old self, url, :admitted)
  } else {
    @has_places_of(old self)
  }

  @by_name.at_to_edit(name).admit(caller)
}

pub fn Hosts.release(edit self, url: Str) {
  proved require @place_of(url) is :admitted
  claim @has_moved(old self, url, :absent)

  name = host_of(url)
  edit host = @by_name.at_to_edit(name)
  host.release(url)
  if host.is_idle() { @by_name.remove(name) }
}

// The caller has to have no lines left.
pub fn Hosts.remove_caller(edit self, caller: CallerId) {
  claim @has_places_of(old self)

  @rounds.remove(caller)
}

// No host has more URLs admitted than the limit.
pub proof fn admits_few(hosts: Hosts, name: Text, urls: [Text]) {
  require urls.all_distinct(url => url)
  require every url in urls { name_for(url) == name and hosts.place_of(url) is :admitted }
  claim urls.size <= hosts.limit

  if hosts.by_name.get(name) is some(host) { pigeonhole(urls, url => url, host.outstanding.keys()) }
}
