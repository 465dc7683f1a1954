// Every host's line. A URL waits in its host's line until it's admitted, and may then be requested.
import shared_state { Table, Visitor }
import ./address
import ./host { Host }

pub type Hosts { pub readonly limit: Size, by_name: Table<Text, Host> = Table() }
  claim every method { @limit == old @limit }
  claim every name: Text {
    if @by_name.get(name) is some(host) { host.limit == @limit }
  }

  claim every name: Text, url: Text {
    if @by_name.get(name) is some(host) and host.waiting.has(url) {
      name_for(url) == name and not host.outstanding.has(url)
    }
  }

pub spec type Place = absent | waiting | admitted

pub spec fn Hosts.place_of(self, url: Text) -> Place {
  opaque

  name = name_for(url) else return :absent
  host = @by_name.get(name) else return :absent
  if host.outstanding.has(url) {
    :admitted
  } else if host.waiting.has(url) {
    :waiting
  } else {
    :absent
  }
}

// This is `address.host_of`, which proofs needn't look into.
pub spec fn name_for(url: Text) -> Text? {
  opaque

  if url.size > Size.max_items() { return none }
  if address.host_of(url) returns name { return name }
  none
}

fn host_of(url: Str) -> Text {
  claim name_for(url) == result

  address.host_of(url)
}

pub fn Hosts.new(limit: Size) -> Hosts {
  claim result.limit == limit and every url: Text { result.place_of(url) is :absent }

  Hosts { limit }
}

pub fn Hosts.is_empty(self) -> Bool { @by_name.is_empty() }

pub fn Hosts.visit_tables(edit self, edit visitor: Visitor) {
  claim every url: Text { @place_of(url) == (old self).place_of(url) }

  @by_name.visit_with_rows(edit visitor, Host.visit_tables)
}

// Puts the URL in its host's line, and returns any URL that's admitted there.
pub fn Hosts.join_line(edit self, url: Str) -> Text? {
  proved require @place_of(url) is :absent
  claim if result is some(next) { next == url or (old self).place_of(next) is :waiting }
  claim every other: Text {
    @place_of(other)
      == if other == result {
        :admitted
      } else if other == url {
        :waiting
      } else {
        (old self).place_of(other)
      }
  }

  edit host = @by_name.get_or_insert(host_of(url), Host(@limit))
  host.join_line(url)
  host.admit()
}

// Returns false, and does nothing, if the URL isn't waiting.
pub fn Hosts.leave_line(edit self, url: Str) -> Bool {
  claim result == ((old self).place_of(url) is :waiting)
  claim every other: Text {
    @place_of(other) == if other == url and result { :absent } else { (old self).place_of(other) }
  }

  @by_name.at_to_edit(host_of(url)).leave_line(url)
}

// Gives an admitted URL's place to the next in line, and returns that one.
pub fn Hosts.release(edit self, url: Str) -> Text? {
  proved require @place_of(url) is :admitted
  claim if result is some(next) { (old self).place_of(next) is :waiting }
  claim every other: Text {
    (@place_of(other) is :admitted)
      == (other == result or (other != url and (old self).place_of(other) is :admitted))
  }

  // That the others keep their places in line is only tested. A proof can't tell that an empty
  // KeyQueue has no keys.
  claim every other: Text {
    if @place_of(other) is :waiting { (old self).place_of(other) is :waiting }
  }

  name = host_of(url)
  edit host = @by_name.at_to_edit(name)
  host.release(url)
  next = host.admit()
  if host.is_idle() { @by_name.remove(name) }
  next
}

// No host has more URLs admitted than the limit.
pub proof fn admits_few(hosts: Hosts, name: Text, urls: [Text]) {
  require urls.all_distinct(url => url)
  require every url in urls { name_for(url) == name and hosts.place_of(url) is :admitted }
  claim urls.size <= hosts.limit

  if hosts.by_name.get(name) is some(host) { pigeonhole(urls, url => url, host.outstanding.keys()) }
}
