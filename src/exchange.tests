pub fn is_empty(state: Exchange) -> Bool {
  state.entries.is_empty()
    and state.spares.is_empty()
    and state.spare_order.is_empty()
    and state.members.is_empty()
    and state.member_order.is_empty()
    and state.hosts.is_empty()
    and state.inboxes.is_empty()
}

test "a spare answer goes when the last audit that may use it does" {
  var state = Exchange { limits: Limits { per_host: 2, per_caller: 3 } }, tx = Tx.for_test()
  caller = state.add_caller()
  (first, beside) = (state.add_audit(caller), state.add_audit(caller))
  state.need(edit tx, first, "https://art.edu/")
  expect state.take_requests(edit tx, caller) == ["https://art.edu/"]
  state.settle(edit tx, caller, "https://art.edu/", :file)
  state.remove_audit(first)
  _ = state.add_audit(caller)
  expect state.spares.size() == 1

  state.remove_audit(beside)
  expect state.spares.is_empty()
  state.remove_caller(edit tx, caller)
  expect is_empty(state)
}
