pub fn is_empty(state: Exchange) -> Bool {
  answer_store.is_empty(state.answers)
    and state.waits.is_empty()
    and state.members.is_empty()
    and state.member_order.is_empty()
    and state.hosts.is_empty()
    and state.inboxes.is_empty()
}

test "a spare answer goes when the last audit that may use it does" {
  var state = Exchange(Limits { per_host: 2, per_caller: 3 }), tx = Tx.for_test()
  caller = state.add_caller()
  (first, beside) = (state.add_audit(caller, false), state.add_audit(caller, false))
  state.need(edit tx, first, "https://art.edu/")
  expect state.take_requests(edit tx, caller) == ["https://art.edu/"]
  state.settle(edit tx, caller, "https://art.edu/", :file)
  expect state.remove_audit(first, true) == :finished
  later = state.add_audit(caller, false)
  expect state.drop_spares(true) == :finished
  expect answer_store.spare_count(state.answers) == 1

  expect state.remove_audit(beside, true) == :finished and state.drop_spares(true) == :finished
  expect answer_store.spare_count(state.answers) == 0
  expect state.remove_audit(later, true) == :finished
  expect state.remove_caller(edit tx, caller) == :finished
  expect is_empty(state)
}

test "a spare answer gives way to a newer one, even if its fresh audit has gone" {
  var state = Exchange(Limits { per_host: 2, per_caller: 3 }), tx = Tx.for_test()
  (caller, url) = (state.add_caller(), "https://art.edu/")
  (first, beside) = (state.add_audit(caller, false), state.add_audit(caller, false))
  state.need(edit tx, first, url)
  expect state.take_requests(edit tx, caller) == [url]
  state.settle(edit tx, caller, url, answer.of_failure(:timeout))
  expect state.remove_audit(first, true) == :finished

  fresh = state.add_audit(caller, true)
  state.need(edit tx, fresh, url)
  expect state.take_requests(edit tx, caller) == [url]
  expect state.remove_audit(fresh, true) == :finished
  state.settle(edit tx, caller, url, :file)

  state.need(edit tx, beside, url)
  expect state.take_deliveries(caller).last() == Delivery { audit: beside, url, answer: :file }
}
