import ./requests { Move }

// Returns whether the store's rule allows this edit, when Bob has an open request.
fn is_allowed(make_edit: fn(edit State)) -> Bool {
  var before = State {}, request = Request()
  request.revise([Move { plate: "B", task: :go_first, leaver: "A", by: Moment.epoch() }])
  before.requests.put("driver bob", request)

  var after = copy before, tx = saved_state.fake_tx("", Moment.epoch())
  make_edit(edit after)
  saved_state.run_rules(before, after, edit tx)
  tx.broken_rule is none
}

test "an open request can be released, but not removed or blanked" {
  expect is_allowed(state => { _ = state.requests.update("driver bob", it => it.revise([])) })
  expect not is_allowed(state => state.requests.remove("driver bob"))
  expect not is_allowed(state => state.requests.put("driver bob", Request()))
}
