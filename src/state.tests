// These tests break each rule in `State.rules` on purpose, which the commands never do.
import ./helpers/barge { calm, inclined }

fn is_allowed(earlier: Inclining, make_edit: fn(edit State, Access)) -> Bool {
  var before = State {}
  before.add(Access("key"), earlier)
  var after = copy before, tx = saved_state.fake_tx("", Moment.epoch())
  make_edit(edit after, Access("key"))
  saved_state.run_rules(before, after, edit tx)
  tx.broken_rule is none
}

test "a test can't be removed" {
  expect not is_allowed(Inclining("Tern"), (state, access) => state.tests.remove(access.id))
}

test "a test can be finished, and then can't be changed" {
  ready = inclined(calm)
  var finished = copy ready
  _ = finished.finish(shown: none)
  expect is_allowed(ready, (state, access) => state.replace(access, finished))
  expect not is_allowed(finished, (state, access) => state.replace(access, ready))
}
