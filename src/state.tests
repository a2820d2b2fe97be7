// These tests break each rule in `State.rules` on purpose. The routes never do, so nothing else
// would notice if a rule were weakened or removed.

// Returns whether the rules allow this edit of `before`.
fn is_allowed(before: State, make_edit: fn(edit State)) -> Bool {
  var after = copy before, tx = saved_state.fake_tx("sana", Moment.epoch())
  make_edit(edit after)
  saved_state.run_rules(before, after, edit tx)
  tx.broken_rule is none
}

fn new_family() -> Family { Family { name: "Bibi", caseworker: "sana" } }

test "a family's record is filed under that family" {
  expect is_allowed(State {}, state => state.families.put("f", Private("f", new_family())))
  expect not is_allowed(State {}, state => state.families.put("f", Private("g", new_family())))
}
