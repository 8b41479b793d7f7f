// These tests break each rule in `State.rules` on purpose. The routes never do, so nothing else
// would notice if a rule were weakened or removed.

fn person(name: Str) -> Person { Person { id: name, name } }

fn open(edit state: State, id: Str, customer: Str) {
  state.conversations.put(id, Conversation { customer: person(customer), subject: "Help" })
}

// Returns whether the rules let `user_id` make this edit, starting from a State in which Ann has
// the conversation "c".
fn is_allowed(user_id: Str, make_edit: fn(edit State)) -> Bool {
  var before = State {}
  open(edit before, "c", "ann")
  var after = copy before, tx = saved_state.fake_tx(user_id, Moment.epoch())
  make_edit(edit after)
  saved_state.run_rules(before, after, edit tx)
  tx.broken_rule is none
}

test "a conversation stays with the customer who opened it" {
  expect is_allowed("bo", state => open(edit state, "d", "bo"))
  expect not is_allowed("bo", state => open(edit state, "d", "ann"))
  expect not is_allowed("bo", state => open(edit state, "c", "bo"))
  expect not is_allowed("ann", state => state.conversations.remove("c"))
}
