// These tests break each rule in `State.rules` on purpose. The routes never do, so nothing else
// would notice if a rule were weakened or removed. The rules about usages and corrections are
// broken in src/usage_rules.tests and src/correction_rules.tests.
import ./sample { person }

fn open(edit state: State, id: Str, customer: Str) {
  state.conversations.put(id, Conversation {
    customer: person(customer),
    subject: "Help",
    updated: Moment.epoch(),
  })
}

fn question(customer: Str, text: MessageText) -> Message {
  Message { at: Moment.epoch(), body: :question(Question { customer: person(customer), text }) }
}

fn reply(agent: Str) -> Message {
  Message {
    at: Moment.epoch(),
    body: :reply(AgentReply { agent: person(agent), text: "Because." }),
  }
}

fn version(text: Str) -> Version {
  Version { author: person("gus"), at: Moment.epoch(), lines: [Line.parse(text)] }
}

// Returns whether the rules let `user_id` make this edit, starting from a State in which Ann has
// asked a question in the conversation "c". Gus is an agent, who has replied.
fn is_allowed(user_id: Str, make_edit: fn(edit State)) -> Bool {
  var before = State {}
  open(edit before, "c", "ann")
  _ = before.append("c", question("ann", "Why?"))
  before.versions.insert(("p", 1), version("make"))
  _ = before.append("c", reply("gus"))
  role = if user_id == "gus" { agent_role } else { 0 }
  var after = copy before, tx = saved_state.fake_tx(user_id, Moment.epoch(), role)
  make_edit(edit after)
  saved_state.run_rules(before, after, edit tx)
  tx.broken_rule is none
}

test "a conversation stays with the customer who opened it" {
  expect is_allowed("bo", state => open(edit state, "d", "bo"))
  expect not is_allowed("bo", state => open(edit state, "d", "ann"))
  expect not is_allowed("bo", state => open(edit state, "c", "bo"))
  expect not is_allowed("ann", state => state.conversations.remove("c"))
}

test "a message never changes" {
  expect not is_allowed("ann", state => state.messages.put(("c", 1), question("ann", "How?")))
  expect not is_allowed("ann", state => state.messages.remove(("c", 1)))
}

test "only its customer asks in a conversation" {
  expect is_allowed("ann", state => _ = state.append("c", question("ann", "How?")))
  expect not is_allowed("ann", state => _ = state.append("c", question("bo", "How?")))
  expect not is_allowed("bo", state => _ = state.append("c", question("bo", "How?")))
}

test "only an agent replies, and under their own name" {
  expect is_allowed("gus", state => _ = state.append("c", reply("gus")))
  expect not is_allowed("gus", state => _ = state.append("c", reply("hal")))
  expect not is_allowed("ann", state => _ = state.append("c", reply("ann")))
}

fn mark_read(edit state: State) {
  _ = state.conversations.update("c", row => row.read_through = 1)
}

test "only its customer marks a conversation as read" {
  expect is_allowed("ann", mark_read) and not is_allowed("gus", mark_read)
}

fn ask_until(edit state: State, total: Int) {
  for _ in 1..total { _ = state.append("c", question("ann", "How?")) }
}

test "a customer writes at most 5,000 messages" {
  expect is_allowed("ann", state => ask_until(edit state, 5_000))
  expect not is_allowed("ann", state => ask_until(edit state, 5_001))
}

test "only an agent adds a version, and it never changes" {
  expect is_allowed("gus", state => state.versions.put(("p", 2), version("make all")))
  expect not is_allowed("ann", state => state.versions.put(("p", 2), version("make all")))
  expect not is_allowed("gus", state => state.versions.put(("p", 1), version("make all")))
}

test "a rewording has as many lines as the version before" {
  reworded = sample.version(each(List<Str>(), ["cd", "make"]))
  expect not is_allowed("gus", state => state.versions.put(("p", 2), reworded))
}

// A State in which Ann has written that many bytes, as she could before there was a limit.
fn with_written(total: Int) -> State {
  var state = State {}
  open(edit state, "c", "ann")
  var left = total - state.conversation("c").subject.size
  while left > 0 {
    size = min(left, 20_000)
    _ = state.append("c", question("ann", "x".repeat(size)))
    left -= size
  }

  state
}

type Few = Int where 1 <= it <= 6
type Room = Int where -5 <= it <= 40

// The sizes are in characters, which take two bytes each.
type Step = start(subject: Few, text: Few) | ask(Few) | read | be_answered | start_as_other
type Steps = List<Step> where it.size <= 8

test "a change is refused just when it adds to what a customer wrote, and that passes the limit" (
  room: Room,
  steps: Steps,
) {
  set_time_limit(120s)
  var total = 5_000_000 - room, latest = "c"
  var state = with_written(total)
  for i, step in steps {
    var after = copy state
    (user_id, added) = match step {
      :start(subject, text) => {
        row = Conversation { ..state.conversation("c"), subject: "é".repeat(subject) }
        after.conversations.insert("c{i}", Conversation { ..row, last_message: 0, read_through: 0 })
        _ = after.append("c{i}", question("ann", "é".repeat(text)))
        ("ann", 2 * (subject + text))
      }
      :ask(text) => {
        _ = after.append(latest, question("ann", "é".repeat(text)))
        ("ann", 2 * text)
      }
      :read => {
        _ = after.conversations.update(latest, row => row.read_through = row.last_message)
        ("ann", 0)
      }
      :be_answered => {
        _ = after.append(latest, reply("gus"))
        ("gus", 0)
      }
      :start_as_other => {
        open(edit after, "c{i}", "bo")
        _ = after.append("c{i}", question("bo", "Why?"))
        ("bo", 0)
      }
    }

    is_saved = sample.broken_rule(state, user_id, edited => edited = copy after) == ""
    expect is_saved == (added == 0 or total + added <= 5_000_000)
    if not is_saved { continue }
    state = after
    total += added
    if step is :start(_, _) { latest = "c{i}" }
  }
}
