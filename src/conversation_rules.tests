// These tests break each rule on purpose, as do those of the other modules of rules. The routes
// never do, so nothing else would notice if a rule were weakened or removed.
import ./sample { broken_rule, person }
import ./state { AgentReply, Conversation, Message, MessageText, Question }

fn open(edit state: State, id: Str, customer: Str) {
  state.conversations.put(id, Conversation {
    customer: person(customer),
    subject: "Help",
    updated: Moment.epoch(),
  })
}

fn question(customer: Str, text: MessageText) -> Message {
  Message { at: Moment.epoch(), body: :question(Question { customer: person(customer), text }) }
}

fn reply(agent: Str) -> Message {
  Message {
    at: Moment.epoch(),
    body: :reply(AgentReply { agent: person(agent), text: "Because." }),
  }
}

// The rule that refuses this edit by `user_id`, or "" if none does. One that has a message for the
// customer is known by that. Ann has asked a question in the conversation "c", and Gus has replied.
fn broken_by(user_id: Str, make_edit: fn(edit State)) -> Text {
  var before = State {}
  open(edit before, "c", "ann")
  _ = before.append("c", question("ann", "Why?"))
  _ = before.append("c", reply("gus"))
  broken_rule(before, user_id, make_edit)
}

const forged = "a message comes from its sender, who may write there"

test "a conversation stays with the customer who opened it" {
  rule = "a conversation stays with the customer who opened it"
  expect broken_by("bo", state => open(edit state, "d", "bo")) == ""
  expect broken_by("bo", state => open(edit state, "d", "ann")) == rule
  expect broken_by("bo", state => open(edit state, "c", "bo")) == rule
  expect broken_by("ann", state => state.conversations.remove("c")) == rule
}

test "a message never changes" {
  rule = "a message never changes"
  expect broken_by("ann", state => state.messages.put(("c", 1), question("ann", "How?"))) == rule
  expect broken_by("ann", state => state.messages.remove(("c", 1))) == rule
}

test "only its customer asks in a conversation" {
  expect broken_by("ann", state => _ = state.append("c", question("ann", "How?"))) == ""
  expect broken_by("ann", state => _ = state.append("c", question("bo", "How?"))) == forged
  expect broken_by("bo", state => _ = state.append("c", question("bo", "How?"))) == forged
}

test "only an agent replies, and under their own name" {
  expect broken_by("gus", state => _ = state.append("c", reply("gus"))) == ""
  expect broken_by("gus", state => _ = state.append("c", reply("hal"))) == forged
  expect broken_by("ann", state => _ = state.append("c", reply("ann"))) == forged
}

fn mark_read(edit state: State) {
  _ = state.conversations.update("c", row => row.read_through = 1)
}

test "only its customer marks a conversation as read" {
  expect broken_by("ann", mark_read) == ""
  expect broken_by("gus", mark_read) == "only its customer marks a conversation as read"
}

fn ask_until(edit state: State, total: Int) {
  for _ in 1..total { _ = state.append("c", question("ann", "How?")) }
}

test "a customer writes at most 5,000 messages" {
  expect broken_by("ann", state => ask_until(edit state, 5_000)) == ""
  expect broken_by("ann", state => ask_until(edit state, 5_001))
    == "You have written too many messages."
}

// A State in which Ann has written that many bytes, as she could before there was a limit.
fn with_written(total: Int) -> State {
  var state = State {}
  open(edit state, "c", "ann")
  var left = total - state.conversation("c").subject.size
  while left > 0 {
    size = min(left, 20_000)
    _ = state.append("c", question("ann", "x".repeat(size)))
    left -= size
  }

  state
}

type Few = Int where 1 <= it <= 6
type Room = Int where -5 <= it <= 40

// The sizes are in characters, which take two bytes each.
type Step = start(subject: Few, text: Few) | ask(Few) | read | be_answered | start_as_other
type Steps = List<Step> where it.size <= 8

test "a change is refused just when it adds to what a customer wrote, and that passes the limit" (
  room: Room,
  steps: Steps,
) {
  set_time_limit(120s)
  var total = 5_000_000 - room, latest = "c"
  var state = with_written(total)
  for i, step in steps {
    var after = copy state
    (user_id, added) = match step {
      :start(subject, text) => {
        row = Conversation { ..state.conversation("c"), subject: "é".repeat(subject) }
        after.conversations.insert("c{i}", Conversation { ..row, last_message: 0, read_through: 0 })
        _ = after.append("c{i}", question("ann", "é".repeat(text)))
        ("ann", 2 * (subject + text))
      }
      :ask(text) => {
        _ = after.append(latest, question("ann", "é".repeat(text)))
        ("ann", 2 * text)
      }
      :read => {
        _ = after.conversations.update(latest, row => row.read_through = row.last_message)
        ("ann", 0)
      }
      :be_answered => {
        _ = after.append(latest, reply("gus"))
        ("gus", 0)
      }
      :start_as_other => {
        open(edit after, "c{i}", "bo")
        _ = after.append("c{i}", question("bo", "Why?"))
        ("bo", 0)
      }
    }

    is_saved = added == 0 or total + added <= 5_000_000
    expect broken_rule(state, user_id, edited => edited = copy after)
      == if is_saved {
        ""
      } else {
        "That would take you over the limit on how much you can write."
      }

    if not is_saved { continue }
    state = after
    total += added
    if step is :start(_, _) { latest = "c{i}" }
  }
}
