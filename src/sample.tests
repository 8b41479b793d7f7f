// A small State, for the tests that break its rules on purpose.
import server/saved_state
import ./state {
  agent_role, AgentReply, Conversation, Fix, Message, Passage, Person, State, Usage, UsageKey,
  Version,
}
import ./template { Line }
import ./tracking { Span, Trace, Tracking }

pub fn person(name: Str) -> Person { Person { id: name, name } }

pub fn key() -> UsageKey { ("c", 1, 0) }

pub fn version(lines: [Str], fix: Fix? = none) -> Version {
  Version {
    author: person("gus"),
    at: Moment.epoch(),
    lines: lines.map(line => Line.parse(line)),
    fix,
  }
}

// Ann has the conversation "c", and there's a passage "p".
pub fn saved() -> State {
  var sample = State {}
  conversation = Conversation { customer: person("ann"), subject: "Help", updated: Moment.epoch() }
  sample.conversations.insert("c", conversation)
  sample.passages.insert("p", Passage { title: "Building", latest: 1 })
  sample.versions.insert(("p", 1), version([`quota {{project}}`, `cd {{user}}`, "make", "ls"]))
  sample
}

// Gus removed the first line, kept the second, edited the third and kept the last.
pub fn usage() -> Usage {
  traces = List.filled_by(3, i => {
    Trace { span: Span { start: i + 1, end: i + 2 }, line: i + 1, is_edited: i == 1 }
  })

  details: template.Details = Map.of_pairs([("user", "ann"), ("project", "astro")])
  tracked = Tracking { details, confirmed: ["user"], traces }
  Usage { passage: "p", version: 1, agent: person("gus"), tracking: tracked, drafted_from: 1 }
}

pub fn send(edit sample: State, used: Usage, edited: Str = "make -j") {
  reply = AgentReply { agent: person("gus"), text: "cd ann\n{edited}\nls" }
  number = sample.append("c", Message { at: Moment.epoch(), body: :reply(reply) })
  sample.usages.insert(("c", number, 0), used)
}

// After that reply, the first line was split, and the next two were corrected.
pub fn corrected(second: Str = `cd /work/{{user}}`, third: Str = "make all") -> State {
  var sample = saved()
  send(edit sample, usage())
  lines: [Str] = ["id", `quota {{project}}`, second, third, "ls"]
  sample.versions.insert(("p", 2), version(lines, Fix {
    reason: "A slip",
    starts: [0, 2, 3, 4, 5],
  }))

  sample.passages.put("p", Passage { title: "Building", latest: 2, sweep_at: Moment.epoch() })
  sample
}

// The usage, once it has been through that correction.
pub fn moved_on() -> Usage {
  var moved = Usage { ..usage(), version: 2 }
  for edit trace in moved.tracking.traces {
    trace.span = Span { start: trace.span.start + 1, end: trace.span.end + 1 }
  }

  moved
}

// After that reply, the second and third lines were reworded instead.
pub fn reworded() -> State {
  var sample = saved()
  send(edit sample, usage())
  sample.versions.insert(("p", 2), version([
    `quota {{project}}`,
    `cd /work/{{user}}`,
    "gmake",
    "ls",
  ]))
  sample.passages.put("p", Passage { title: "Building", latest: 2, sweep_at: Moment.epoch() })
  sample
}

pub fn past_rewording() -> Usage {
  var moved = Usage { ..usage(), version: 2 }
  for edit trace in moved.tracking.traces[..2] { trace.is_reworded = true }
  moved
}

// The first rule that refuses this edit by `user_id`, or "" if it's allowed. Gus is an agent.
pub fn broken_rule(before: State, user_id: Str, make_edit: fn(edit State)) -> Text {
  role = if user_id == "gus" { agent_role } else { 0 }
  var after = copy before, tx = saved_state.fake_tx(user_id, Moment.epoch(), role)
  make_edit(edit after)
  saved_state.run_rules(before, after, edit tx)
  tx.broken_rule.map(broken => "{broken}") else ""
}
