import ./sample
import ./state { AgentReply, Fix, Message, Passage, Version }
import ./template { Line }
import ./tracking { Span, Tracking }

// A version's time in milliseconds, its lines, and where each of the last one's lines went.
type Saved = (Int, Text, List<Size>)

fn save(edit stored: State, passage: Str, versions: [Saved]) {
  stored.passages.insert(passage, Passage { title: "Jobs", latest: versions.size })
  for i, (at, text, starts) in versions {
    stored.versions.insert((passage, i + 1), Version {
      author: sample.person("gus"),
      at: Moment.from_ms(at),
      lines: text.lines().map(Line.parse),
      fix: if i == 0 { none } else { Fix { reason: "A slip", starts } },
    })
  }
}

fn usage_of(passage: Str, version: Int, drafted_from: Int?) -> Usage {
  tracked = Tracking {
    details: Map.of_pairs([("user", "{passage}-ann")]),
    confirmed: [],
    traces: [],
  }

  Usage { passage, version, drafted_from, agent: sample.person("gus"), tracking: tracked }
}

// The first of `usages` is the one that's being corrected.
fn recalled(take stored: State, sent_at: Int, text: Str, usages: [Usage]) -> Draft? {
  reply = AgentReply { agent: sample.person("gus"), text }
  number = stored.append("c", Message { at: Moment.from_ms(sent_at), body: :reply(reply) })
  for i, usage in usages { stored.usages.insert(("c", number, i), usage) }
  recall(stored, ("c", number, 0), usages[0])
}

fn edit_of(position: Size, line: Int) -> Trace {
  Trace { span: Span { start: position, end: position + 1 }, line, is_edited: true }
}

// The wording that was drafted, for a reply that has caught up with `version`.
fn drafted(times: [Int; 4], sent_at: Int, version: Int, drafted_from: Int?) -> Text? {
  var stored = sample.saved()
  save(edit stored, "q", List.filled_by(4, i => (times[i], "v{i + 1}", [0, 1])))
  draft = try recalled(stored, sent_at, "Hi", [usage_of("q", version, drafted_from)])
  draft.sentences.keys().join("|")
}

test drafted {
  [10, 20, 30, 40], 10, 3, none    => some("v1")
  [10, 20, 30, 40], 25, 3, none    => some("v2")
  [10, 20, 30, 40], 35, 3, none    => some("v3")
  [10, 20, 30, 40], 20, 1, none    => some("v1")
  [10, 20, 30, 40], 20, 2, none    => none
  [10, 20, 30, 40], 5, 2, none     => none
  [10, 30, 20, 40], 25, 3, none    => none
  [10, 30, 20, 40], 20, 3, some(2) => some("v2")
}

fn two_passages() -> State {
  var stored = sample.saved()
  save(edit stored, "q", [
    (10, "Old one.\nOwn. Mine.", []),
    (20, "SourceLine one.\nOwn. Mine.", [0, 1, 2]),
    (40, "Split one.\nSplit two.\nOwn. Mine again.", [0, 2, 3]),
    (50, "Next one.\nSplit two.\nOwn. Mine at last.", [0, 1, 2, 3]),
    (60, "Later one.\nSplit two.\nOwn. Mine at last.", [0, 1, 2, 3]),
  ])

  save(edit stored, "r", [(10, `For {{user}}.`, []), (70, "Latest.", [0, 1])])
  stored
}

test "a draft has each passage's sentences, and what its other lines have been since" {
  sent = "  Own.  For r-ann. SourceLine one.\nOwn. Hello.\nOwn. Split two.\nFor q-ann.\nOwn"
  usages = [usage_of("q", 3, each(some(2), none)), usage_of("r", 1, 1)]
  draft = recalled(two_passages(), 30, sent, usages) else panic("it can be told")
  expect [1, 2, 3, 4, 5].filter(line => draft.has_all_of(edit_of(2, line))) == [1]

  for text in ["Hello", "SourceLine", "Split one", "Next one", "r-ann", "Latest"] {
    expect draft.has_elsewhere(edit_of(2, 1), text)
  }

  for text in ["Mine", "Old one", "Later one", "Own.  For"] {
    expect not draft.has_elsewhere(edit_of(2, 1), text)
  }
}

test "a passage that's named twice has two of each line" {
  draft = recalled(two_passages(), 30, "Own.", List.filled(2, usage_of("q", 3, 2)))
  expect draft?.has_elsewhere(edit_of(2, 1), "Mine") == some(true)
}

test "there's no draft unless it can be told for every passage" {
  expect recalled(two_passages(), 70, "Own.", [usage_of("q", 3, 2), usage_of("r", 2, none)]) is none
}

test "there's no draft if the times point to a version whose lines aren't those that were traced" {
  var usage = usage_of("q", 3, none)
  usage.tracking.traces.push(Trace { span: Span { start: 0, end: 2 }, line: 1, is_edited: true })
  expect recalled(two_passages(), 30, "Own.", [usage]) is not none
  expect recalled(two_passages(), 45, "Own.", [usage]) is none
}
