// What `State.rules` asks of a usage: that it's true to its reply, and then goes through each of
// its passage's corrections in turn. None of this calls the code that it checks.
import server/saved_state { Tx }
import ./state { position_of, usage_of, Passage, State, Usage, UsageKey }
import ./tracking { Span, Trace }

pub fn check_usages(before: State, after: State, edit tx: Tx) {
  usages_are_true = after.usages.all_changes(before.usages, (key, was, now) => {
    was is not none or (now is some(usage) and is_true_to_reply(before, after, key, usage))
  })

  tx.guard_rule("a usage is of the latest version, and true to its reply", usages_are_true)

  usages_move_on = after.usages.all_changes(before.usages, (_, was, now) => {
    usage = was else return true
    now is some(next) and moves_on(after, usage, next)
  })

  tx.guard_rule("a usage only moves on to the next version", usages_move_on)
}

pub fn check_sweep(before: State, after: State, edit tx: Tx) {
  never_goes_back = after.passages.all_changes(before.passages, (_, was, now) => {
    keeps_its_place(before, after, was, now)
  })

  tx.guard_rule("the sweep resumes where it stopped", never_goes_back)

  all_are_swept = after.passages.all_changes(before.passages, (id, _, now) => {
    now is some(passage) and is_swept(after, id, passage)
  })

  tx.guard_rule("a passage is swept until every usage has caught up", all_are_swept)
}

// A usage is saved with its reply. The lines that it says were kept are there, with its details.
fn is_true_to_reply(before: State, after: State, key: UsageKey, usage: Usage) -> Bool {
  (id, number, _) = key
  some(:reply(reply)) = after.messages.get((id, number))?.body else return false
  if before.messages.has((id, number)) or reply.agent != usage.agent { return false }
  if after.passages.get(usage.passage)?.latest != some(usage.version) { return false }
  if usage.drafted_from != some(usage.version) { return false }

  (sent, lines) = (reply.text.lines(), after.version(usage.passage, usage.version).lines)
  var kept_blanks = Set<Text>()
  for Trace { span, line, is_edited, is_reworded, stray_since } in usage.tracking.traces {
    if span.end != span.start + 1 or span.end > lines.size { return false }
    if not (1 <= line <= sent.size) or is_reworded or stray_since is not none { return false }
    if is_edited { continue }
    if sent[line - 1] != lines[span.start].fill(usage.tracking.details) { return false }
    for name in lines[span.start].blanks() { kept_blanks.add(name) }
  }

  usage.tracking.confirmed.all(name => kept_blanks.has(name) and usage.tracking.details.has(name))
}

// `was`, with the traces that `now` has gained. Returns none unless each is of a stray that the
// next correction found, from one line that this changes.
pub fn with_strays(state: State, was: Usage, now: Usage) -> Usage? {
  (known, traces) = (was.tracking.traces.size, now.tracking.traces)
  if traces.size <= known { return was }
  next = try state.versions.get((was.passage, was.version + 1))
  (starts, lines) = ((try next.fix).starts, state.version(was.passage, was.version).lines)

  // The lines that are corrected, by where `now` has them. Withdrawn ones may share a place.
  var corrected = Map<Span, Span>()
  for i in 0..lines.size {
    (span, followed) =
      (Span { start: i, end: i + 1 }, Span { start: starts[i], end: starts[i + 1] })
    if span.of(lines) == followed.of(next.lines) { continue }
    corrected[if now.version == was.version { span } else { followed }] = span
  }

  var grown = copy was
  for trace in traces[known..] {
    if trace.stray_since != some(was.version + 1) { return none }
    grown.tracking.traces.push(Trace { ..trace, span: try corrected.get(trace.span) })
  }

  grown
}

// Apart from gaining such traces, all that changes is the version, by one, and where that version
// has each trace's lines. Or, if it's a rewording, the traces of the lines that it changed are
// marked.
fn moves_on(state: State, was: Usage, now: Usage) -> Bool {
  next = state.versions.get((was.passage, was.version + 1)) else return false
  var expected = with_strays(state, was, now) else return false
  if now.version == was.version { return now == expected and now != was }
  expected.version += 1
  fix = next.fix else {
    lines = state.version(was.passage, was.version).lines
    is_same = List.filled_by(lines.size, i => next.lines[i] == lines[i])
    for edit trace in expected.tracking.traces {
      for i in trace.span.start..trace.span.end {
        if not is_same[i] { trace.is_reworded = true }
      }
    }

    return now == expected
  }

  for edit trace in expected.tracking.traces {
    trace.span = Span { start: fix.starts[trace.span.start], end: fix.starts[trace.span.end] }
  }

  now == expected
}

// How many of a usage's traces the correction after its version has reached.
pub fn traces_reached(passage: Passage?, key: UsageKey) -> Int {
  if passage?.resume_at is some(at) and usage_of(at) == key { position_of(at) } else { 0 }
}

// A usage that a step ended in is either finished or taken further, and so is never begun again.
fn keeps_its_place(before: State, after: State, was: Passage?, now: Passage?) -> Bool {
  stopped_at = was?.resume_at else return true
  key = usage_of(stopped_at)
  traces_reached(now, key) >= position_of(stopped_at)
    or after.usages.get(key)?.version != before.usages.get(key)?.version
}

// The sweep doesn't rest while a usage is behind.
fn is_swept(state: State, id: Str, passage: Passage) -> Bool {
  behind = state.usages.all_by(it => it.version).under(id).before((id, passage.latest))
  passage.sweep_at is not none or behind.limit(1).keys().is_empty()
}
