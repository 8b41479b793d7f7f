// The background work that takes a passage's corrections to the replies that used it.
//
// Each usage records the version that it has caught up with, and moves on in the same change that
// saves the last of its corrections. A step that ends partway through one saves where it got to. So
// none is lost or sent twice, wherever the server stops.
import server/http
import server/jobs
import server/saved_state { Tx }
import ./delivery
import ./revision
import ./state {
  database, Excerpt, Finding, Outcome, Place, Reason, Review, State, TraceKey, Usage, UsageKey,
}
import ./tracking { Span }
import ./verdict { Change, Verdict }

pub type Count = Size where it > 0

// Other writers wait for a step, so it ends after this many usages, traces or corrected lines.
// One usage may have 100,000 traces, since each line of a reply may be an edit of many.
pub data Pace {
  usages: Count = 100,
  traces: Count = 20_000,
  lines: Count = 300,
  pause: Duration = 1ms,
}

pub fn start(edit router: http.Router<Text>, pace: Pace) {
  router.background(() => {
    jobs.when_due(
      database,
      s => s.passages.times(it => it.sweep),
      (state, tx, passage) => { sweep(edit state, edit tx, passage, pace) },
    )
  })
}

// What a step has done so far.
data Work { traces: Int = 0, lines: Int = 0 }

// The usages that a correction has yet to reach, with the furthest behind first.
fn waiting(state: State, passage: Str, limit: Count) -> List<UsageKey> {
  latest = state.passages.get(passage)?.latest else panic("a row that's due is there")
  behind = state.usages.all_by(it => it.version).under(passage).before((passage, latest))
  behind.limit(limit).keys()
}

// A passage has room for one `resume_at`, so that usage is finished before any other is begun.
fn in_turn(take keys: List<UsageKey>, resume_at: TraceKey?) -> List<UsageKey> {
  (id, reply, source, _) = resume_at else return keys
  begun: UsageKey = (id, reply, source)
  [begun] + keys.filter(key => key != begun)
}

fn sweep(edit state: State, edit tx: Tx, passage: Str, pace: Pace) {
  resume_at = state.passages.get(passage)?.resume_at
  var work = Work {}, stopped_at: TraceKey? = none
  for key in in_turn(waiting(state, passage, pace.usages), resume_at) {
    stopped_at = advance(edit state, edit tx, key, resume_at, pace, edit work)
    if work.lines >= pace.lines or work.traces >= pace.traces { break }
  }

  next = if waiting(state, passage, 1).is_empty() { none } else { some(tx.now + pace.pause) }
  _ = state.passages.update(passage, row => {
    row.sweep_at = next
    row.resume_at = stopped_at
  })
}

// Takes a usage to its passage's next version, or else returns the trace that the step ended at.
fn advance(
  edit state: State,
  edit tx: Tx,
  key: UsageKey,
  resume_at: TraceKey?,
  pace: Pace,
  edit work: Work,
) -> TraceKey? {
  var usage = state.usage(key)
  faulty = state.version(usage.passage, usage.version)
  usage.version += 1
  fixed = state.version(usage.passage, usage.version)
  fix = fixed.fix else panic("every version but the first has a fix")

  settled = if resume_at is some((id, reply, source, i)) and (id, reply, source) == key {
    i
  } else {
    0
  }

  for i in 0..usage.tracking.traces.size {
    trace = usage.tracking.traces[i]
    span = revision.follow(trace.span, fix.starts)
    usage.tracking.traces[i].span = span
    if i < settled { continue }
    change = verdict.change_for(usage.tracking, trace.span.of(faulty.lines), span.of(fixed.lines))
      else continue

    trace_key = (key.0, key.1, key.2, i)
    if work.lines >= pace.lines { return trace_key }
    work.lines += 1
    settle(edit state, edit tx, trace_key, usage, trace.span, change, fix.reason)
  }

  work.traces += usage.tracking.traces.size
  state.usages.put(key, usage)
  none
}

// Sends one trace's correction, or hands it to the agent. `usage` has moved on already, and
// `old_span` is where the trace was in the version before.
fn settle(
  edit state: State,
  edit tx: Tx,
  key: TraceKey,
  usage: Usage,
  old_span: Span,
  change: Change,
  reason: Reason,
) {
  (conversation, reply, _, position) = key
  trace = usage.tracking.traces[position]
  place = Place { conversation, reply, line: trace.line }

  // An open review is out of date now. Its id goes with it, so that it can't be answered.
  outdated = state.reviews.find(it => it.trace, key)
  if outdated is some((id, _)) { state.reviews.remove(id) }

  decided = verdict.judge(trace, change, delivery.current_wording(state, place))
  finding = Finding { place, outcome: outcome_of(decided) }
  state.findings.insert((usage.passage, usage.version, tx.new_id()), finding)
  match decided {
    :send => _ = delivery.deliver(edit state, place, change.fixed, reason, none, tx.now)
    :already_right => {}
    :ask_agent(doubt) => state.reviews.insert(tx.new_id(), Review {
      trace: key,
      place,
      agent: usage.agent,
      reason,
      doubt,
      faulty: if outdated is some((_, review)) {
        review.faulty
      } else {
        Excerpt { version: usage.version - 1, span: old_span }
      },
      fixed: Excerpt { version: usage.version, span: trace.span },
      at: tx.now,
    })
  }
}

table outcome_of(decided: Verdict) -> Outcome {
  :send          => :sent
  :already_right => :already_right
  :ask_agent(_)  => :returned_to_agent
}
