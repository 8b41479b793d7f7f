// The background work that takes a passage's corrections to the replies that used it.
//
// Each usage records the version that it has caught up with, and moves on in the same change that
// saves its corrections. So none is lost or sent twice, wherever the server stops.
import server/http
import server/jobs
import server/saved_state { Tx }
import ./delivery
import ./revision
import ./state {
  database, Excerpt, Finding, Outcome, Place, Reason, Review, State, TraceKey, Usage, UsageKey,
}
import ./tracking { Span }
import ./verdict { Change, Verdict }

pub fn start(edit router: http.Router<Text>) {
  router.background(() => jobs.when_due(database, s => s.passages.times(it => it.sweep), sweep))
}

// Other writers wait for a step, so it ends after this many usages or corrected lines.
const usages_per_step = 100
const lines_per_step = 300

// The usages that a correction has yet to reach, with the furthest behind first.
fn waiting(state: State, passage: Str) -> List<UsageKey> {
  latest = state.passages.get(passage)?.latest else panic("a row that's due is there")
  behind = state.usages.all_by(it => it.version).under(passage).before((passage, latest))
  behind.limit(usages_per_step).keys()
}

fn sweep(edit state: State, edit tx: Tx, passage: Str) {
  var lines = 0
  for key in waiting(state, passage) {
    lines += advance(edit state, edit tx, key)
    if lines >= lines_per_step { break }
  }

  next = if waiting(state, passage).is_empty() { none } else { some(tx.now + 1ms) }
  _ = state.passages.update(passage, row => row.sweep_at = next)
}

// Takes a usage to its passage's next version, and returns how many of its lines that changed.
fn advance(edit state: State, edit tx: Tx, key: UsageKey) -> Int {
  var usage = state.usage(key)
  faulty = state.version(usage.passage, usage.version)
  usage.version += 1
  fixed = state.version(usage.passage, usage.version)
  fix = fixed.fix else panic("every version but the first has a fix")

  var changed = 0
  for i in 0..usage.tracking.traces.size {
    trace = usage.tracking.traces[i]
    span = revision.follow(trace.span, fix.starts)
    usage.tracking.traces[i].span = span
    change = verdict.change_for(usage.tracking, trace.span.of(faulty.lines), span.of(fixed.lines))
      else continue

    changed += 1
    settle(edit state, edit tx, (key.0, key.1, key.2, i), usage, trace.span, change, fix.reason)
  }

  state.usages.put(key, usage)
  changed
}

// Sends one trace's correction, or hands it to the agent. `usage` has moved on already, and
// `old_span` is where the trace was in the version before.
fn settle(
  edit state: State,
  edit tx: Tx,
  key: TraceKey,
  usage: Usage,
  old_span: Span,
  change: Change,
  reason: Reason,
) {
  (conversation, reply, _, position) = key
  trace = usage.tracking.traces[position]
  place = Place { conversation, reply, line: trace.line }

  // An open review is out of date now. Its id goes with it, so that it can't be answered.
  outdated = state.reviews.find(it => it.trace, key)
  if outdated is some((id, _)) { state.reviews.remove(id) }

  decided = verdict.judge(trace, change, delivery.current_wording(state, place))
  finding = Finding { place, outcome: outcome_of(decided) }
  state.findings.insert((usage.passage, usage.version, tx.new_id()), finding)
  match decided {
    :send => _ = delivery.deliver(edit state, place, change.fixed, reason, none, tx.now)
    :already_right => {}
    :ask_agent(doubt) => state.reviews.insert(tx.new_id(), Review {
      trace: key,
      place,
      agent: usage.agent,
      reason,
      doubt,
      faulty: if outdated is some((_, review)) {
        review.faulty
      } else {
        Excerpt { version: usage.version - 1, span: old_span }
      },
      fixed: Excerpt { version: usage.version, span: trace.span },
      at: tx.now,
    })
  }
}

table outcome_of(decided: Verdict) -> Outcome {
  :send          => :sent
  :already_right => :already_right
  :ask_agent(_)  => :returned_to_agent
}
