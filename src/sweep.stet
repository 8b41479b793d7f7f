// The background work that takes a passage's corrections to the replies that used it.
//
// Each usage records the version that it has caught up with, and moves on in the same change that
// saves the last of its corrections. A step that ends partway through one saves where it got to. So
// none is lost or sent twice, wherever the server stops.
import server/http
import server/jobs
import server/saved_state { Tx }
import ./batch
import ./correcting { Correcting }
import ./delivery
import ./drafts { Draft }
import ./state {
  database, place_in, position_of, trace_key, usage_of, Excerpt, MessageKey, Outcome, Place,
  Recipient, Review, State, TraceKey, Usage, UsageKey,
}
import ./strays
import ./template { Line }
import ./tracking { Trace }
import ./verdict { Change, Verdict }

pub type Count = Size where it > 0

// Other writers wait for a step, so it ends after this many usages or corrected lines, or this much
// effort. One of effort is about the time that it takes to follow a trace into the next version.
// A usage may have 200,000 traces, since each line of a reply may be an edit of many.
pub data Pace {
  usages: Count = 100,
  effort: Count = 20_000,
  lines: Count = 300,
  pause: Duration = 1ms,
}

// What's left of a step's Pace.
data Budget { effort: Int, lines: Int }

fn Budget.is_spent(self) -> Bool { @effort <= 0 or @lines <= 0 }

// A correction to an edited line reads its reply's whole draft, and may save a wording that's as
// long. So it counts as one more line for each this many bytes of that.
const bytes_per_line = 50_000

fn lines_per_correction(draft: Draft?) -> Count { 1 + (draft?.size() else 0) / bytes_per_line }

pub fn start(edit router: http.Router<Text>, pace: Pace) {
  router.background(() => {
    jobs.when_due(
      database,
      s => s.passages.times(it => it.sweep),
      (state, tx, passage) => sweep(edit state, edit tx, passage, pace),
    )
  })
}

// The usages that a correction has yet to reach, with the furthest behind first.
fn waiting(state: State, passage: Str, limit: Count) -> List<UsageKey> {
  latest = state.passages.get(passage)?.latest else panic("a row that's due is there")
  behind = state.usages.all_by(it => it.version).under(passage).before((passage, latest))
  behind.limit(limit).keys()
}

// A passage has room for one `resume_at`, so that usage is finished before any other is begun.
fn in_turn(take keys: List<UsageKey>, resume_at: TraceKey?) -> List<UsageKey> {
  begun = usage_of(resume_at else return keys)
  [begun] + keys.filter(key => key != begun)
}

fn sweep(edit state: State, edit tx: Tx, passage: Str, pace: Pace) {
  spec saved = (old state).passages.row(passage)?.resume_at

  // A step begins with the usage that the last one ended in, and doesn't come back to it.
  claim before advance(_, _, key, resume_at, _) {
    resume_at == saved
      and if saved is some(at) { (key == usage_of(at)) == (advance.calls.size == 0) }
  }

  // It ends at the first usage that it can't finish, and saves that place and no other.
  claim before advance(_, _, _, _, _) {
    every advance(_, _, _, _, _) returned stop { stop is none }
  }

  claim if saved is not none { advance called }
  claim if last advance returned stop and state.passages.row(passage) is some(row) {
    row.resume_at == stop
  }

  // The proofs of the rules on who may send a message rest on this.
  claim adds_only_automatic(old state, state)

  resume_at = state.passages.get(passage)?.resume_at
  var budget = Budget { effort: pace.effort, lines: pace.lines }, stopped_at: TraceKey? = none
  for key in in_turn(waiting(state, passage, pace.usages), resume_at) {
    stopped_at = advance(edit state, edit tx, key, resume_at, edit budget)
    if budget.is_spent() { break }
  }

  next = if waiting(state, passage, 1).is_empty() { none } else { some(tx.now + pace.pause) }
  _ = state.passages.update(passage, row => {
    row.sweep_at = next
    row.resume_at = stopped_at
  })
}

// Takes a usage to its passage's next version, or else returns the trace that the step ended at.
fn advance(
  edit state: State,
  edit tx: Tx,
  key: UsageKey,
  resume_at: TraceKey?,
  edit budget: Budget,
) -> TraceKey? {
  spec is_rewording = (old state).usages.row(key) is some(at_start)
    and (old state).versions.row((at_start.passage, at_start.version + 1)) is some(next)
    and next.fix is none

  // A rewording changes nothing but the usage, so there's no message, review or recipient.
  claim if is_rewording {
    result is none and identical(state, State { ..old state, usages: state.usages })
  }

  // A correction begins where the last step ended, if that was in this usage, or else with a search
  // for strays. It covers all the rest of the traces, and those that the search found.
  claim before batch.next(from, size, _, _) {
    from == if resume_at is some(at) and usage_of(at) == key { position_of(at) } else { 0 }
      and (old state).usages.row(key) is some(was)
      and if from == 0 {
        last strays.find returned search and size == was.tracking.traces.size + search.traces.size
      } else {
        size == was.tracking.traces.size
      }
  }

  // It settles each trace of that batch once, and no other, and returns where the batch ends.
  claim batch.next.calls.size == if is_rewording { 0 } else { 1 }
  claim before settle(_, _, trace, _, change, _, _) {
    usage_of(trace) == key
      and last batch.next returned picked
      and picked.changes.get(settle.calls.size) is some((position, picked_change))
      and position == position_of(trace)
      and picked_change == change
  }

  claim if not is_rewording {
    last batch.next returned picked
      and settle.calls.size == picked.changes.size
      and if picked.stops_at is some(stop) {
        result is some(at) and usage_of(at) == key and position_of(at) == stop
      } else {
        result is none
      }
  }

  // The usage moves on just when it's finished, and otherwise the step is full.
  claim state.usages.differs_only_at(old state.usages, key)
  claim (old state).usages.row(key) is some(was)
    and state.usages.row(key) is some(now)
    and now.version == was.version + if result is none { 1 } else { 0 }

  claim result is none or budget.lines <= 0
  claim adds_only_automatic(old state, state)

  var usage = state.usage(key)
  faulty = state.version(usage.passage, usage.version)
  fixed = state.version(usage.passage, usage.version + 1)
  if fixed.fix is some(fix) {
    correcting = Correcting { faulty: faulty.lines, fixed: fixed.lines, fix, at: fixed.at }
    from = first_unsettled(key, resume_at)

    // This comes first, so that what the correction itself puts in a line isn't taken for a stray.
    if from == 0 {
      add_strays(edit state, key, edit usage, correcting, edit budget)
    }

    stops_at = settle_batch(edit state, edit tx, key, usage, correcting, from, edit budget)
    if stops_at is some(position) { return trace_key(key, position) }
    for edit trace in usage.tracking.traces { trace.span = correcting.follow(trace.span) }
  } else {
    mark_reworded(edit usage.tracking.traces, faulty.lines, fixed.lines)
  }

  usage.version += 1
  budget.effort -= usage.tracking.traces.size
  state.usages.put(key, usage)
  none
}

// Each message is as it was, or else is a new correction under nobody's name.
spec fn adds_only_automatic(before: State, after: State) -> Bool {
  every key: MessageKey {
    identical(after.messages.row(key), before.messages.row(key))
      or (before.messages.row(key) is none
        and after.messages.row(key)?.body is some(:correction(correction))
        and correction.agent is none)
  }
}

// The position of the usage's first trace that no earlier step has settled.
fn first_unsettled(key: UsageKey, resume_at: TraceKey?) -> Int {
  if resume_at is some(at) and usage_of(at) == key { position_of(at) } else { 0 }
}

// Gives the usage a trace for each stray. They're saved at once, since the step may end partway.
fn add_strays(
  edit state: State,
  key: UsageKey,
  edit usage: Usage,
  correcting: Correcting,
  edit budget: Budget,
) {
  search = strays.find(state, key, usage, correcting)
  budget.effort -= search.effort
  if search.traces.is_empty() { return }
  usage.tracking.traces.extend(search.traces)
  state.usages.put(key, usage)
}

// Settles as many of the corrected traces as the budget has room for, starting at `from`. Returns
// the position to go on from, if any are left.
fn settle_batch(
  edit state: State,
  edit tx: Tx,
  key: UsageKey,
  usage: Usage,
  correcting: Correcting,
  from: Int,
  edit budget: Budget,
) -> Size? {
  traces = usage.tracking.traces
  draft = if needs_draft(traces[from..], correcting) {
    drafts.recall(state, key, usage)
  } else {
    none
  }

  weight = lines_per_correction(draft)
  picked = batch.next(from, traces.size, budget.lines.ceil_div(weight), i => {
    span = traces[i].span
    verdict.change_for(usage.tracking, traces[i], correcting.was(span), correcting.now(span))
  })

  for (i, change) in picked.changes {
    settle(edit state, edit tx, trace_key(key, i), usage, change, correcting, draft)
  }

  budget.lines -= picked.changes.size * weight
  budget.effort -= draft?.effort else 0
  picked.stops_at
}

// A kept line is corrected whole, so it doesn't matter what else was drafted.
fn needs_draft(traces: [Trace], correcting: Correcting) -> Bool {
  traces.any(trace => trace.counts_as_edited() and correcting.changes(trace.span))
}

// Nobody is told of a rewording, but a later correction has to know of it.
fn mark_reworded(edit traces: [Trace], was: [Line], now: [Line]) {
  is_changed = List.filled_by(was.size, i => was[i] != now[i])
  for edit trace in traces {
    if is_changed[trace.span.start..trace.span.end].has(true) { trace.is_reworded = true }
  }
}

// Sends one trace's correction, or hands it to the agent. `usage` is still at the faulty version.
fn settle(
  edit state: State,
  edit tx: Tx,
  key: TraceKey,
  usage: Usage,
  change: Change,
  correcting: Correcting,
  draft: Draft?,
) {
  trace = usage.tracking.traces[position_of(key)]
  place = place_in(usage_of(key), trace.line)
  (version, reason) = (usage.version + 1, correcting.fix.reason)

  was_reviewed =
    trace.counts_as_edited() and has_earlier_review(state, place, usage.passage, version)
  current = delivery.current_wording(state, place)
  decided = verdict.judge(trace, version, change, current, was_reviewed, draft)
  outcome = outcome_of(decided) else return
  state.recipients.insert((usage.passage, version, tx.new_id()), Recipient { place, outcome })

  // An open review is out of date now. Its id goes with it, so that it can't be answered.
  outdated = state.reviews.find(it => it.trace, key)
  if outdated is some((id, _)) { state.reviews.remove(id) }

  match decided {
    :send(now) => _ = delivery.deliver(edit state, place, now, reason, none, tx.now)
    :already_right | :never_sent => {}
    :ask_agent(doubt) => state.reviews.insert(tx.new_id(), Review {
      trace: key,
      place,
      agent: usage.agent,
      reason,
      doubt,
      faulty: if outdated is some((_, review)) {
        review.faulty
      } else {
        Excerpt { version: usage.version, span: trace.span }
      },
      fixed: Excerpt { version, span: correcting.follow(trace.span) },
      at: tx.now,
    })
  }
}

// Whether any correction but the one that made that version has given the line a review. Recipients
// are in the order of their corrections, so if there's another it's at one end.
fn has_earlier_review(state: State, place: Place, passage: Str, version: Int) -> Bool {
  reviewed = state.recipients.all_with_key(it => it.reviewed, place)
  ends = reviewed.limit(1).keys() + reviewed.reversed().limit(1).keys()
  ends.any(((by_passage, by_version, _)) => by_passage != passage or by_version != version)
}

table outcome_of(decided: Verdict) -> Outcome? {
  :send(_)       => :sent
  :already_right => :already_right
  :never_sent    => none
  :ask_agent(_)  => :returned_to_agent
}
