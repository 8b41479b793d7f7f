// The background work that takes a passage's corrections to the replies that used it.
//
// Each usage records the version that it has caught up with, and moves on in the same change that
// saves the last of its corrections. A step that ends partway through one saves where it got to. So
// none is lost or sent twice, wherever the server stops.
import server/http
import server/jobs
import server/saved_state { Tx }
import ./batch
import ./delivery
import ./drafts { Draft }
import ./revision
import ./state {
  database, place_in, position_of, trace_key, usage_of, Excerpt, Fix, Outcome, Place, Recipient,
  Review, State, TraceKey, Usage, UsageKey,
}
import ./strays { Correcting }
import ./template { Line }
import ./tracking { Trace }
import ./verdict { Change, Verdict }

pub type Count = Size where it > 0

// Other writers wait for a step, so it ends after this many usages, traces or corrected lines.
// One usage may have 200,000 traces, since each line of a reply may be an edit of many. The lines
// that are followed to recall a draft count as traces, and so does the search for strays.
pub data Pace {
  usages: Count = 100,
  traces: Count = 20_000,
  lines: Count = 300,
  pause: Duration = 1ms,
}

// A correction to an edited line reads its reply's whole draft, and may save a wording that's as
// long. So it counts as one more line for each this many bytes of that.
const bytes_per_line = 50_000

pub fn start(edit router: http.Router<Text>, pace: Pace) {
  router.background(() => {
    jobs.when_due(
      database,
      s => s.passages.times(it => it.sweep),
      (state, tx, passage) => sweep(edit state, edit tx, passage, pace),
    )
  })
}

// What a step has done so far.
data Work { traces: Int = 0, lines: Size = 0 }

// The usages that a correction has yet to reach, with the furthest behind first.
fn waiting(state: State, passage: Str, limit: Count) -> List<UsageKey> {
  latest = state.passages.get(passage)?.latest else panic("a row that's due is there")
  behind = state.usages.all_by(it => it.version).under(passage).before((passage, latest))
  behind.limit(limit).keys()
}

// A passage has room for one `resume_at`, so that usage is finished before any other is begun.
fn in_turn(take keys: List<UsageKey>, resume_at: TraceKey?) -> List<UsageKey> {
  begun = usage_of(resume_at else return keys)
  [begun] + keys.filter(key => key != begun)
}

fn sweep(edit state: State, edit tx: Tx, passage: Str, pace: Pace) {
  spec saved = (old state).passages.row(passage)?.resume_at

  // A step begins with the usage that the last one ended in, and doesn't come back to it.
  claim before advance(_, _, key, resume_at, _, _) {
    resume_at == saved
      and if saved is some(at) { (key == usage_of(at)) == (advance.calls.size == 0) }
  }

  // It ends at the first usage that it can't finish, and saves that place and no other.
  claim before advance(_, _, _, _, _, _) {
    every advance(_, _, _, _, _, _) returned stop { stop is none }
  }

  claim if saved is not none { advance called }
  claim if last advance returned stop and state.passages.row(passage) is some(row) {
    row.resume_at == stop
  }

  resume_at = state.passages.get(passage)?.resume_at
  var work = Work {}, stopped_at: TraceKey? = none
  for key in in_turn(waiting(state, passage, pace.usages), resume_at) {
    stopped_at = advance(edit state, edit tx, key, resume_at, pace, edit work)
    if work.lines >= pace.lines or work.traces >= pace.traces { break }
  }

  next = if waiting(state, passage, 1).is_empty() { none } else { some(tx.now + pace.pause) }
  _ = state.passages.update(passage, row => {
    row.sweep_at = next
    row.resume_at = stopped_at
  })
}

// Takes a usage to its passage's next version, or else returns the trace that the step ended at.
fn advance(
  edit state: State,
  edit tx: Tx,
  key: UsageKey,
  resume_at: TraceKey?,
  pace: Pace,
  edit work: Work,
) -> TraceKey? {
  spec is_rewording = (old state).usages.row(key) is some(at_start)
    and (old state).versions.row((at_start.passage, at_start.version + 1)) is some(next)
    and next.fix is none

  // A rewording changes nothing but the usage, so there's no message, review or recipient.
  claim if is_rewording {
    result is none and identical(state, State { ..old state, usages: state.usages })
  }

  // A correction begins where the last step ended, if that was in this usage, or else with a search
  // for strays. It covers all the rest of the traces, and those that the search found.
  claim before batch.next(from, size, _, _) {
    from == if resume_at is some(at) and usage_of(at) == key { position_of(at) } else { 0 }
      and (old state).usages.row(key) is some(was)
      and if from == 0 {
        last strays.find returned search and size == was.tracking.traces.size + search.traces.size
      } else {
        size == was.tracking.traces.size
      }
  }

  // It settles each trace of that batch once, and no other, and returns where the batch ends.
  claim batch.next.calls.size == if is_rewording { 0 } else { 1 }
  claim before settle(_, _, trace, _, change, _, _) {
    usage_of(trace) == key
      and last batch.next returned picked
      and picked.changes.get(settle.calls.size) is some((position, picked_change))
      and position == position_of(trace)
      and picked_change == change
  }

  claim if not is_rewording {
    last batch.next returned picked
      and settle.calls.size == picked.changes.size
      and if picked.stops_at is some(stop) {
        result is some(at) and usage_of(at) == key and position_of(at) == stop
      } else {
        result is none
      }
  }

  // The usage moves on just when it's finished, and otherwise the step is full.
  claim state.usages.differs_only_at(old state.usages, key)
  claim (old state).usages.row(key) is some(was)
    and state.usages.row(key) is some(now)
    and now.version == was.version + if result is none { 1 } else { 0 }

  claim result is none or work.lines >= pace.lines

  var usage = state.usage(key)
  faulty = state.version(usage.passage, usage.version)
  fixed = state.version(usage.passage, usage.version + 1)
  fix = fixed.fix else {
    // Nobody is told of a rewording.
    usage.version += 1
    mark_reworded(edit usage.tracking.traces, faulty.lines, fixed.lines)
    work.traces += usage.tracking.traces.size
    state.usages.put(key, usage)
    return none
  }

  settled = if resume_at is some(at) and usage_of(at) == key { position_of(at) } else { 0 }

  // This comes first, so that what the correction itself puts in a line isn't taken for a stray.
  if settled == 0 {
    correcting = Correcting {
      faulty: faulty.lines,
      fixed: fixed.lines,
      starts: fix.starts,
      at: fixed.at,
    }

    search = strays.find(state, key, usage, correcting)
    usage.tracking.traces.extend(search.traces)
    work.traces += search.effort
    if not search.traces.is_empty() { state.usages.put(key, usage) }
  }

  needs_draft = usage.tracking.traces[settled..].any(it => {
    it.counts_as_edited()
      and it.span.of(faulty.lines) != revision.follow(it.span, fix.starts).of(fixed.lines)
  })

  draft = if needs_draft { drafts.recall(state, key, usage) } else { none }
  weight = 1 + (draft?.size() else 0) / bytes_per_line
  room = (pace.lines - work.lines).ceil_div(weight)
  picked = batch.next(settled, usage.tracking.traces.size, room, i => {
    trace = usage.tracking.traces[i]
    followed = revision.follow(trace.span, fix.starts)
    verdict.change_for(usage.tracking, trace, trace.span.of(faulty.lines), followed.of(fixed.lines))
  })

  for (i, change) in picked.changes {
    settle(edit state, edit tx, trace_key(key, i), usage, change, fix, draft)
  }

  work.lines += picked.changes.size * weight
  work.traces += draft?.followed else 0
  if picked.stops_at is some(i) { return trace_key(key, i) }

  usage.version += 1
  for edit trace in usage.tracking.traces { trace.span = revision.follow(trace.span, fix.starts) }
  work.traces += usage.tracking.traces.size
  state.usages.put(key, usage)
  none
}

fn mark_reworded(edit traces: [Trace], was: [Line], now: [Line]) {
  is_changed = List.filled_by(was.size, i => was[i] != now[i])
  for edit trace in traces {
    if is_changed[trace.span.start..trace.span.end].has(true) { trace.is_reworded = true }
  }
}

// Sends one trace's correction, or hands it to the agent. `usage` is still at the faulty version.
fn settle(
  edit state: State,
  edit tx: Tx,
  key: TraceKey,
  usage: Usage,
  change: Change,
  fix: Fix,
  draft: Draft?,
) {
  trace = usage.tracking.traces[position_of(key)]
  place = place_in(usage_of(key), trace.line)
  (version, reason) = (usage.version + 1, fix.reason)

  was_reviewed =
    trace.counts_as_edited() and has_earlier_review(state, place, usage.passage, version)
  current = delivery.current_wording(state, place)
  decided = verdict.judge(trace, version, change, current, was_reviewed, draft)
  outcome = outcome_of(decided) else return
  state.recipients.insert((usage.passage, version, tx.new_id()), Recipient { place, outcome })

  // An open review is out of date now. Its id goes with it, so that it can't be answered.
  outdated = state.reviews.find(it => it.trace, key)
  if outdated is some((id, _)) { state.reviews.remove(id) }

  match decided {
    :send(now) => _ = delivery.deliver(edit state, place, now, reason, none, tx.now)
    :already_right | :never_sent => {}
    :ask_agent(doubt) => state.reviews.insert(tx.new_id(), Review {
      trace: key,
      place,
      agent: usage.agent,
      reason,
      doubt,
      faulty: if outdated is some((_, review)) {
        review.faulty
      } else {
        Excerpt { version: usage.version, span: trace.span }
      },
      fixed: Excerpt { version, span: revision.follow(trace.span, fix.starts) },
      at: tx.now,
    })
  }
}

// Whether any correction but the one that made that version has given the line a review. Recipients
// are in the order of their corrections, so if there's another it's at one end.
fn has_earlier_review(state: State, place: Place, passage: Str, version: Int) -> Bool {
  reviewed = state.recipients.all_with_key(it => it.reviewed, place)
  ends = reviewed.limit(1).keys() + reviewed.reversed().limit(1).keys()
  ends.any(((by_passage, by_version, _)) => by_passage != passage or by_version != version)
}

table outcome_of(decided: Verdict) -> Outcome? {
  :send(_)       => :sent
  :already_right => :already_right
  :never_sent    => none
  :ask_agent(_)  => :returned_to_agent
}
