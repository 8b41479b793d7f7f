// What `State.rules` asks of corrections and reviews. It works out what a change owes from how far
// that change took each usage, and calls none of the code that it checks.
import ./prose
import ./state {
  Correction, Excerpt, Person, Place, Reason, Review, State, TraceKey, Usage, UsageKey,
}
import ./template { Line }
import ./tracking { Span, Tracking }
import ./usage_rules

// A line that was sent and has been corrected. `faulty` and `fixed` have its reply's own details.
pub data Due {
  place: Place,
  agent: Person,
  reason: Reason,
  excerpt: Excerpt,
  faulty: Text,
  fixed: Text,
  needs_agent: Bool,
  is_edited: Bool,
}

// The corrected lines that the change from `before` to `after` went past.
pub fn all_due(before: State, after: State) -> Map<TraceKey, Due> {
  var moved = Set<UsageKey>()
  _ = after.usages.all_changes(before.usages, (key, _, _) => {
    moved.add(key)
    true
  })

  _ = after.passages.all_changes(before.passages, (_, _, now) => {
    if now?.resume_at is some((id, reply, source, _)) { moved.add((id, reply, source)) }
    true
  })

  var due = Map<TraceKey, Due>()
  for key in moved {
    (was, now) = (before.usages.get(key) else continue, after.usages.get(key) else continue)
    var from = usage_rules.traces_reached(before.passages.get(was.passage), key)
    if now.version != was.version {
      add_due(edit due, after, key, was, from, was.tracking.traces.size)
      from = 0
    }

    add_due(
      edit due,
      after,
      key,
      now,
      from,
      usage_rules.traces_reached(after.passages.get(now.passage), key),
    )
  }

  due
}

// Adds those of the traces `from..to` whose wording is different in the usage's next version.
fn add_due(
  edit due: Map<TraceKey, Due>,
  state: State,
  key: UsageKey,
  usage: Usage,
  from: Int,
  to: Int,
) {
  if from >= to { return }
  Usage { passage, version, agent, tracking: tracked, .. } = usage
  (old_lines, next) = (state.version(passage, version).lines, state.version(passage, version + 1))
  fix = next.fix else panic("every version but the first has a fix")
  for i in from..to {
    trace = tracked.traces[i]
    span = Span { start: fix.starts[trace.span.start], end: fix.starts[trace.span.end] }
    (was, now) = (trace.span.of(old_lines), span.of(next.lines))
    if was == now { continue }
    (faulty, fixed) = (filled(was, tracked), filled(now, tracked))
    if faulty == fixed { continue }
    lacks_detail = now.any(line => line.blanks().any(name => not tracked.confirmed.has(name)))
    due[(key.0, key.1, key.2, i)] = Due {
      place: Place { conversation: key.0, reply: key.1, line: trace.line },
      agent,
      reason: fix.reason,
      excerpt: Excerpt { version: version + 1, span },
      faulty,
      fixed,
      needs_agent: trace.is_edited or lacks_detail,
      is_edited: trace.is_edited,
    }
  }
}

fn filled(lines: [Line], tracked: Tracking) -> Text {
  lines.map(line => line.fill(tracked.details)).join("\n")
}

// The wording that the customer had been given for a line before the message with that number.
fn wording_before(state: State, place: Place, number: Int) -> Text? {
  of_line = state.messages.all_with_key(it => it.corrects, place)
  earlier = of_line.before((place.conversation, number)).reversed().limit(1).values()
  if earlier.first()?.body is some(:correction(correction)) { return correction.now }
  some(:reply(reply)) = state.messages.get((place.conversation, place.reply))?.body else return none
  Text(try reply.text.lines().get(place.line - 1))
}

// A correction that the change added, and the wording that the customer had until then.
pub data Told { place: Place, correction: Correction, had: Text? }

pub fn all_told(before: State, after: State) -> List<Told> {
  var told = List<Told>()
  _ = after.messages.all_changes(before.messages, ((id, number), _, now) => {
    if now?.body is some(:correction(correction)) {
      place = correction.place(id)
      told.push(Told { place, correction, had: wording_before(after, place, number) })
    }

    true
  })

  told
}

// Each automatic correction turns the faulty wording, which the customer had, into the new one.
pub fn are_due(told: [Told], due: Map<TraceKey, Due>) -> Bool {
  var automatic = Map<Place, Due>()
  for _, line in due {
    if not line.needs_agent { automatic[line.place] = line }
  }

  told.all(it => {
    if it.correction.agent is not none { return true }
    line = automatic.get(it.place) else return false
    it.had == some(line.faulty)
      and it.correction.now == line.fixed
      and it.correction.reason == line.reason
  })
}

// Its `was` is that of the unread correction that it replaces, or else the line's latest wording.
pub fn starts_from_known(state: State, told: Told) -> Bool {
  replaced = told.correction.replaces else return told.had == some(told.correction.was)
  state.messages.get((told.place.conversation, replaced))?.body is some(:correction(earlier))
    and earlier.was == told.correction.was
}

// Whether the change closed a review of that line.
pub fn closes_review(before: State, after: State, place: Place) -> Bool {
  not after.reviews.all_changes(before.reviews, (_, was, now) => {
    now is not none or was?.place != some(place)
  })
}

pub fn asks_about(review: Review, line: Due) -> Bool {
  (review.place, review.agent, review.fixed) == (line.place, line.agent, line.excerpt)
}

// How many items the two have in common at their start.
fn shared_run(first: [Str], second: [Str]) -> Size {
  var count = 0
  while count < first.size and second.get(count) == some(first[count]) { count += 1 }
  count
}

// Whether the line was edited, and `wording` has none of the sentences that are corrected.
fn Due.is_left_out_of(self, wording: Str) -> Bool {
  if not @is_edited { return false }
  (was, now) = (prose.sentences(@faulty).all(), prose.sentences(@fixed).all())
  from = shared_run(was, now)
  to = was.size - shared_run(was[from..].reversed(), now[from..].reversed())
  from < to and not was[from..to].any(sentence => wording.contains(sentence))
}

// Each customer is told the new wording, or their agent is asked, or they had it already, or they
// have no faulty sentence and no review is waiting.
pub fn are_settled(before: State, after: State, due: Map<TraceKey, Due>, told: [Told]) -> Bool {
  sent = Map.of(told, it => (it.place, it.correction.now))
  due.all((trace, line) => {
    (sent.get(line.place) is some(now) and now == line.fixed)
      or (after.reviews.find(it => it.trace, trace) is some((_, review))
        and asks_about(review, line))
      or wording_before(before, line.place, Int.max_value()) == some(line.fixed)
      or (before.reviews.count_by(it => it.trace, trace) == 0
        and wording_before(before, line.place, Int.max_value()) is some(wording)
        and line.is_left_out_of(wording))
  })
}
