// What `State.rules` asks of corrections and reviews. It works out what a change owes from how far
// that change took each usage, and calls none of the code that it checks.
import server/saved_state { Tx }
import ./prose { Range }
import ./state {
  agent_role, place_in, trace_key, usage_of, Correction, Excerpt, Person, Place, Reason, Review,
  State, TraceKey, Usage, UsageKey,
}
import ./template { Line }
import ./tracking { Span, Tracking }
import ./usage_rules

pub fn check_answers(before: State, after: State, edit tx: Tx) {
  answers_review = after.messages.all_changes(before.messages, ((id, _), _, now) => {
    some(:correction(correction)) = now?.body else return true
    correction.agent is none or closes_review(before, after, correction.place(id))
  })

  kept_answers_review =
    tx.keeps_rule("an agent's correction answers a review of that line", answers_review)
  proved require kept_answers_review
}

// These are checked together, since they share the work of telling what the change owes.
pub fn check_corrections(before: State, after: State, edit tx: Tx) {
  due = all_due(before, after)
  told = all_told(before, after)
  check_told(before, after, due, told, edit tx)
  check_reviews(before, after, due, edit tx)

  nobody_is_missed = are_settled(before, after, due, told)
  tx.guard_rule("each corrected line reaches its customer or their agent", nobody_is_missed)
}

fn check_told(before: State, after: State, due: Map<TraceKey, Due>, told: [Told], edit tx: Tx) {
  latest_is_shown = after.messages.all_changes(before.messages, ((id, _), _, now) => {
    some(:correction(correction)) = now?.body else return true
    read_through = after.conversations.get(id)?.read_through else return false
    of_line = after.messages.all_with_key(it => it.corrects, correction.place(id))
    unread = of_line.after((id, read_through)).keys()
    unread.all(key => after.is_shown(key) == (unread.last() == some(key)))
      and (correction.replaces is none or unread.any(key => correction.replaces == some(key.1)))
  })

  tx.guard_rule("only the latest of a line's unread corrections is shown", latest_is_shown)

  tx.guard_rule(
    "an automatic correction replaces just what was faulty, with its reply's own details",
    are_due(told, due),
  )

  quotes_known = told.all(it => starts_from_known(after, it))
  tx.guard_rule("a correction quotes the wording that its customer knows", quotes_known)
}

fn check_reviews(before: State, after: State, due: Map<TraceKey, Due>, edit tx: Tx) {
  reviews_are_due = after.reviews.all_changes(before.reviews, (_, _, now) => {
    review = now else return true
    due.get(review.trace) is some(line) and asks_about(review, line)
  })

  tx.guard_rule("a review is of a line that was sent and corrected", reviews_are_due)

  reviews_stay = after.reviews.all_old_rows(
    before.reviews,
    review => tx.role >= agent_role or due.has(review.trace),
  )
  tx.guard_rule("only an agent or a later correction closes a review", reviews_stay)
}

// A line that was sent and has been corrected. Its texts have its reply's own details. `wrong` is
// what's to be replaced by `right`, which is all of a kept line, but just sentences of an edited
// one. A line that was reworded since the reply counts as edited, and so does one with a stray.
//
// One that `forbids_automatic` may still need nothing, as when the customer has the new wording.
// But one that `has_new_stray`, which this very correction found, has to get a review.
data Due {
  place: Place,
  agent: Person,
  reason: Reason,
  excerpt: Excerpt,
  fixed: Text,
  wrong: Text,
  right: Text,
  is_edited: Bool,
  forbids_automatic: Bool,
  has_new_stray: Bool,
}

// The corrected lines that the change from `before` to `after` went past.
fn all_due(before: State, after: State) -> Map<TraceKey, Due> {
  var moved = Set<UsageKey>()
  _ = after.usages.all_changes(before.usages, (key, _, _) => {
    moved.add(key)
    true
  })

  _ = after.passages.all_changes(before.passages, (_, _, now) => {
    if now?.resume_at is some(at) { moved.add(usage_of(at)) }
    true
  })

  var due = Map<TraceKey, Due>()
  for key in moved {
    (was, now) = (before.usages.get(key) else continue, after.usages.get(key) else continue)
    var from = usage_rules.traces_reached(before.passages.get(was.passage), key)
    if now.version != was.version {
      // Another rule refuses a usage that gains any other trace.
      finished = usage_rules.with_strays(after, was, now) else continue
      add_due(edit due, after, key, finished, from, finished.tracking.traces.size)
      from = 0
    }

    add_due(
      edit due,
      after,
      key,
      now,
      from,
      usage_rules.traces_reached(after.passages.get(now.passage), key),
    )
  }

  due
}

// Adds those of the traces `from..to` whose wording is different in the usage's next version. A
// rewording adds none, so no message or review can come of it.
fn add_due(
  edit due: Map<TraceKey, Due>,
  state: State,
  key: UsageKey,
  usage: Usage,
  from: Int,
  to: Int,
) {
  if from >= to { return }
  Usage { passage, version, agent, tracking: tracked, .. } = usage
  (old_lines, next) = (state.version(passage, version).lines, state.version(passage, version + 1))
  fix = next.fix else return
  for i in from..to {
    trace = tracked.traces[i]
    span = Span { start: fix.starts[trace.span.start], end: fix.starts[trace.span.end] }
    (was, now) = (trace.span.of(old_lines), span.of(next.lines))
    if was == now { continue }
    (faulty, fixed) = (filled(was, tracked), filled(now, tracked))
    if faulty == fixed { continue }
    has_stray = trace.stray_since is not none
    is_edited = trace.is_edited or trace.is_reworded or has_stray
    (wrong, right, forbids_automatic) = if is_edited {
      (removed, added) = changed_sentences(faulty, fixed)
      (wrong, right) = (removed.of(faulty), added.of(fixed))
      can_swap = was.size == 1 and now.size == 1 and not wrong.is_empty() and not right.is_empty()
      (wrong, right, has_stray or not can_swap or reveals_detail(now[0], added, wrong, tracked))
    } else {
      lacks_detail = now.any(line => line.blanks().any(name => not tracked.confirmed.has(name)))
      (faulty[..], fixed[..], lacks_detail)
    }

    due[trace_key(key, i)] = Due {
      place: place_in(key, trace.line),
      agent,
      reason: fix.reason,
      excerpt: Excerpt { version: version + 1, span },
      fixed,
      wrong,
      right,
      is_edited,
      forbids_automatic,
      has_new_stray: trace.stray_since == some(version + 1),
    }
  }
}

fn filled(lines: [Line], tracked: Tracking) -> Text {
  lines.map(line => line.fill(tracked.details)).join("\n")
}

// The part of each wording between the sentences that the two share at their start and end.
fn changed_sentences(faulty: Str, fixed: Str) -> (Range, Range) {
  (was, now) = (prose.sentences(faulty), prose.sentences(fixed))
  (old_texts, new_texts) = (was.all(), now.all())
  first = shared_run(old_texts, new_texts)
  last = shared_run(old_texts[first..].reversed(), new_texts[first..].reversed())
  (
    covering(was.ranges[first..old_texts.size - last]),
    covering(now.ranges[first..new_texts.size - last]),
  )
}

// How many items the two have in common at their start.
fn shared_run(first: [Str], second: [Str]) -> Size {
  var count = 0
  while count < first.size and second.get(count) == some(first[count]) { count += 1 }
  count
}

fn covering(ranges: [Range]) -> Range {
  if ranges.is_empty() { return Range { start: 0, end: 0 } }
  Range { start: ranges[0].start, end: ranges[ranges.size - 1].end }
}

// Whether the `added` part of the line has a blank whose detail is neither confirmed nor in
// `wrong`.
fn reveals_detail(line: Line, added: Range, wrong: Str, tracked: Tracking) -> Bool {
  var end = 0
  for piece in line.pieces {
    (start, text) = (end, piece.fill(tracked.details))
    end += text.size
    :blank(name) = piece else continue
    if start < added.start or end > added.end or tracked.confirmed.has(name) { continue }
    if not (tracked.details.has(name) and wrong.contains(text)) { return true }
  }

  false
}

// The wording that the customer had been given for a line before the message with that number.
fn wording_before(state: State, place: Place, number: Int) -> Text? {
  of_line = state.messages.all_with_key(it => it.corrects, place)
  earlier = of_line.before((place.conversation, number)).reversed().limit(1).values()
  if earlier.first()?.body is some(:correction(correction)) { return correction.now }
  some(:reply(reply)) = state.messages.get((place.conversation, place.reply))?.body else return none
  Text(try reply.text.lines().get(place.line - 1))
}

// A correction that the change added, and the wording that the customer had until then.
data Told { place: Place, correction: Correction, had: Text? }

fn all_told(before: State, after: State) -> List<Told> {
  var told = List<Told>()
  _ = after.messages.all_changes(before.messages, ((id, number), _, now) => {
    if now?.body is some(:correction(correction)) {
      place = correction.place(id)
      told.push(Told { place, correction, had: wording_before(after, place, number) })
    }

    true
  })

  told
}

// Whether it's this line's automatic correction. That replaces all of a kept line, or whole
// sentences of an edited one, which the customer had word for word, and it changes nothing else.
// Their sentences before and after are still sentences of their own.
fn Due.is_corrected_by(self, told: Told) -> Bool {
  Correction { now, reason, .. } = told.correction
  if @forbids_automatic or told.place != @place or reason != @reason { return false }
  had = told.had else return false
  if not @is_edited { return had == @wrong and now == @right }

  (before, some(after)) = had.cut_text(@wrong) else return false
  if now != before + @right + after { return false }
  [had[..], now[..]].all(wording => {
    sentences = prose.sentences(wording).ranges
    sentences.any(it => it.start == before.size)
      and sentences.any(it => it.end == wording.size - after.size)
  })
}

// Each automatic correction is that of a line that's due, and no line has two.
fn are_due(told: [Told], due: Map<TraceKey, Due>) -> Bool {
  var waiting = due.keys()
  for it in told {
    if it.correction.agent is not none { continue }
    _ = waiting.remove(
      waiting.find_where(trace => due[trace].is_corrected_by(it)) else return false
    )
  }

  true
}

// Its `was` is that of the unread correction that it replaces, or else the line's latest wording.
fn starts_from_known(state: State, told: Told) -> Bool {
  replaced = told.correction.replaces else return told.had == some(told.correction.was)
  state.messages.get((told.place.conversation, replaced))?.body is some(:correction(earlier))
    and earlier.was == told.correction.was
}

// Whether the change closed a review of that line.
fn closes_review(before: State, after: State, place: Place) -> Bool {
  not after.reviews.all_changes(before.reviews, (_, was, now) => {
    now is not none or was?.place != some(place)
  })
}

fn asks_about(review: Review, line: Due) -> Bool {
  (review.place, review.agent, review.fixed) == (line.place, line.agent, line.excerpt)
}

// Whether a customer with that wording can be left with it.
fn Due.is_harmless_in(self, wording: Str, has_review: Bool) -> Bool {
  wording == @fixed
    or (@is_edited
      and not has_review
      and not @wrong.is_empty()
      and not prose.sentences(@wrong).all().any(sentence => wording.contains(sentence)))
}

// Each customer is told the correction, or their agent is asked, or they had the new wording
// already, or they have no faulty sentence and no review is waiting.
fn are_settled(before: State, after: State, due: Map<TraceKey, Due>, told: [Told]) -> Bool {
  due.all((trace, line) => {
    if after.reviews.find(it => it.trace, trace) is some((_, review)) and asks_about(review, line) {
      return true
    }

    if line.has_new_stray { return false }

    // The wording may have changed on the way, if several passage lines were joined in this one.
    has_review = before.reviews.count_by(it => it.trace, trace) > 0
    first = wording_before(before, line.place, Int.max_value()) else return false
    line.is_harmless_in(first, has_review)
      or told.any(it => line.is_corrected_by(it))
      or told.any(
        it => it.place == line.place and line.is_harmless_in(it.correction.now, has_review)
      )
  })
}
