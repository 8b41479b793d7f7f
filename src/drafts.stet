// Recalls what was drafted for a reply, from all of its passages, so as to tell where a sentence of
// an edited line may have come from.
import ./prose
import ./revision
import ./state { State, Usage, UsageKey }
import ./template
import ./tracking { Span, Trace }

// `sent` has the reply's lines, and `source` is the position of the passage that's being corrected.
// `sentences` has each that was drafted, with its positions in `lines`, and `displaced` has those
// that were sent in a line which counts for none of these. `taken_out` has those of all the lines.
// `effort` is how many traces and passages' lines it took to recall.
pub type Draft {
  pub readonly effort: Int,
  sent: List<Text>,
  source: Int,
  lines: List<DraftedLine>,
  sentences: Map<Text, List<Size>>,
  displaced: Set<Text>,
  taken_out: Set<Text>,
}

// `span` is where its usage's version has it. `wordings` begins with the one that was drafted, and
// has each that a correction has given it since. `put_in` and `taken_out` have the sentences that
// its `rewordings` changed, and `gained` is how many more they put in than they took out.
// `is_traced_to` has an item for each line of the reply, and `had_stray` says whether a correction
// has found one of its sentences in another.
data DraftedLine {
  source: Int,
  span: Span,
  wordings: List<Text>,
  is_traced_to: List<Bool>,
  had_stray: Bool = false,
  rewordings: List<Rewording> = [],
  put_in: Set<Text> = Set(),
  taken_out: Set<Text> = Set(),
  gained: Int = 0,
}

// All the rewordings between two of a line's corrections count as one, since a customer from before
// them can have none of the wordings on the way.
data Rewording { was: Text, now: Text }

fn Rewording.size(self) -> Size { @was.size + @now.size }

// `now` is what the line has become since it was drafted or last corrected.
fn DraftedLine.note_rewording(edit self, now: Str) {
  was = @wordings.last() else panic("it begins with the drafted one")
  if was == now { return }
  @rewordings.push(Rewording { was, now })

  // Sentences are counted, since one may be reworded into another that the line has already.
  var gains = Map<Str, Int>()
  for sentence in prose.sentences(was).all() { gains.get_or_insert(sentence, 0) -= 1 }
  for sentence in prose.sentences(now).all() { gains.get_or_insert(sentence, 0) += 1 }
  for sentence, gain in gains {
    @gained += gain
    if gain > 0 { @put_in.add(sentence) }
    if gain < 0 { @taken_out.add(sentence) }
  }
}

// For a usage that's being taken to its next version. Returns none if it can't be told what was
// drafted.
pub fn recall(state: State, key: UsageKey, corrected: Usage) -> Draft? {
  (conversation, number, source) = key
  message = state.message(conversation, number)
  :reply(reply) = message.body else panic("a usage is of a reply")
  sent = reply.text.lines().map(line => Text(line))
  var lines = List<DraftedLine>(), effort = 0
  for row in state.usages.all().under((conversation, number)) {
    usage = row.value()
    first = usage.drafted_from else (try version_at(state, usage, message.at))
    last = if usage.passage == corrected.passage {
      corrected.version + 1
    } else {
      state.passages.get(usage.passage)?.latest else panic("no passage is removed")
    }

    drafted = try lines_of(state, row.key().2, usage, first, last, sent.size)
    effort += drafted.size * (last - first + 1) + usage.tracking.traces.size
    lines.append(drafted)
  }

  var sentences = Map<Text, List<Size>>(), displaced = Set<Text>(), taken_out = Set<Text>()
  for i, line in lines {
    taken_out.add_all(line.taken_out)
    for text in prose.sentences(line.wordings[0]).all() {
      sentences.get_or_insert(text, []).push(i)
    }
  }

  for at, line in sent {
    for text in prose.sentences(line).all() {
      if displaced.has(text) { continue }
      origins = sentences.get(text) else continue
      if not origins.any(i => lines[i].is_traced_to[at]) { displaced.add(text) }
    }
  }

  Draft { effort, sent, source, lines, sentences, displaced, taken_out }
}

// The version that was the latest at `sent_at`, for a usage that didn't record it. That can't be
// told if one was saved in the same millisecond, or if the times show that the clock was set back.
fn version_at(state: State, usage: Usage, sent_at: Moment) -> Int? {
  if usage.version == 1 { return 1 }
  times = List.filled_by(usage.version, i => {
    state.versions.read((usage.passage, i + 1), version => version.at)
      else panic("a passage has every version up to its latest")
  })

  if not times.is_sorted() or sent_at < times[0] or times[1..].has(sent_at) { return none }
  times.count(time => time <= sent_at)
}

// Follows each line of the version `first` as far as the version `last`. Returns none if the
// usage's traces aren't of those lines, which shows that a clock which was set back made `first`
// wrong.
fn lines_of(
  state: State,
  source: Int,
  usage: Usage,
  first: Int,
  last: Int,
  reply_size: Size,
) -> List<DraftedLine>? {
  (drafted, details) = (state.version(usage.passage, first).lines, usage.tracking.details)
  var spans = List.filled_by(drafted.size, i => Span { start: i, end: i + 1 })
  var lines = List.filled_by(drafted.size, i => {
    DraftedLine {
      source,
      span: spans[i],
      wordings: [drafted[i].fill(details)],
      is_traced_to: List.filled(reply_size, false),
    }
  })

  var latest = lines.map(line => line.wordings[0])
  for number in first + 1..=last {
    version = state.version(usage.passage, number)
    for i in 0..lines.size {
      if version.fix is some(fix) { spans[i] = revision.follow(spans[i], fix.starts) }
      if number == usage.version { lines[i].span = spans[i] }
      wording = template.fill(spans[i].of(version.lines), details)
      if latest[i] == wording { continue }
      if version.fix is not none {
        lines[i].note_rewording(latest[i])
        lines[i].wordings.push(wording)
      }

      latest[i] = wording
    }
  }

  for i in 0..lines.size { lines[i].note_rewording(latest[i]) }
  positions = Map.of_pairs(List.filled_by(lines.size, i => (lines[i].span, i)))
  var has_stray = List.filled(lines.last()?.span.end else 0, false)
  for Trace { span, line, stray_since, .. } in usage.tracking.traces {
    if stray_since is none {
      lines[try positions.get(span)].is_traced_to[line - 1] = true
    } else {
      // It may be of just a part of a line that was split.
      for i in span.start..span.end { has_stray[i] = true }
    }
  }

  for edit line in lines {
    line.had_stray = has_stray[line.span.start..line.span.end].has(true)
  }

  lines
}

// The bytes of the reply and of every wording. No automatic correction makes a line longer than
// that.
pub fn Draft.size(self) -> Size {
  bytes_in(@sent)
    + @lines.sum(line => bytes_in(line.wordings) + line.rewordings.sum(Rewording.size))
}

fn bytes_in(texts: [Text]) -> Size { texts.sum(text => text.size) }

// Whether the trace's line was sent with only whole sentences that were drafted.
pub fn Draft.has_all_of(self, trace: Trace) -> Bool {
  prose.sentences(@sent[trace.line - 1]).all().all(sentence => @sentences.has(sentence))
}

fn Draft.line_of(self, trace: Trace) -> read DraftedLine {
  @lines.first_where(line => (line.source, line.span) == (@source, trace.span))
    else panic("each trace is of a drafted line")
}

// Whether the trace's line had `text` more than once before a rewording. The customer's copy may
// then be the one that was reworded.
pub fn Draft.had_twice(self, trace: Trace, text: Str) -> Bool {
  trace.is_reworded and @line_of(trace).rewordings.any(it => {
    it.was.contains(text) and prose.find_only(it.was, text, _ => true) is none
  })
}

// The trace's own line, if a rewording put one of the sentences of `text` in it.
fn Draft.reworded_into(self, trace: Trace, text: Str) -> read DraftedLine? {
  if not trace.is_reworded { return none }
  own = @line_of(trace)
  if prose.sentences(text).all().any(sentence => own.put_in.has(sentence)) { own } else { none }
}

// Whether a customer with the wording `current` may have a sentence of `text` as it was before a
// rewording. Which sentence became which isn't guessed.
pub fn Draft.has_before_rewording(self, trace: Trace, text: Str, current: Str) -> Bool {
  own = @reworded_into(trace, text) else return false
  own.taken_out.any(sentence => current.contains(sentence)) or @may_be_moved_and_reworded(own, text)
}

// Whether they may have it in its old words in another line, because the agent put it there, or
// because that line lost one of this one's new sentences, or more than it gained. A sentence that
// moved word for word is a stray, and is reviewed where it is.
fn Draft.may_be_moved_and_reworded(self, own: DraftedLine, text: Str) -> Bool {
  has_new_words =
    prose.sentences(text).all().any(it => own.put_in.has(it) and not @taken_out.has(it))
  if own.had_stray or not has_new_words { return false }
  own.taken_out.has_any(@displaced) or @lines.any(line => {
    (line.source, line.span) != (own.source, own.span)
      and (line.taken_out.has_any(own.put_in) or line.gained < 0)
      and line.is_traced_to.has(true)
  })
}

// Whether `text` is in another line than the trace's, either of the reply or of its passages.
pub fn Draft.has_elsewhere(self, trace: Trace, text: Str) -> Bool {
  for at, line in @sent {
    if at + 1 != trace.line and line.contains(text) { return true }
  }

  // Nobody is sent a rewording. But an agent may have mended either of two lines in the same way.
  is_reworded = @reworded_into(trace, text) is not none
  @lines.any(line => {
    (line.source, line.span) != (@source, trace.span)
      and (line.wordings.any(it => it.contains(text))
        or (is_reworded and line.rewordings.any(it => it.now.contains(text))))
  })
}
