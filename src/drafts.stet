// Recalls what was drafted for a reply, from all of its passages, so as to tell where a sentence of
// an edited line may have come from.
import ./prose
import ./revision
import ./state { State, Usage, UsageKey }
import ./template
import ./tracking { Span, Trace }

// `sent` has the reply's lines, and `source` is the position of the passage that's being corrected.
pub type Draft { sent: List<Text>, source: Int, lines: List<DraftedLine>, sentences: Set<Text> }

// `span` is where its usage's version has it. `wordings` begins with the one that was drafted, and
// has each that it's been given since.
data DraftedLine { source: Int, span: Span, wordings: List<Text> }

// For a usage that's being taken to its next version. Returns none if it can't be told what was
// drafted.
pub fn recall(state: State, key: UsageKey, corrected: Usage) -> Draft? {
  (conversation, number, source) = key
  message = state.message(conversation, number)
  :reply(reply) = message.body else panic("a usage is of a reply")
  var lines = List<DraftedLine>()
  for row in state.usages.all().under((conversation, number)) {
    usage = row.value()
    first = usage.drafted_from else (try version_at(state, usage, message.at))
    last = if usage.passage == corrected.passage {
      corrected.version + 1
    } else {
      state.passages.get(usage.passage)?.latest else panic("no passage is removed")
    }

    lines.append(lines_of(state, row.key().2, usage, first, last))
  }

  var sentences = Set<Text>()
  for line in lines {
    for sentence in prose.sentences(line.wordings[0]).all() { sentences.add(sentence) }
  }

  Draft { sent: reply.text.lines().map(line => Text(line)), source, lines, sentences }
}

// The version that was the latest at `sent_at`, for a usage that didn't record it. That can't be
// told if one was saved in the same millisecond, or if the times show that the clock was set back.
fn version_at(state: State, usage: Usage, sent_at: Moment) -> Int? {
  if usage.version == 1 { return 1 }
  times = List.filled_by(usage.version, i => {
    state.versions.read((usage.passage, i + 1), version => version.at)
      else panic("a passage has every version up to its latest")
  })

  if not times.is_sorted() or sent_at < times[0] or times[1..].has(sent_at) { return none }
  times.count(time => time <= sent_at)
}

// Follows each line of the version `first` as far as the version `last`.
fn lines_of(state: State, source: Int, usage: Usage, first: Int, last: Int) -> List<DraftedLine> {
  (drafted, details) = (state.version(usage.passage, first).lines, usage.tracking.details)
  var spans = List.filled_by(drafted.size, i => Span { start: i, end: i + 1 })
  var lines = List.filled_by(drafted.size, i => {
    DraftedLine { source, span: spans[i], wordings: [drafted[i].fill(details)] }
  })

  for number in first + 1..=last {
    version = state.version(usage.passage, number)
    fix = version.fix else panic("every version but the first has a fix")
    for i in 0..lines.size {
      spans[i] = revision.follow(spans[i], fix.starts)
      if number == usage.version { lines[i].span = spans[i] }
      wording = template.fill(spans[i].of(version.lines), details)
      if lines[i].wordings.last() != some(wording) { lines[i].wordings.push(wording) }
    }
  }

  lines
}

// Whether the trace's line was sent with only whole sentences that were drafted.
pub fn Draft.has_all_of(self, trace: Trace) -> Bool {
  prose.sentences(@sent[trace.line - 1]).all().all(sentence => @sentences.has(sentence))
}

// Whether `text` is in another line than the trace's, either of the reply or of its passages.
pub fn Draft.has_elsewhere(self, trace: Trace, text: Str) -> Bool {
  for at, line in @sent {
    if at + 1 != trace.line and line.contains(text) { return true }
  }

  @lines.any(line => {
    (line.source, line.span) != (@source, trace.span) and line.wordings.any(it => it.contains(text))
  })
}
