// Recalls what was drafted for a reply, from all of its passages, so as to tell where a sentence of
// an edited line may have come from.
import ./history { History }
import ./prose
import ./reworded { Guesses }
import ./state { State, Usage, UsageKey }
import ./tracking { Trace }

// `sent` has the reply's lines, and `source` is the position of the passage that's being corrected.
// `sentences` has each that was drafted, with its positions in `lines`. `effort` is what it took to
// recall, as the sweep's Pace counts that.
pub type Draft {
  pub readonly effort: Int,
  sent: List<Text>,
  source: Int,
  lines: List<History>,
  sentences: Map<Text, List<Size>>,
  guesses: Guesses,
}

// For a usage that's being taken to its next version. Returns none if it can't be told what was
// drafted.
pub fn recall(state: State, key: UsageKey, corrected: Usage) -> Draft? {
  (conversation, number, source) = key
  message = state.message(conversation, number)
  :reply(reply) = message.body else panic("a usage is of a reply")
  sent = reply.text.lines().map(line => Text(line))
  var lines = List<History>(), effort = 0
  for row in state.usages.all().under((conversation, number)) {
    ((_, _, position), usage) = (row.key(), row.value())
    first = usage.drafted_from else (try version_at(state, usage, message.at))
    last = if usage.passage == corrected.passage {
      corrected.version + 1
    } else {
      state.passages.get(usage.passage)?.latest else panic("no passage is removed")
    }

    drafted = try history.of_usage(state, position, usage, first, last, sent.size)
    effort += drafted.size * (last - first + 1) + usage.tracking.traces.size
    lines.append(drafted)
  }

  sentences = sentences_in(lines)
  guesses = Guesses(lines, sentences, sent, source, corrected.tracking.strays())
  Draft { effort, sent, source, lines, sentences, guesses }
}

fn sentences_in(lines: [History]) -> Map<Text, List<Size>> {
  var sentences = Map<Text, List<Size>>()
  for i, line in lines {
    for text in prose.sentences(line.wordings[0]).all() {
      sentences.get_or_insert(text, []).push(i)
    }
  }

  sentences
}

// The version that was the latest at `sent_at`, for a usage that didn't record it. That can't be
// told if one was saved in the same millisecond, or if the times show that the clock was set back.
fn version_at(state: State, usage: Usage, sent_at: Moment) -> Int? {
  if usage.version == 1 { return 1 }
  times = List.filled_by(usage.version, i => {
    state.versions.read((usage.passage, i + 1), version => version.at)
      else panic("a passage has every version up to its latest")
  })

  if not times.is_sorted() or sent_at < times[0] or times[1..].has(sent_at) { return none }
  times.count(time => time <= sent_at)
}

// The bytes of the reply and of every wording. No automatic correction makes a line longer than
// that.
pub fn Draft.size(self) -> Size { @sent.sum(line => line.size) + @lines.sum(History.size) }

// Whether the trace's line was sent with only whole sentences that were drafted.
pub fn Draft.has_all_of(self, trace: Trace) -> Bool {
  prose.sentences(@sent[trace.line - 1]).all().all(sentence => @sentences.has(sentence))
}

// The position in `lines` of the trace's own.
fn Draft.line_of(self, trace: Trace) -> Size {
  @lines.find_where(line => (line.source, line.span) == (@source, trace.span))
    else panic("each trace is of a drafted line")
}

// Whether the trace's line had `text` more than once before a rewording. The customer's copy may
// then be the one that was reworded.
pub fn Draft.had_twice(self, trace: Trace, text: Str) -> Bool {
  trace.is_reworded and @lines[@line_of(trace)].had_twice(text)
}

// Whether a customer with the wording `current` may have a sentence of `text` as it was before a
// rewording.
pub fn Draft.has_before_rewording(self, trace: Trace, text: Str, current: Str) -> Bool {
  trace.is_reworded and @guesses.has_old_words(@line_of(trace), text, current)
}

// Whether `text` is in another line than the trace's, either of the reply or of its passages.
pub fn Draft.has_elsewhere(self, trace: Trace, text: Str) -> Bool {
  for at, line in @sent {
    if at + 1 != trace.line and line.contains(text) { return true }
  }

  // Nobody is sent a rewording. But an agent may have mended either of two lines in the same way.
  is_reworded = trace.is_reworded and @guesses.put_in(@line_of(trace), text)
  @lines.any(line => {
    (line.source, line.span) != (@source, trace.span)
      and (line.wordings.any(it => it.contains(text))
        or (is_reworded and line.rewordings.any(it => it.now.contains(text))))
  })
}
