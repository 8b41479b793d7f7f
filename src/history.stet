// Follows each line that was drafted for a reply through its passage's later versions.
import ./prose
import ./revision
import ./state { State, Usage }
import ./template
import ./tracking { Span, Trace }

// `source` is the position of its passage among the reply's, and `span` is where that usage's
// version has it. `wordings` begins with the one that was drafted, and has each that a correction
// has given it since. `is_traced_to` has an item for each line of the reply.
pub data History {
  source: Int,
  span: Span,
  wordings: List<Text>,
  rewordings: List<Rewording> = [],
  is_traced_to: List<Bool>,
}

// All the rewordings between two of a line's corrections count as one, since a customer from before
// them can have none of the wordings on the way.
pub data Rewording { was: Text, now: Text }

// The history of each line of the version `first`, as far as the version `last`. Returns none if
// the usage's traces aren't of those lines, which shows that a clock which was set back made
// `first` wrong.
pub fn of_usage(
  state: State,
  source: Int,
  usage: Usage,
  first: Int,
  last: Int,
  reply_size: Size,
) -> List<History>? {
  drafted = state.version(usage.passage, first).lines
  var lines = List.filled_by(drafted.size, i => History {
    source,
    span: Span { start: i, end: i + 1 },
    wordings: [drafted[i].fill(usage.tracking.details)],
    is_traced_to: List.filled(reply_size, false),
  })

  follow(edit lines, state, usage, first, last)
  if mark_traced(edit lines, usage.tracking.recorded()) { lines } else { none }
}

fn follow(edit lines: [History], state: State, usage: Usage, first: Int, last: Int) {
  var spans = lines.map(line => line.span), latest = lines.map(line => line.wordings[0])
  for number in first + 1..=last {
    version = state.version(usage.passage, number)
    for i, edit line in lines {
      if version.fix is some(fix) { spans[i] = revision.follow(spans[i], fix.starts) }
      if number == usage.version { line.span = spans[i] }
      wording = template.fill(spans[i].of(version.lines), usage.tracking.details)
      if latest[i] == wording { continue }
      if version.fix is not none {
        line.note_rewording(latest[i])
        line.wordings.push(wording)
      }

      latest[i] = wording
    }
  }

  for i, edit line in lines { line.note_rewording(latest[i]) }
}

// `now` is what the line has become since it was drafted or last corrected.
fn History.note_rewording(edit self, now: Str) {
  was = @wordings.last() else panic("it begins with the drafted one")
  if was != now { @rewordings.push(Rewording { was, now }) }
}

// Marks where each line went when the reply was sent. Returns false if a trace is of none of them.
fn mark_traced(edit lines: [History], traces: [Trace]) -> Bool {
  positions = Map.of_pairs(List.filled_by(lines.size, i => (lines[i].span, i)))
  for Trace { span, line, .. } in traces {
    lines[positions.get(span) else return false].is_traced_to[line - 1] = true
  }

  true
}

// The bytes of all of its wordings.
pub fn History.size(self) -> Size {
  @wordings.sum(it => it.size) + @rewordings.sum(it => it.was.size + it.now.size)
}

// Whether it had `text` more than once before a rewording.
pub fn History.had_twice(self, text: Str) -> Bool {
  @rewordings.any(it => it.was.contains(text) and prose.find_only(it.was, text, _ => true) is none)
}
