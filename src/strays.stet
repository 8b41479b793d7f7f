// Finds strays, which are a correction's faulty sentences in lines of a reply that don't count for
// the line that was corrected. The agent or a rewording may have moved a sentence, or the alignment
// may have guessed wrong, so this goes by the wording that the customer has now.
import extra/multi_search { Searcher }
import ./correcting { Correcting }
import ./delivery
import ./faulty_part
import ./prose { Range }
import ./revision
import ./state { State, Usage, UsageKey }
import ./template
import ./tracking { Span, Trace, Tracking }

// `traces` has one for each line of the reply that has a stray, and each corrected line that this
// is from. `effort` is what it took to find them, as the sweep's Pace counts that.
pub data Search { traces: List<Trace>, effort: Size }

// The reply's line number `line` has a faulty sentence of the passage's line at `position`.
// `sentence` is its position among the Finder's.
data Stray { line: Int, position: Size, sentence: Size }

// For a usage that's about to be taken through that correction. A faulty sentence is a stray in a
// line that has it and doesn't count for its own, unless that was kept from another passage line
// which still had the sentence.
pub fn find(state: State, key: UsageKey, usage: Usage, correcting: Correcting) -> Search {
  (conversation, reply, _) = key
  faulty = faulty_sentences(correcting, usage.tracking)
  finder = Finder(faulty.keys())
  wordings = delivery.current_wordings(state, conversation, reply)
  counted = Counted(usage.tracking.traces, correcting.faulty.size, wordings.size)
  var strays = outside_own_lines(finder, faulty, wordings, counted)
  var effort = finder.size() + wordings.sum(it => effort_to_search(it))
  if strays.is_empty() { return Search { traces: [], effort } }

  effort += strays.size + count_traces(state, key)
  leave_to_other_uses(edit strays, state, key, usage.passage, correcting, finder, wordings.size)

  kept = kept_lines(state, key, usage.passage, correcting.at, Set.of(strays.map(it => it.line)))
  for _, wording in kept { effort += effort_to_search(wording) }
  let_off_kept(edit strays, kept, finder)

  traces = Set.of(strays.map(it => (it.position, it.line))).keys().map(((position, line)) => {
    span = Span { start: position, end: position + 1 }
    Trace { span, line, is_edited: not kept.has(line), stray_since: usage.version + 1 }
  })

  Search { traces, effort }
}

// Searching this many bytes takes one of effort. So does each byte that's looked for.
const bytes_per_effort = 20

fn effort_to_search(text: Str) -> Size { 1 + text.size / bytes_per_effort }

// Those of all the reply's usages.
fn count_traces(state: State, key: UsageKey) -> Size {
  (conversation, reply, _) = key
  var count = 0
  for row in state.usages.all().under((conversation, reply)) {
    count += row.read(usage => usage.tracking.traces.size)
  }

  count
}

// Each sentence of a faulty part, filled in, with the positions of the lines whose part has it.
fn faulty_sentences(correcting: Correcting, tracked: Tracking) -> Map<Text, List<Size>> {
  var found = Map<Text, List<Size>>()
  for i in 0..correcting.faulty.size {
    span = Span { start: i, end: i + 1 }
    if not correcting.changes(span) { continue }
    part = faulty_part.find(tracked, correcting.was(span), correcting.now(span)) else continue
    for sentence in prose.sentences(part.text).all() {
      found.get_or_insert(sentence, []).push_unique(i)
    }
  }

  found
}

// Each faulty sentence that's in a line of the reply which doesn't count for its own.
fn outside_own_lines(
  finder: Finder,
  faulty: Map<Text, List<Size>>,
  wordings: [Text],
  counted: Counted,
) -> List<Stray> {
  var strays = List<Stray>()
  for at, wording in wordings {
    for sentence in finder.all_in(wording) {
      for position in faulty[finder.sentences[sentence]] {
        stray = Stray { line: at + 1, position, sentence }
        if not counted.has(stray) { strays.push(stray) }
      }
    }
  }

  strays
}

// If the reply names the passage twice, a sentence that both uses have is left to the first, and a
// line may count for either. The second is still at the faulty version.
fn leave_to_other_uses(
  edit strays: List<Stray>,
  state: State,
  key: UsageKey,
  passage: Str,
  correcting: Correcting,
  finder: Finder,
  reply_size: Size,
) {
  (conversation, reply, own_source) = key
  for row in state.usages.all().under((conversation, reply)) {
    if strays.is_empty() { return }
    (_, _, source) = row.key()
    if source == own_source or row.read(other => other.passage != passage) { continue }
    shared = row.read(other => faulty_sentences(correcting, other.tracking))
    if source < own_source {
      strays.retain(it => not it.is_among(shared, finder))
    } else {
      counted =
        row.read(other => Counted(other.tracking.traces, correcting.faulty.size, reply_size))
      strays.retain(it => not (it.is_among(shared, finder) and counted.has(it)))
    }
  }
}

fn Stray.is_among(self, faulty: Map<Text, List<Size>>, finder: Finder) -> Bool {
  faulty.get(finder.sentences[@sentence]) is some(positions) and positions.has(@position)
}

// A kept line may have the sentence as its own.
fn let_off_kept(edit strays: List<Stray>, kept: Map<Int, Text>, finder: Finder) {
  var own = Map<Int, Set<Size>>()
  for line, wording in kept { own[line] = finder.all_in(wording) }
  strays.retain(it => own.get(it.line)?.has(it.sentence) != some(true))
}

// Those of the reply's `lines` that were kept, each with what its passage line said just before
// `corrected` was corrected `at` that time.
fn kept_lines(
  state: State,
  key: UsageKey,
  corrected: Str,
  at: Moment,
  lines: Set<Int>,
) -> Map<Int, Text> {
  (conversation, reply, _) = key
  var kept = Map<Int, Text>()
  if lines.is_empty() { return kept }
  for row in state.usages.all().under((conversation, reply)) {
    said = row.read(usage => {
      said_by(state, usage, lines, until: if usage.passage == corrected { none } else { some(at) })
    })

    for (line, wording) in said { kept[line] = wording }
  }

  kept
}

// Those of `lines` that were kept from one usage, and what its passage says there. That takes in
// the versions saved up to `until`, since their sweep may be behind the one that's asking.
fn said_by(state: State, usage: Usage, lines: Set<Int>, until: Moment?) -> List<(Int, Text)> {
  var kept = usage.tracking.traces.filter(trace => {
    not trace.is_edited and trace.stray_since is none and lines.has(trace.line)
  })

  if kept.is_empty() { return [] }
  var version = usage.version
  while until is some(time)
      and state.versions.read((usage.passage, version + 1), it => (it.at, it.fix))
        is some((at, next))
      and at <= time {
    version += 1
    fix = next else continue
    for edit trace in kept { trace.span = revision.follow(trace.span, fix.starts) }
  }

  saved = state.version(usage.passage, version).lines
  kept.map(trace => (trace.line, template.fill(trace.span.of(saved), usage.tracking.details)))
}

// Which lines of a reply count for each of a passage's.
data Counted { reply_size: Size, cells: List<Bool> }

fn Counted.new(traces: [Trace], passage_size: Size, reply_size: Size) -> Counted {
  var cells = List.filled(passage_size * reply_size, false)
  for Trace { span, line, .. } in traces {
    for position in span.start..span.end { cells[position * reply_size + line - 1] = true }
  }

  Counted { reply_size, cells }
}

fn Counted.has(self, stray: Stray) -> Bool { @cells[stray.position * @reply_size + stray.line - 1] }

// Looks for all of its sentences in one pass, since there may be thousands.
data Finder { sentences: List<Text>, searcher: Searcher }

fn Finder.new(take sentences: List<Text>) -> Finder {
  searcher = multi_search.compile(sentences.map(it => it.bytes), :overlapping, ignore_case: false)
    else panic("no sentence is empty, and a filled-in passage has at most 60,000 bytes")

  Finder { sentences, searcher }
}

fn Finder.size(self) -> Size { @sentences.sum(it => it.size) }

// The positions of those that `text` has exactly, with no letter or digit touching them.
fn Finder.all_in(self, text: Str) -> Set<Size> {
  var found = Set<Size>(), is_seen = List.filled(@sentences.size, false)
  @searcher.each_end(text.bytes, (end, i) => {
    if is_seen[i] { return }  // In a row of dashes, a hundred sentences may end at each byte.
    is_seen[i] = prose.stands_apart(text, Range { start: end - @sentences[i].size, end })
    if is_seen[i] { found.add(i) }
  })

  found
}
