// Finds strays, which are a correction's faulty sentences in lines of a reply that don't count for
// the line that was corrected. The agent or a rewording may have moved a sentence, or the alignment
// may have guessed wrong, so this goes by the wording that the customer has now.
import extra/multi_search { Searcher }
import ./correcting { Correcting }
import ./delivery
import ./faulty_part
import ./prose { Range }
import ./revision
import ./state { State, Usage, UsageKey }
import ./template
import ./tracking { Span, Trace, Tracking }

// `traces` has one for each line of the reply that has a stray, and each corrected line that this
// is from. Finding them took about as long as following `effort` traces.
pub data Search { traces: List<Trace>, effort: Size }

// Searching this many bytes takes about as long as a trace. So does each byte that's looked for.
const bytes_per_trace = 20

// The reply's line number `line` has a faulty sentence of the passage's line at `position`.
// `sentence` is its position among the Finder's.
data Stray { line: Int, position: Size, sentence: Size }

fn Stray.is_among(self, faulty: Map<Text, List<Size>>, finder: Finder) -> Bool {
  faulty.get(finder.sentences[@sentence]) is some(positions) and positions.has(@position)
}

// For a usage that's about to be taken through that correction.
pub fn find(state: State, key: UsageKey, usage: Usage, correcting: Correcting) -> Search {
  (conversation, reply, source) = key
  wanted = faulty_sentences(correcting, usage.tracking)
  finder = Finder(wanted.keys())
  wordings = delivery.current_wordings(state, conversation, reply)
  counted = Counted(usage.tracking.traces, correcting.faulty.size, wordings.size)
  var strays = List<Stray>()
  for at, wording in wordings {
    for sentence in finder.all_in(wording) {
      for position in wanted[finder.sentences[sentence]] {
        stray = Stray { line: at + 1, position, sentence }
        if not counted.has(stray) { strays.push(stray) }
      }
    }
  }

  var effort = finder.size() + wordings.sum(it => 1 + it.size / bytes_per_trace)
  var kept = Set<Int>()
  for row in state.usages.all().under((conversation, reply)) {
    if strays.is_empty() { break }
    (other, other_source) = (row.value(), row.key().2)
    effort += strays.size + other.tracking.traces.size

    // A kept line may have the sentence as its own.
    is_same_passage = other.passage == usage.passage
    until = if is_same_passage { none } else { some(correcting.at) }
    var says = Map<Int, Set<Size>>()
    for (line, wording) in kept_lines(state, other, until) {
      kept.add(line)
      says[line] = finder.all_in(wording)
      effort += 1 + wording.size / bytes_per_trace
    }

    strays.retain(it => says.get(it.line)?.has(it.sentence) != some(true))

    // If the passage is named twice, a sentence that both have is left to the first, and a line may
    // count for either. The second is still at the faulty version.
    if not is_same_passage or other_source == source { continue }
    shared = faulty_sentences(correcting, other.tracking)
    if other_source < source {
      strays.retain(it => not it.is_among(shared, finder))
    } else {
      also_counted = Counted(other.tracking.traces, correcting.faulty.size, wordings.size)
      strays.retain(it => not (it.is_among(shared, finder) and also_counted.has(it)))
    }
  }

  traces = Set.of(strays.map(it => (it.position, it.line))).keys().map(((position, line)) => {
    span = Span { start: position, end: position + 1 }
    Trace { span, line, is_edited: not kept.has(line), stray_since: usage.version + 1 }
  })

  Search { traces, effort }
}

// Each sentence of a faulty part, filled in, with the positions of the lines whose part has it.
fn faulty_sentences(correcting: Correcting, tracked: Tracking) -> Map<Text, List<Size>> {
  var found = Map<Text, List<Size>>()
  for i in 0..correcting.faulty.size {
    span = Span { start: i, end: i + 1 }
    if not correcting.changes(span) { continue }
    part = faulty_part.find(tracked, correcting.was(span), correcting.now(span)) else continue
    for sentence in prose.sentences(part.text).all() {
      found.get_or_insert(sentence, []).push_unique(i)
    }
  }

  found
}

// The number of each line that was kept from a usage, and what its passage says there. That takes
// in the versions saved up to `until`, since their sweep may be behind the one that's asking.
fn kept_lines(state: State, usage: Usage, until: Moment?) -> List<(Int, Text)> {
  var version = usage.version
  var kept =
    usage.tracking.traces.filter(trace => not trace.is_edited and trace.stray_since is none)
  while until is some(time)
      and state.versions.read((usage.passage, version + 1), it => (it.at, it.fix))
        is some((at, next))
      and at <= time {
    version += 1
    fix = next else continue
    for edit trace in kept { trace.span = revision.follow(trace.span, fix.starts) }
  }

  lines = state.version(usage.passage, version).lines
  kept.map(trace => (trace.line, template.fill(trace.span.of(lines), usage.tracking.details)))
}

// Which lines of a reply count for each of a passage's.
data Counted { reply_size: Size, cells: List<Bool> }

fn Counted.new(traces: [Trace], passage_size: Size, reply_size: Size) -> Counted {
  var cells = List.filled(passage_size * reply_size, false)
  for Trace { span, line, .. } in traces {
    for position in span.start..span.end { cells[position * reply_size + line - 1] = true }
  }

  Counted { reply_size, cells }
}

fn Counted.has(self, stray: Stray) -> Bool { @cells[stray.position * @reply_size + stray.line - 1] }

// Looks for all of its sentences in one pass, since there may be thousands.
data Finder { sentences: List<Text>, searcher: Searcher }

fn Finder.new(take sentences: List<Text>) -> Finder {
  searcher = multi_search.compile(sentences.map(it => it.bytes), :overlapping, ignore_case: false)
    else panic("no sentence is empty, and a filled-in passage has at most 60,000 bytes")

  Finder { sentences, searcher }
}

fn Finder.size(self) -> Size { @sentences.sum(it => it.size) }

// The positions of those that `text` has exactly, with no letter or digit touching them.
fn Finder.all_in(self, text: Str) -> Set<Size> {
  var found = Set<Size>(), is_seen = List.filled(@sentences.size, false)
  @searcher.each_end(text.bytes, (end, i) => {
    if is_seen[i] { return }  // In a row of dashes, a hundred sentences may end at each byte.
    is_seen[i] = prose.stands_apart(text, Range { start: end - @sentences[i].size, end })
    if is_seen[i] { found.add(i) }
  })

  found
}
