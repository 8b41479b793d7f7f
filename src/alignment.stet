// Works out what an agent did with each line of the passages that a reply came from.
part alignment_lemmas

import ./anchor { Anchor }
import ./landmarks { Landmarks }
import ./likeness
import ./template { Details, Line }

// Where a line went, as positions in the reply from 0. `kept` is where it was sent exactly as it
// was filled in. `edits` are where something like it was sent, or a copy that may be another's. A
// removed line has neither, and nor does a blank one, since it can't be wrong.
pub data Fate { kept: Size?, edits: List<Size> }

// A passage's line with its details filled in, and what it's recognized by once edited.
pub data SourceLine { text: Text, words: List<Text>, anchors: List<Anchor> }

// Details don't count as likeness, or a greeting would resemble every path with the same name.
pub fn SourceLine.new(line: Line, details: Details) -> SourceLine {
  claim result.text.bytes == line.filled_bytes(details)

  text = line.fill(details)
  own_words = line.pieces.flat_map(piece => match piece {
    :literal(literal) => likeness.words(literal)
    :blank(_) => List<Text>()
  })

  SourceLine {
    text,
    words: if own_words.is_empty() { likeness.words_of_line(text) } else { own_words },
    anchors: anchor.all_in(line, details),
  }
}

fn SourceLine.is_copied_by(self, line: Str) -> Bool { line == @text and not @text.is_blank() }

pub fn SourceLine.has_anchor_in(self, line: [Char]) -> Bool { @anchors.any(it => it.is_in(line)) }

// `draft` has the lines of all of the reply's passages. Lines may have been sent in any order.
pub fn align(draft: [SourceLine], reply: [Str]) -> List<Fate> {
  claim result.size == draft.size
  claim every i in 0..draft.size {
    if result[i].kept is some(at) { at < reply.size and reply[at] == draft[i].text }
  }

  // A repeated line is kept only if the nearest lines that were drafted once are still around it.
  spec lines = draft.map(line => line.text[..])
  claim every i in 0..draft.size {
    if result[i].kept is some(at) and lines.count(line => line == lines[i]) > 1 {
      landmarks.is_between_landmarks(lines, i, reply, at)
    }
  }

  // A line that went out word for word is never lost.
  claim every i in 0..draft.size {
    if reply.has(draft[i].text) and not draft[i].text.is_blank() {
      result[i].kept is not none or result[i].edits.size > 0
    }
  }

  // Nor is any one of its copies, unless that's explained by a line that was kept.
  claim every i in 0..draft.size {
    every at in 0..reply.size {
      if reply[at] == draft[i].text and not draft[i].text.is_blank() {
        result[i].edits.has(at) or result.any(fate => fate.kept == some(at))
      }
    }
  }

  // The same goes for a line with one of its anchors.
  claim every i in 0..draft.size {
    every at in 0..reply.size {
      if draft[i].has_anchor_in(anchor.fold(reply[at])) {
        result[i].edits.has(at) or result.any(fate => fate.kept == some(at))
      }
    }
  }

  // A line of the reply that was kept from one line of the draft counts as no other.
  claim every i in 0..draft.size {
    every j in 0..draft.size {
      if result[i].kept is some(at) {
        not result[j].edits.has(at) and (i == j or result[j].kept != some(at))
      }
    }
  }

  texts = draft.map(line => line.text[..])
  around = Landmarks(texts, reply)
  kept = List.filled_by(draft.size, i => find_kept(texts, i, reply, around))

  // A line that was kept explains its place in the reply, so that isn't an edit of a similar one.
  explained = Set.of(kept.filter_map(place => place))

  prove every at in 0..reply.size {
    if explained.has(at) {
      any j in 0..draft.size { kept[j] == some(at) }
    }
  }

  edits = find_edits(draft, kept, explained, reply)
  folded = reply.map(anchor.fold)
  fates = List.filled_by(draft.size, i => {
    var fate = Fate { kept: kept[i], edits: edits[i] }
    add_certain(edit fate.edits, draft[i], reply, folded, explained)
    proof if kept[i] is none { has_unexplained_copy(texts, i, reply, kept) }
    fate
  })

  prove every i in 0..draft.size { fates[i].kept == kept[i] }
  prove every i in 0..draft.size {
    every at in 0..reply.size {
      if draft[i].is_copied_by(reply[at]) or draft[i].has_anchor_in(folded[at]) {
        fates[i].edits.has(at) or explained.has(at)
      }
    }
  }

  prove every i in 0..draft.size {
    every at in fates[i].edits { not explained.has(at) }
  }

  prove every at in 0..reply.size {
    if explained.has(at) { fates.any(fate => fate.kept == some(at)) }
  }

  fates
}

// Unlike likeness, a copy or an anchor doesn't choose: a line may count for several in the draft.
fn add_certain(
  edit edits: List<Size>,
  line: SourceLine,
  reply: [Str],
  folded: [List<Char>],
  explained: Set<Size>,
) {
  require folded.size == reply.size
  claim every at in edits { (old edits).has(at) or not explained.has(at) }
  claim every at in 0..reply.size {
    if line.is_copied_by(reply[at]) or line.has_anchor_in(folded[at]) {
      edits.has(at) or explained.has(at)
    }
  }

  edits.append(positions(reply.size, at => {
    (line.is_copied_by(reply[at]) or line.has_anchor_in(folded[at]))
      and not explained.has(at)
      and not edits.has(at)
  }))
}

// For each line of the draft, the lines of the reply whose words suggest that they're edits of it.
fn find_edits(
  draft: [SourceLine],
  kept: [Size?],
  explained: Set<Size>,
  reply: [Str],
) -> List<List<Size>> {
  claim every places in result {
    every at in places { not explained.has(at) }
  }

  (texts, index) = (draft.map(line => line.text[..]), likeness.Index(reply))
  var edits = List.filled(draft.size, List<Size>())
  var likeliest = List.filled(reply.size, Origin { drafted: 0, score: 0 })
  for i, line in draft {
    invariant every at in 0..likeliest.size { likeliest[at].score <= 0 or not explained.has(at) }

    scores = index.scores(line.words)
    similar = positions(reply.size, at => scores[at] > 0 and not explained.has(at))
    for at in similar {
      if scores[at] > likeliest[at].score {
        likeliest[at] = Origin { drafted: i, score: scores[at] }
      }
    }

    if kept[i] is not none { continue }
    best =
      similar.max_by(at => (shared_neighbors(texts, i, reply, at), scores[at], -at)) else continue
    edits[i].push(best)

    // A tie goes to a line that picked it.
    if scores[best] == likeliest[best].score { likeliest[best].drafted = i }
  }

  // A similar line may also be the rest of one that the agent split, or a copy of one. So it counts
  // for its likeliest too, even if a line that's less like it has picked it.
  for at, origin in likeliest {
    if origin.score > 0 { edits[origin.drafted].push_unique(at) }
  }

  edits
}

// The line of the draft that a line of the reply is most like.
data Origin { drafted: Size, score: Int }

// How many of the lines before `end` are `text`.
spec fn rank(lines: [Str], end: Int, text: Str) -> Int {
  claim result >= 0

  if 0 < end <= lines.size {
    rank(lines, end - 1, text) + if lines[end - 1] == text { 1 } else { 0 }
  } else {
    0
  }
}

// The reply has as many copies of line `i` as the draft, and `at` is the one in the same turn.
spec fn is_paired(draft: [Str], i: Int, reply: [Str], at: Int) -> Bool {
  0 <= i < draft.size
    and 0 <= at < reply.size
    and reply[at] == draft[i]
    and rank(reply, reply.size, draft[i]) == rank(draft, draft.size, draft[i])
    and rank(reply, at, draft[i]) == rank(draft, i, draft[i])
}

// Where the draft's line `i` is in the reply, if there's no doubt about it.
fn find_kept(draft: [Str], i: Size, reply: [Str], around: Landmarks) -> Size? {
  claim if result is some(at) { is_paired(draft, i, reply, at) }
  claim if result is some(at) and around.are_of(draft) and draft.count(it => it == draft[i]) > 1 {
    landmarks.is_between_landmarks(draft, i, reply, at)
  }

  text = draft[i]
  if text.is_blank() { return none }
  copies = copies_of(text, reply)

  proof rank_is_count(draft, draft.size, text)

  // With fewer copies than were drafted, this one may have been removed.
  if copies.size != draft.count(other => other == text) { return none }

  // Copies pair up in order, unless the agent has moved them.
  at = copies[draft[..i].count(other => other == text)]
  if copies.size == 1 { return at }
  if shared_neighbors(draft, i, reply, at) > 0 and around.agree(draft, i, reply, at) {
    at
  } else {
    none
  }
}

fn copies_of(text: Str, reply: [Str]) -> List<Size> {
  claim result.size == rank(reply, reply.size, text)
  claim every k, at in result {
    at < reply.size and reply[at] == text and rank(reply, at, text) == k
  }

  var found = List<Size>()
  for at, line in reply {
    if line == text { found.push(at) }
  }

  found
}

fn positions(size: Size, is_wanted: fn(Size) -> Bool) -> List<Size> {
  claim every at in 0..size { result.has(at) == is_wanted(at) }
  claim every at in result { at < size }

  var found = List<Size>()
  for at in 0..size {
    if is_wanted(at) { found.push(at) }
  }

  found
}

// On how many sides the two lines have the same neighbor, leaving out blank lines.
fn shared_neighbors(draft: [Str], i: Size, reply: [Str], at: Size) -> Int {
  same_above = line_above(draft, i) is some(above) and line_above(reply, at) == some(above)
  same_below = line_below(draft, i) is some(below) and line_below(reply, at) == some(below)
  [same_above, same_below].count(is_same => is_same)
}

fn line_above(lines: [Str], at: Size) -> Str? {
  lines[..at].last_where(line => not line.is_blank())
}

fn line_below(lines: [Str], at: Size) -> Str? {
  lines[at + 1..].first_where(line => not line.is_blank())
}
