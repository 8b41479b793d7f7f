// Works out what an agent did with each line of the passages that a reply came from.
import ./anchor { Anchor }
import ./likeness
import ./template { Details, Line }

// Where a line went, as positions in the reply from 0. `kept` is where it was sent exactly as it
// was filled in. `edits` are where something like it was sent, or a copy that may be another's. A
// removed line has neither, and nor does a blank one, since it can't be wrong.
pub data Fate { kept: Size?, edits: List<Size> }

// A passage's line with its details filled in, and what it's recognized by once edited.
pub data Drafted { text: Text, words: List<Text>, anchors: List<Anchor> }

// Details don't count as likeness, or a greeting would resemble every path with the same name.
pub fn Drafted.new(line: Line, details: Details) -> Drafted {
  claim result.text.bytes == line.filled_bytes(details)

  text = line.fill(details)
  own_words = line.pieces.flat_map(piece => match piece {
    :literal(literal) => likeness.words(literal)
    :blank(_) => List<Text>()
  })

  Drafted {
    text,
    words: if own_words.is_empty() { likeness.words_of_line(text) } else { own_words },
    anchors: anchor.all_in(line, details),
  }
}

pub fn Drafted.has_anchor_in(self, line: [Char]) -> Bool { @anchors.any(it => it.is_in(line)) }

// `draft` has the lines of all of the reply's passages. Lines may have been sent in any order.
pub fn align(draft: [Drafted], reply: [Str]) -> List<Fate> {
  claim result.size == draft.size
  claim every i in 0..draft.size {
    if result[i].kept is some(at) { at < reply.size and reply[at] == draft[i].text }
  }

  // A line that went out word for word is never lost.
  claim every i in 0..draft.size {
    if reply.has(draft[i].text) and not draft[i].text.is_blank() {
      result[i].kept is not none or result[i].edits.size > 0
    }
  }

  // Nor is a line with one of its anchors, unless that's explained by a line that was kept.
  claim every i in 0..draft.size {
    every at in 0..reply.size {
      if draft[i].has_anchor_in(anchor.fold(reply[at])) {
        result[i].edits.has(at) or result.any(fate => fate.kept == some(at))
      }
    }
  }

  texts = draft.map(line => line.text[..])
  kept = List.filled_by(draft.size, i => find_kept(texts, i, reply))

  // A line that was kept explains its place in the reply, so that isn't an edit of a similar one.
  explained = Set.of(kept.filter_map(place => place))
  edits = find_edits(draft, kept, explained, reply)
  folded = reply.map(anchor.fold)
  List.filled_by(draft.size, i => {
    var fate = Fate { kept: kept[i], edits: edits[i] }
    if fate.kept is none and fate.edits.is_empty() and not texts[i].is_blank() {
      if reply.find(texts[i]) is some(at) { fate.edits.push(at) }
    }

    // Unlike likeness, an anchor doesn't choose: a line may have those of several in the draft.
    anchored = positions(reply.size, at => {
      draft[i].has_anchor_in(folded[at]) and not explained.has(at) and not fate.edits.has(at)
    })

    fate.edits.append(anchored)
    fate
  })
}

// For each line of the draft, the lines of the reply whose words suggest that they're edits of it.
fn find_edits(
  draft: [Drafted],
  kept: [Size?],
  explained: Set<Size>,
  reply: [Str],
) -> List<List<Size>> {
  (texts, index) = (draft.map(line => line.text[..]), likeness.Index(reply))
  var edits = List.filled(draft.size, List<Size>())
  var likeliest = List.filled(reply.size, Origin { drafted: 0, score: 0 })
  for i, line in draft {
    scores = index.scores(line.words)
    similar = positions(reply.size, at => scores[at] > 0 and not explained.has(at))
    for at in similar {
      if scores[at] > likeliest[at].score {
        likeliest[at] = Origin { drafted: i, score: scores[at] }
      }
    }

    if kept[i] is not none { continue }
    best = similar.max_by(at => (shared_neighbors(texts, i, reply, at), scores[at], -at))
    if best is some(at) { edits[i].push(at) }
  }

  // A similar line that's left over is the rest of one that the agent split, or a copy of one.
  taken = Set.of(edits.flat_map(places => places))
  for at, origin in likeliest {
    if origin.score > 0 and not taken.has(at) { edits[origin.drafted].push(at) }
  }

  edits
}

// The line of the draft that a line of the reply is most like.
data Origin { drafted: Size, score: Int }

// Where the draft's line `i` is in the reply, if there's no doubt about it.
fn find_kept(draft: [Str], i: Size, reply: [Str]) -> Size? {
  claim if result is some(at) { at < reply.size and reply[at] == draft[i] }

  text = draft[i]
  if text.is_blank() { return none }
  copies = positions(reply.size, at => reply[at] == text)

  // With fewer copies than were drafted, this one may have been removed.
  if copies.size != draft.count(other => other == text) { return none }

  // Copies pair up in order, unless the agent has moved them.
  at = copies[draft[..i].count(other => other == text)]
  if copies.size == 1 or shared_neighbors(draft, i, reply, at) > 0 { at } else { none }
}

fn positions(size: Size, is_wanted: fn(Size) -> Bool) -> List<Size> {
  claim every at in 0..size { result.has(at) == is_wanted(at) }

  var found = List<Size>()
  for at in 0..size {
    if is_wanted(at) { found.push(at) }
  }

  found
}

// On how many sides the two lines have the same neighbor, leaving out blank lines.
fn shared_neighbors(draft: [Str], i: Size, reply: [Str], at: Size) -> Int {
  same_above = line_above(draft, i) is some(above) and line_above(reply, at) == some(above)
  same_below = line_below(draft, i) is some(below) and line_below(reply, at) == some(below)
  [same_above, same_below].count(is_same => is_same)
}

fn line_above(lines: [Str], at: Size) -> Str? {
  lines[..at].last_where(line => not line.is_blank())
}

fn line_below(lines: [Str], at: Size) -> Str? {
  lines[at + 1..].first_where(line => not line.is_blank())
}
