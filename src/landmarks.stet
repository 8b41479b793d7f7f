// Tells the copies of a repeated line apart by the lines that were drafted only once.

spec fn is_landmark(draft: [Str], j: Int) -> Bool {
  0 <= j < draft.size and not draft[j].is_blank() and draft.count(line => line == draft[j]) == 1
}

// The nearest landmark on each side of the draft's line `i`, where there is one, was sent unchanged
// on that side of the reply's line `at`.
pub spec fn is_between_landmarks(draft: [Str], i: Int, reply: [Str], at: Int) -> Bool {
  every j in 0..i {
    if is_landmark(draft, j) and every k in j + 1..i { not is_landmark(draft, k) } {
      any sent in 0..at { reply.get(sent) == some(draft[j]) }
    }
  } and every j in i + 1..draft.size {
    if is_landmark(draft, j) and every k in i + 1..j { not is_landmark(draft, k) } {
      any sent in at + 1..reply.size { reply.get(sent) == some(draft[j]) }
    }
  }
}

// `in_both` has the draft's lines that the reply has exactly. Neither set has blank lines.
pub type Landmarks { drafted_once: Set<Text>, in_both: Set<Text> }

pub fn Landmarks.new(draft: [Str], reply: [Str]) -> Landmarks {
  var counts = Map<Text, Int>()
  for line in draft {
    if not line.is_blank() { counts.increment(line) }
  }

  Landmarks {
    drafted_once: Set.of(counts.filter((_, count) => count == 1).keys()),
    in_both: Set.of(reply.filter(line => counts.has(line)).map(line => Text(line))),
  }
}

// Whether the reply's line `at` is where the draft's line `i` was. One side isn't enough, since the
// landmark there may be another passage's, and the agent may have moved this one away from it.
pub fn Landmarks.agree(self, draft: [Str], i: Size, reply: [Str], at: Size) -> Bool {
  (above, below) = (draft[..i].reversed(), draft[i + 1..])
  (@drafted_once.is_empty() or @nearest_was_sent(above) or @nearest_was_sent(below))
    and @up_to_landmark(above) == @up_to_landmark(reply[..at].reversed())
    and @up_to_landmark(below) == @up_to_landmark(reply[at + 1..])
}

fn Landmarks.nearest_was_sent(self, lines: [Str]) -> Bool {
  lines.first_where(line => @drafted_once.has(line)) is some(nearest) and @in_both.has(nearest)
}

// The lines as far as the first landmark, without those that were added, edited or removed.
fn Landmarks.up_to_landmark(self, lines: [Str]) -> List<Str> {
  var passed = List<Str>()
  for line in lines {
    if not @in_both.has(line) { continue }
    passed.push(line)
    if @drafted_once.has(line) { break }
  }

  passed
}
