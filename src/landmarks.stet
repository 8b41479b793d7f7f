// Tells the copies of a repeated line apart by the lines that were drafted only once.

spec fn is_landmark(draft: [Str], j: Int) -> Bool {
  0 <= j < draft.size and not draft[j].is_blank() and draft.count(line => line == draft[j]) == 1
}

// The nearest landmark on each side of the draft's line `i`, where there is one, was sent unchanged
// on that side of the reply's line `at`.
pub spec fn is_between_landmarks(draft: [Str], i: Int, reply: [Str], at: Int) -> Bool {
  every j in 0..i {
    if is_landmark(draft, j) and every k in j + 1..i { not is_landmark(draft, k) } {
      any sent in 0..at { reply.get(sent) == some(draft[j]) }
    }
  }
    and every j in i + 1..draft.size {
      if is_landmark(draft, j) and every k in i + 1..j { not is_landmark(draft, k) } {
        any sent in at + 1..reply.size { reply.get(sent) == some(draft[j]) }
      }
    }
}

// `in_both` has the draft's lines that the reply has exactly. Neither set has blank lines.
pub type Landmarks { drafted_once: Set<Text>, in_both: Set<Text> }

pub spec fn Landmarks.are_of(self, draft: [Str]) -> Bool {
  every j in 0..draft.size { @drafted_once.has(draft[j]) == is_landmark(draft, j) }
}

pub fn Landmarks.new(draft: [Str], reply: [Str]) -> Landmarks {
  claim result.are_of(draft)

  var drafted = Set<Text>(), drafted_once = Set<Text>()
  for line in draft {
    if line.is_blank() { continue }
    drafted.add(line)
    if draft.count(other => other == line) == 1 { drafted_once.add(line) }
  }

  in_both = Set.of(reply.filter(line => drafted.has(line)).map(line => Text(line)))
  Landmarks { drafted_once, in_both }
}

// Whether the reply's line `at` is where the draft's line `i` was. One side isn't enough, since the
// landmark there may be another passage's, and the agent may have moved this one away from it.
pub fn Landmarks.agree(self, draft: [Str], i: Size, reply: [Str], at: Size) -> Bool {
  claim if result and @are_of(draft) { is_between_landmarks(draft, i, reply, at) }

  (above, below) = (draft[..i], draft[i + 1..])
  (sent_above, sent_below) = (reply[..at], reply[at + 1..])
  if above.last_where(line => @drafted_once.has(line)) is some(nearest) {
    if not sent_above.has(nearest) { return false }
  }

  if below.first_where(line => @drafted_once.has(line)) is some(nearest) {
    if not sent_below.has(nearest) { return false }
  }

  @up_to_landmark(above.reversed()) == @up_to_landmark(sent_above.reversed())
    and @up_to_landmark(below) == @up_to_landmark(sent_below)
}

// The lines as far as the first landmark, without those that were added, edited or removed.
fn Landmarks.up_to_landmark(self, lines: [Str]) -> List<Str> {
  var passed = List<Str>()
  for line in lines {
    if not @in_both.has(line) { continue }
    passed.push(line)
    if @drafted_once.has(line) { break }
  }

  passed
}
