// Tells the copies of a repeated line apart by the lines that were drafted only once.

// `in_both` has the draft's lines that the reply has exactly. Neither set has blank lines.
pub type Landmarks { drafted_once: Set<Text>, in_both: Set<Text> }

pub fn Landmarks.new(draft: [Str], reply: [Str]) -> Landmarks {
  var counts = Map<Text, Int>()
  for line in draft {
    if not line.is_blank() { counts.increment(line) }
  }

  Landmarks {
    drafted_once: Set.of(counts.filter((_, count) => count == 1).keys()),
    in_both: Set.of(reply.filter(line => counts.has(line)).map(line => Text(line))),
  }
}

// Whether the reply's line `at` is where the draft's line `i` was. One side isn't enough, since the
// landmark there may be another passage's, and the agent may have moved this one away from it.
pub fn Landmarks.agree(self, draft: [Str], i: Size, reply: [Str], at: Size) -> Bool {
  (above, below) = (draft[..i].reversed(), draft[i + 1..])
  (@drafted_once.is_empty() or @nearest_was_sent(above) or @nearest_was_sent(below))
    and @up_to_landmark(above) == @up_to_landmark(reply[..at].reversed())
    and @up_to_landmark(below) == @up_to_landmark(reply[at + 1..])
}

fn Landmarks.nearest_was_sent(self, lines: [Str]) -> Bool {
  lines.first_where(line => @drafted_once.has(line)) is some(nearest) and @in_both.has(nearest)
}

// The lines as far as the first landmark, without those that were added, edited or removed.
fn Landmarks.up_to_landmark(self, lines: [Str]) -> List<Str> {
  var passed = List<Str>()
  for line in lines {
    if not @in_both.has(line) { continue }
    passed.push(line)
    if @drafted_once.has(line) { break }
  }

  passed
}
