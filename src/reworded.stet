// Guesses whether a customer has a faulty sentence in its words from before a rewording. A
// rewording doesn't say which sentence became which, so this goes by those that it put in and took
// out. Here a `line` is a position among the lines that were drafted for the reply.
import ./history { History }
import ./prose
import ./tracking { Trace }

pub type Guesses { swaps: List<Swap>, moves: Moves }

// `origins` has each sentence of the `lines` as drafted, with the positions of those that had it.
// `strays` are those of the usage that's being corrected, which is the reply's `source`.
pub fn Guesses.new(
  lines: [History],
  origins: Map<Text, List<Size>>,
  sent: [Text],
  source: Int,
  strays: [Trace],
) -> Guesses {
  swaps = lines.map(Swap.new)
  Guesses { moves: Moves(lines, swaps, origins, sent, source, strays), swaps }
}

// The sentences that a line's rewordings changed. `gained` is how many more they put in than they
// took out.
data Swap { put_in: Set<Text> = Set(), taken_out: Set<Text> = Set(), gained: Int = 0 }

fn Swap.new(line: History) -> Swap {
  var swap = Swap {}
  for rewording in line.rewordings {
    // Sentences are counted, since one may be reworded into another that the line has already.
    var gains = Map<Str, Int>()
    for sentence in prose.sentences(rewording.was).all() { gains.get_or_insert(sentence, 0) -= 1 }
    for sentence in prose.sentences(rewording.now).all() { gains.get_or_insert(sentence, 0) += 1 }
    for sentence, gain in gains {
      swap.gained += gain
      if gain > 0 { swap.put_in.add(sentence) }
      if gain < 0 { swap.taken_out.add(sentence) }
    }
  }

  swap
}

// Whether a rewording put one of the sentences of `text` in the line.
pub fn Guesses.put_in(self, line: Size, text: Str) -> Bool {
  prose.sentences(text).all().any(sentence => @swaps[line].put_in.has(sentence))
}

// Whether a customer with the wording `current` for the line may have a sentence of `text` in its
// old words, there or in another line.
pub fn Guesses.has_old_words(self, line: Size, text: Str, current: Str) -> Bool {
  if not @put_in(line, text) { return false }
  @swaps[line].taken_out.any(sentence => current.contains(sentence))
    or @may_be_moved_and_reworded(line, text)
}

// The rest of this file is for one case, in which the old words are in another line of the reply.

// These are worked out once for a reply, since each of its traces may need them. `losers` are the
// lines that were sent, and have lost a sentence to a rewording.
data Moves {
  taken_out_anywhere: Set<Text> = Set(),
  losers: List<Size> = [],
  displaced: Set<Text> = Set(),
  had_stray: List<Bool>,
}

fn Moves.new(
  lines: [History],
  swaps: [Swap],
  origins: Map<Text, List<Size>>,
  sent: [Text],
  source: Int,
  strays: [Trace],
) -> Moves {
  var moves = Moves { had_stray: had_stray(lines, source, strays) }
  for line, swap in swaps {
    if swap.taken_out.is_empty() { continue }
    moves.taken_out_anywhere.add_all(swap.taken_out)
    if lines[line].is_traced_to.has(true) { moves.losers.push(line) }
  }

  // It only matters where the agent put a sentence if that's been reworded since.
  if not moves.taken_out_anywhere.is_empty() { moves.displaced = displaced(lines, origins, sent) }
  moves
}

// The agent may have put the old words in another line. Or a rewording moved them from a line that
// was sent, if that lost one of this one's new sentences, or more than it gained. A sentence that
// moved word for word is a stray, and is reviewed where it is.
fn Guesses.may_be_moved_and_reworded(self, line: Size, text: Str) -> Bool {
  own = @swaps[line]
  has_new_words = prose.sentences(text).all().any(sentence => {
    own.put_in.has(sentence) and not @moves.taken_out_anywhere.has(sentence)
  })

  if @moves.had_stray[line] or not has_new_words { return false }
  own.taken_out.has_any(@moves.displaced) or @moves.losers.any(other => {
    other != line and (@swaps[other].taken_out.has_any(own.put_in) or @swaps[other].gained < 0)
  })
}

// The drafted sentences that were sent in a line which counts for none of those that had them.
fn displaced(lines: [History], origins: Map<Text, List<Size>>, sent: [Text]) -> Set<Text> {
  var moved = Set<Text>()
  for at, wording in sent {
    for sentence in prose.sentences(wording).all() {
      if moved.has(sentence) { continue }
      from = origins.get(sentence) else continue
      if not from.any(line => lines[line].is_traced_to[at]) { moved.add(sentence) }
    }
  }

  moved
}

// For each line, whether it's from that source and a correction has found a stray of it.
fn had_stray(lines: [History], source: Int, strays: [Trace]) -> List<Bool> {
  // A stray may be of just a part of a line that was split, so this goes by the usage's version.
  size = lines.last_where(line => line.source == source)?.span.end else 0
  var has_stray = List.filled(size, false)
  for Trace { span, .. } in strays {
    for i in span.start..span.end { has_stray[i] = true }
  }

  lines.map(line => line.source == source and has_stray[line.span.start..line.span.end].has(true))
}
