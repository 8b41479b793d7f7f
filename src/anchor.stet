// Recognizes a passage's line by a customer's detail and the word that's next to it, as in the
// `-u ann` of `scancel -u {{user}}`. That may be all that's left of a long sentence.
import unicode
import ./likeness { is_gap, is_unspaced }
import ./template { Details, Line }

// A line's characters, with differences of case taken out.
pub fn fold(text: Str) -> List<Char> { text.char_list().map(c => unicode.fold_char(c)) }

// A detail and a word of the passage's own, in the order that the passage has them. `before` and
// `after` are the characters around the two in the filled-in line.
pub data Anchor { before: Char?, left: List<Char>, right: List<Char>, after: Char? }
  where left.size > 0 and right.size > 0

// A blank that wasn't filled in is neither a detail nor a word.
pub fn all_in(line: Line, details: Details) -> List<Anchor> {
  pieces = line.pieces.map(piece => fold(piece.fill(details)))
  text = pieces.flat_map(piece => piece)
  var anchors = List<Anchor>(), end = 0
  for i, piece in line.pieces {
    start = end
    end += pieces[i].size
    if not (piece is :blank(name) and details.has(name)) { continue }
    if line.pieces.get(i - 1) is some(:literal(_))
        and last_word(pieces[i - 1]) is some((from, to)) {
      offset = start - pieces[i - 1].size
      anchors.push(anchor_at(text, (offset + from, offset + to), (start, end)))
    }

    if line.pieces.get(i + 1) is some(:literal(_))
        and first_word(pieces[i + 1]) is some((from, to)) {
      anchors.push(anchor_at(text, (start, end), (end + from, end + to)))
    }
  }

  anchors
}

// Where something starts and ends in a line.
type Range = (Int, Int)

fn anchor_at(text: [Char], left: Range, right: Range) -> Anchor {
  Anchor {
    before: text.get(left.0 - 1),
    left: text[left.0..left.1],
    right: text[right.0..right.1],
    after: text.get(right.1),
  }
}

fn first_word(text: [Char]) -> Range? {
  start = try text.find_where(c => not is_gap(c))
  var end = start + 1
  while splits_word(text, end) { end += 1 }
  (start, end)
}

fn last_word(text: [Char]) -> Range? {
  (start, end) = try first_word(text.reversed())
  (text.size - end, text.size - start)
}

// Whether `text[at - 1]` and `text[at]` are in one word.
fn splits_word(text: [Char], at: Int) -> Bool {
  0 < at < text.size and [text[at - 1], text[at]].all(c => not (is_gap(c) or is_unspaced(c)))
}

// Whether `line`, which is folded, has both whole, with nothing but spaces and punctuation between.
pub fn Anchor.is_in(self, line: [Char]) -> Bool {
  claim result == any end in 0..line.size {
    @left_ends_at(line, end) and any start in end..line.size {
      @right_starts_at(line, start) and every k in end..start { is_gap(line[k]) }
    }
  }

  var is_after_left = false
  for at, c in line {
    invariant is_after_left == any end in 0..at {
      @left_ends_at(line, end) and every k in end..at { is_gap(line[k]) }
    }

    if @left_ends_at(line, at) { is_after_left = true }
    if is_after_left and @right_starts_at(line, at) { return true }
    if is_after_left and not is_gap(c) { is_after_left = false }
  }

  false
}

// The two may touch each other, as in `-uann`. At their other ends they mustn't be part of a longer
// word, unless they are in the passage too, as the detail is in `--mem={{size}}G`.
fn Anchor.left_ends_at(self, line: [Char], end: Size) -> Bool {
  start = end - @left.size
  start >= 0
    and line[start..end] == @left
    and (not splits_word(line, start) or line.get(start - 1) == @before)
}

fn Anchor.right_starts_at(self, line: [Char], start: Size) -> Bool {
  end = start + @right.size
  end <= line.size
    and line[start..end] == @right
    and (not splits_word(line, end) or line.get(end) == @after)
}
