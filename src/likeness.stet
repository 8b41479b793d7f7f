// Finds the lines of a reply that may be what an agent made of a passage's line.
//
// It leans toward yes. A line that's wrongly taken for edited costs an agent a look, but one that's
// wrongly taken for removed leaves a customer with the mistake.
import unicode

pub fn is_gap(c: Char) -> Bool { c.is_space() or unicode.is_punctuation_or_symbol(c) }

// Some scripts have no spaces, so each character counts as a word. These are Thai and Lao, Burmese,
// Khmer, and everything from Chinese up.
pub fn is_unspaced(c: Char) -> Bool {
  Int(c) is 0xE00..=0xEFF | 0x1000..=0x109F | 0x1780..=0x17FF | 0x2E80..=0x10FFFF
}

// The runs of letters and digits in `text`, with differences of case taken out.
pub fn words(text: Str) -> List<Text> {
  var spaced = ""
  for c in text.chars {
    if is_gap(c) or not unicode.is_printable(c) {
      spaced.push(' ')
    } else if is_unspaced(c) {
      spaced.add(" {unicode.fold_char(c)} ")
    } else {
      spaced.push_char(unicode.fold_char(c))
    }
  }

  spaced.words().map(word => Text(word))
}

// The same, except that a line of punctuation is its own word.
pub fn words_of_line(text: Str) -> List<Text> {
  found = words(text)
  if found.is_empty() and not text.is_blank() { [unicode.trim(text)] } else { found }
}

fn phrases(words: [Text]) -> Set<Text> {
  var found = Set<Text>()
  for end in 3..=words.size { found.add(words[end - 3..end].join(" ")) }
  found
}

// Which of a reply's lines have each word, and each run of three words.
pub type Index { lines_with: Map<Text, List<Size>>, word_counts: List<Size> }

pub fn Index.new(reply: [Str]) -> Index {
  var index = Index { lines_with: Map(), word_counts: [] }
  for at, text in reply {
    in_order = words_of_line(text)
    distinct = Set.of(in_order)
    index.word_counts.push(distinct.size)
    for key in distinct.union(phrases(in_order)) {
      index.lines_with.get_or_insert(key, []).push(at)
    }
  }

  index
}

// For each line of the reply, how many of `keys` it has.
fn Index.hits(self, keys: Set<Text>) -> List<Int> {
  var counts = List.filled(@word_counts.size, 0)
  for key in keys {
    for at in @lines_with.get(key) else continue { counts[at] += 1 }
  }

  counts
}

// For each line of the reply, how many of `words` it shares, or 0 if it doesn't resemble them.
pub fn Index.scores(self, words: [Text]) -> List<Int> {
  distinct = Set.of(words)
  (shared, shared_phrases) = (@hits(distinct), @hits(phrases(words)))
  List.filled_by(shared.size, at => {
    has_half = 2 * shared[at] >= distinct.size      // reworded, or joined to another line
    is_a_piece = 2 * shared[at] > @word_counts[at]  // trimmed, or split
    is_quoted = shared_phrases[at] > 0              // lifted into the agent's own sentence
    if has_half or is_a_piece or is_quoted { shared[at] } else { 0 }
  })
}
