// Splits wording into words or sentences, and finds and replaces those in which two wordings
// differ.
import unicode

pub const spaces = ascii_set(" \t")

// Where something is in a text, in bytes.
pub data Range { start: Size, end: Size } where start <= end

pub fn Range.of(self, text: Str) -> Str { text[@start..@end] }

// A text, and where each of its parts is.
pub data Parts { text: Str, ranges: List<Range> }

pub fn Parts.all(self) -> List<Str> { @ranges.map(range => range.of(@text)) }

pub fn words(line: Str) -> Parts {
  var ranges = List<Range>(), start = line.skip(0, spaces)
  while start < line.size {
    end = start + line.bytes[start..].find_in_or_end(spaces)
    ranges.push(Range { start, end })
    start = line.skip(end, spaces)
  }

  Parts { text: line, ranges }
}

// The spaces around a sentence aren't part of it.
pub fn sentences(text: Str) -> Parts {
  var ranges = List<Range>(), begun: Size? = none
  for at, byte in text.bytes {
    if is_gap(byte) { continue }
    start = begun else at
    if ends_sentence(text, at) {
      ranges.push(Range { start, end: at + 1 })
      begun = none
    } else {
      begun = start
    }
  }

  Parts { text, ranges }
}

fn is_gap(byte: u8) -> Bool { spaces.has(byte) or byte == '\n' }

// Whether the byte at `at`, which isn't a gap, is the last of a sentence.
fn ends_sentence(text: Str, at: Size) -> Bool {
  next = text.skip(at + 1, spaces)
  if next == text.size or text[next] == '\n' { return true }
  text[at] is '.' | '!' | '?'
    and at > 0
    and not is_gap(text[at - 1])
    and next > at + 1
    and text.bytes.decode_char(next) is some((c, _))
    and unicode.is_upper(c)
}

// How many parts two wordings share at their start, and then at their end.
pub data Shared { leading: Size, trailing: Size }

pub fn Shared.new(first: [Str], second: [Str]) -> Shared {
  most = min(first.size, second.size)
  var leading = 0, trailing = 0
  while leading < most and first[leading] == second[leading] { leading += 1 }
  while leading + trailing < most
      and first[first.size - 1 - trailing] == second[second.size - 1 - trailing] {
    trailing += 1
  }

  Shared { leading, trailing }
}

// What's left once the shared parts are set aside, if anything is.
pub fn Parts.without(self, shared: Shared) -> Range? {
  left = @ranges[shared.leading..@ranges.size - shared.trailing]
  Range { start: (try left.first()).start, end: (try left.last()).end }
}

// Where `text` has `part`, if just one of those places counts. They may overlap.
pub fn find_only(text: Str, part: Str, counts: fn(Range) -> Bool) -> Range? {
  var found: Range? = none, from = 0
  while from <= text.size {
    start = from + (text.bytes[from..].find_bytes(part) else break)
    range = Range { start, end: start + part.size }
    if counts(range) {
      if found is not none { return none }
      found = range
    }

    from = start + 1
  }

  found
}

// `text` with `part` replaced, if it has that just once, and as whole sentences.
pub fn replace_sentences(text: Str, part: Str, replacement: Str) -> Text? {
  found = try find_only(text, part, _ => true)
  ranges = sentences(text).ranges
  is_whole = ranges.any(it => it.start == found.start) and ranges.any(it => it.end == found.end)
  if is_whole { replaced(text, found, replacement) } else { none }
}

pub fn replaced(text: Str, range: Range, replacement: Str) -> Text {
  text[..range.start] + replacement + text[range.end..]
}
