// Splits wording into words or sentences, and finds and replaces those in which two wordings
// differ.
import unicode

pub const spaces = ascii_set(" \t")

// Where something is in a text, in bytes.
pub data Range { start: Size, end: Size } where start <= end

pub fn Range.of(self, text: Str) -> Str { text[@start..@end] }

// A text, and where each of its parts is.
pub data Parts { text: Str, ranges: List<Range> }

pub fn Parts.all(self) -> List<Str> { @ranges.map(range => range.of(@text)) }

pub fn words(line: Str) -> Parts {
  var ranges = List<Range>(), start = line.skip(0, spaces)
  while start < line.size {
    end = start + line.bytes[start..].find_in_or_end(spaces)
    ranges.push(Range { start, end })
    start = line.skip(end, spaces)
  }

  Parts { text: line, ranges }
}

// The spaces around a sentence aren't part of it.
pub fn sentences(text: Str) -> Parts {
  claim result.text == text
  claim every range in result.ranges {
    starts_sentence(text, range.start) and is_sentence_end(text, range.end)
  }

  var ranges = List<Range>(), begun: Size? = none
  for at, byte in text.bytes {
    invariant if begun is some(start) {
      start < at and starts_sentence(text, start)
    } else {
      is_between_sentences(text, at)
    }

    if is_gap(byte) { continue }
    start = begun else at
    if ends_sentence(text, at) {
      ranges.push(Range { start, end: at + 1 })
      begun = none
    } else {
      begun = start
    }
  }

  Parts { text, ranges }
}

spec fn is_space(byte: u8) -> Bool { byte == ' ' or byte == '\t' }

// A sentence ends at a line's end, or at a `.`, `!` or `?` that has a non-space before it, and
// spaces and a capital letter after it.
spec fn is_sentence_end(text: Str, end: Int) -> Bool {
  0 < end <= text.size and not is_space(text[end - 1]) and any next in end..=text.size {
    (every at in end..next { is_space(text[at]) })
      and (next == text.size
        or text[next] == '\n'
        or (text[end - 1] is '.' | '!' | '?'
          and end >= 2
          and not is_space(text[end - 2])
          and next > end
          and text.bytes.decode_char(next) is some((c, _))
          and unicode.is_upper(c)))
  }
}

// Only spaces and line breaks have come since the text's start or a sentence's end.
spec fn is_between_sentences(text: Str, at: Int) -> Bool {
  0 <= at <= text.size and any end in 0..=at {
    (end == 0 or is_sentence_end(text, end))
      and every k in end..at { is_space(text[k]) or text[k] == '\n' }
  }
}

spec fn starts_sentence(text: Str, start: Int) -> Bool {
  is_between_sentences(text, start) and start < text.size and not is_space(text[start])
}

fn is_gap(byte: u8) -> Bool { spaces.has(byte) or byte == '\n' }

// Whether the byte at `at`, which isn't a gap, is the last of a sentence.
fn ends_sentence(text: Str, at: Size) -> Bool {
  claim if result and not is_space(text[at]) { is_sentence_end(text, at + 1) }

  next = text.skip(at + 1, spaces)
  if next == text.size or text[next] == '\n' { return true }
  text[at] is '.' | '!' | '?'
    and at > 0
    and not is_gap(text[at - 1])
    and next > at + 1
    and text.bytes.decode_char(next) is some((c, _))
    and unicode.is_upper(c)
}

// How many parts two wordings share at their start, and then at their end.
pub data Shared { leading: Size, trailing: Size }

pub fn Shared.new(first: [Str], second: [Str]) -> Shared {
  most = min(first.size, second.size)
  var leading = 0, trailing = 0
  while leading < most and first[leading] == second[leading] { leading += 1 }
  while leading + trailing < most
      and first[first.size - 1 - trailing] == second[second.size - 1 - trailing] {
    trailing += 1
  }

  Shared { leading, trailing }
}

// What's left once the shared parts are set aside, if anything is.
pub fn Parts.without(self, shared: Shared) -> Range? {
  left = @ranges[shared.leading..@ranges.size - shared.trailing]
  Range { start: (try left.first()).start, end: (try left.last()).end }
}

// Where `text` has `part`, if just one of those places counts. They may overlap.
pub fn find_only(text: Str, part: Str, counts: fn(Range) -> Bool) -> Range? {
  claim if result is some(range) {
    range.end == range.start + part.size and appears_at(text.bytes, part.bytes, range.start)
  }

  var found: Range? = none, from = 0
  while from <= text.size {
    start = from + (text.bytes[from..].find_bytes(part) else break)
    range = Range { start, end: start + part.size }
    if counts(range) {
      if found is not none { return none }
      found = range
    }

    from = start + 1
  }

  found
}

// Whether no letter or digit touches that range of the text.
pub fn stands_apart(text: Str, range: Range) -> Bool {
  var before = text[..range.start], after = text[range.end..]
  not (is_letter_or_digit(before.next_back()) or is_letter_or_digit(after.next_char()))
}

fn is_letter_or_digit(neighbor: Char?) -> Bool {
  neighbor is some(c) and (unicode.is_letter(c) or unicode.is_digit(c))
}

// `text` with `part` replaced, if it has that just once, and both that and its replacement are
// whole sentences there.
pub fn replace_sentences(text: Str, part: Str, replacement: Str) -> Text? {
  // The text had the part word for word, as whole sentences, and every other byte stays. The
  // replacement is whole sentences there too, so it runs into neither of its neighbors.
  claim if result is some(now) {
    any start in 0..=text.size - part.size {
      text.bytes[start..start + part.size] == part.bytes
        and starts_sentence(text, start)
        and is_sentence_end(text, start + part.size)
        and now.bytes == text.bytes[..start] + replacement.bytes + text.bytes[start + part.size..]
        and starts_sentence(now, start)
        and is_sentence_end(now, start + replacement.size)
    }
  }

  found = try find_only(text, part, _ => true)
  if not is_whole_sentences(text, found) { return none }
  now = replaced(text, found, replacement)
  put_in = Range { start: found.start, end: found.start + replacement.size }
  if is_whole_sentences(now, put_in) { now } else { none }
}

fn is_whole_sentences(text: Str, range: Range) -> Bool {
  claim if result {
    starts_sentence(text, range.start) and is_sentence_end(text, range.end)
  }

  ranges = sentences(text).ranges
  ranges.any(it => it.start == range.start) and ranges.any(it => it.end == range.end)
}

pub fn replaced(text: Str, range: Range, replacement: Str) -> Text {
  text[..range.start] + replacement + text[range.end..]
}
