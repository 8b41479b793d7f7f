// Narrows a correction down to the sentences that it changes.
import ./prose { Range, Shared }
import ./template { DetailName, Details, Line }
import ./tracking { Tracking }

// `text` is what's left of the old wording without the sentences that the new one shares at its
// start and end. It's never empty.
pub data FaultyPart { text: Text, replacement: Replacement? }

// What's left of the new wording. `has_every_detail` says whether each detail in it went out in a
// kept line, or is in the faulty part.
pub data Replacement { text: Text, has_every_detail: Bool }

// Returns none if no sentence was faulty, as when one is only added. The part has no replacement if
// swapping one for the other wouldn't be the whole correction, or if it's unclear what to swap.
pub fn find(tracking: Tracking, faulty: [Line], fixed: [Line]) -> FaultyPart? {
  old_text = template.fill(faulty, tracking.details)
  new_text = template.fill(fixed, tracking.details)
  (old_sentences, new_sentences) = (prose.sentences(old_text), prose.sentences(new_text))
  shared = Shared(old_sentences.all(), new_sentences.all())
  wrong = try old_sentences.without(shared)
  text = wrong.of(old_text)

  if faulty is [old_line]
      and fixed is [new_line]
      and indent(old_text) == indent(new_text)
      and prose.find_only(old_text, text, _ => true) is not none
      and new_sentences.without(shared) is some(right) {
    had = blanks_in(old_line, wrong, tracking.details)
    has_every_detail = blanks_in(new_line, right, tracking.details).all(((name, needed)) => {
      tracking.confirmed.has(name)
        or (tracking.details.has(name) and had.any(it => it.0 == name and it.1.contains(needed)))
    })

    return FaultyPart {
      text,
      replacement: Replacement { text: right.of(new_text), has_every_detail },
    }
  }

  FaultyPart { text, replacement: none }
}

fn indent(line: Str) -> Str { line[..line.skip(0, prose.spaces)] }

// Each blank in that range of the filled-in line, with as much of its detail as is in the range. A
// sentence can end inside a detail, as in "Dr. Lee".
fn blanks_in(line: Line, range: Range, details: Details) -> List<(DetailName, Text)> {
  var found = List<(DetailName, Text)>(), start = 0
  for piece in line.pieces {
    text = piece.fill(details)
    (from, to) = (max(range.start - start, 0), min(range.end - start, text.size))
    if piece is :blank(name) and from < to { found.push((name, text[from..to])) }
    start += text.size
  }

  found
}
