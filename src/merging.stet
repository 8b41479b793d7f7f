// Merges a correction into an agent's own wording, word by word. That's only a guess, so it's
// offered to the agent and never sent automatically.
import unicode
import ./prose { Range, Shared }

// `was` with the change from `faulty` to `suggested` made in it, if it's clear where that goes.
pub fn merged(was: Str, faulty: Str, suggested: Str) -> Text? {
  if faulty.has('\n') or suggested.has('\n') { return none }
  (old_words, new_words) = (prose.words(faulty), prose.words(suggested))
  var shared = Shared(old_words.all(), new_words.all())

  // Words that were only added or only dropped are placed by the word next to them.
  if old_words.without(shared) is none or new_words.without(shared) is none {
    if shared.leading > 0 {
      shared.leading -= 1
    } else if shared.trailing > 0 {
      shared.trailing -= 1
    }
  }

  wrong = (try old_words.without(shared)).of(faulty)
  right = (try new_words.without(shared)).of(suggested)
  if wrong == right { return none }
  prose.replaced(was, try prose.find_only(was, wrong, range => stands_apart(was, range)), right)
}

// Whether no letter or digit touches that range of the text.
fn stands_apart(text: Str, range: Range) -> Bool {
  var before = text[..range.start], after = text[range.end..]
  not (is_letter_or_digit(before.next_back()) or is_letter_or_digit(after.next_char()))
}

fn is_letter_or_digit(neighbor: Char?) -> Bool {
  neighbor is some(c) and (unicode.is_letter(c) or unicode.is_digit(c))
}
