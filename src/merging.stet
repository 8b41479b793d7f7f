// Merges a correction into an agent's own wording, word by word. That's only a guess, so it's
// offered to the agent and never sent automatically.
import ./prose { Shared }

// `was` with the change from `faulty` to `suggested` made in it, if it's clear where that goes.
pub fn merged(was: Str, faulty: Str, suggested: Str) -> Text? {
  if faulty.has('\n') or suggested.has('\n') { return none }
  (old_words, new_words) = (prose.words(faulty), prose.words(suggested))
  var shared = Shared(old_words.all(), new_words.all())

  // Words that were only added or only dropped are placed by the word next to them.
  if old_words.without(shared) is none or new_words.without(shared) is none {
    if shared.leading > 0 {
      shared.leading -= 1
    } else if shared.trailing > 0 {
      shared.trailing -= 1
    }
  }

  wrong = (try old_words.without(shared)).of(faulty)
  right = (try new_words.without(shared)).of(suggested)
  if wrong == right { return none }
  found = try prose.find_only(was, wrong, range => prose.stands_apart(was, range))
  prose.replaced(was, found, right)
}
