// Decides what a correction means for one line that a customer received.
import ./drafts { Draft }
import ./faulty_part { FaultyPart }
import ./prose
import ./template { Line }
import ./tracking { Trace, Tracking }

// Why an agent has to decide.
// - `edited`: the correction may overlap the agent's edit, or a line that wasn't kept has a stray.
// - `other_wording`: the customer doesn't have the wording that was corrected, because an earlier
//   correction was held back or rewritten, or their kept line was reworded. Or a line that was kept
//   from another passage line has a stray.
// - `needs_detail`: the new wording needs a detail that the customer wasn't sent.
pub type Doubt = edited | other_wording | needs_detail

// `send` has the customer's whole new wording. `never_sent` is for an edited line that the faulty
// part was left out of.
pub type Verdict = send(Text) | already_right | never_sent | ask_agent(Doubt)

// A correction to one trace, with the customer's details filled in. A kept line is corrected whole,
// so only one that counts as edited has a `part`.
pub data Change { faulty: Text, fixed: Text, has_every_detail: Bool, part: FaultyPart? = none }

// Returns none if the correction makes no difference to these lines.
pub fn change_for(tracking: Tracking, trace: Trace, faulty: [Line], fixed: [Line]) -> Change? {
  change = Change {
    faulty: template.fill(faulty, tracking.details),
    fixed: template.fill(fixed, tracking.details),
    has_every_detail: fixed.all(line => line.blanks().all(name => tracking.confirmed.has(name))),
  }

  if change.faulty == change.fixed { return none }
  if not trace.counts_as_edited() { return change }
  Change { ..change, part: faulty_part.find(tracking, faulty, fixed) }
}

// `version` is the one that the correction made. `current` is the wording that the customer was
// last given for the line, and `was_reviewed` says whether an earlier correction gave it a review.
pub fn judge(
  trace: Trace,
  version: Int,
  change: Change,
  current: Str,
  was_reviewed: Bool,
  draft: Draft?,
) -> Verdict {
  spec is_as_edited = trace.is_edited or trace.is_reworded or trace.stray_since is not none

  // A line with a stray goes to the agent, and so does each later correction that it still needs.
  claim if trace.stray_since is some(since) and (since == version or current != change.fixed) {
    result == :ask_agent(if trace.is_edited { :edited } else { :other_wording })
  }

  // A kept line's new wording isn't sent to someone without the mistake, or with a detail missing.
  claim if not is_as_edited {
    (result is :send(_))
        == (change.has_every_detail and current == change.faulty and current != change.fixed)
      and if result is :send(now) { now == change.fixed }
  }

  // In an edited or reworded line, just the faulty part is replaced, and only where it can be
  // nothing else.
  claim if is_as_edited and result is :send(now) {
    not was_reviewed
      and change.part is some(part)
      and part.replacement is some(replacement)
      and replacement.has_every_detail
      and prose.replace_sentences(current, part.text, replacement.text) == some(now)
      and draft is some(known)
      and not known.has_elsewhere(trace, part.text)
      and not known.had_twice(trace, part.text)
  }

  // Nobody is passed over unless they have the new wording, or no sentence of the faulty part.
  claim (result is :already_right)
    == (current == change.fixed and trace.stray_since != some(version))
  claim if result is :never_sent {
    is_as_edited
      and not was_reviewed
      and change.part is some(part)
      and draft is some(known)
      and known.has_all_of(trace)
      and not known.has_before_rewording(trace, part.text, current)
      and every sentence in prose.sentences(part.text).all() { not current.contains(sentence) }
  }

  // The agent isn't told that they edited a line which they kept.
  claim if result is :ask_agent(:edited) { trace.is_edited }

  if current == change.fixed and trace.stray_since != some(version) { return :already_right }
  if trace.stray_since is not none { return unclear(trace) }
  if trace.counts_as_edited() {
    if not was_reviewed and change.part is some(part) and draft is some(known) {
      return judge_edited(trace, part, current, known)
    }

    return unclear(trace)
  }

  if current != change.faulty { return :ask_agent(:other_wording) }
  if not change.has_every_detail { return :ask_agent(:needs_detail) }
  :send(change.fixed)
}

fn unclear(trace: Trace) -> Verdict {
  :ask_agent(if trace.is_edited { :edited } else { :other_wording })
}

fn judge_edited(trace: Trace, part: FaultyPart, current: Str, draft: Draft) -> Verdict {
  // A sentence of the agent's own may be the faulty one in other words.
  was_left_out = draft.has_all_of(trace)
    and not prose.sentences(part.text).all().any(sentence => current.contains(sentence))
    and not draft.has_before_rewording(trace, part.text, current)

  if was_left_out { return :never_sent }
  replacement = part.replacement else return unclear(trace)
  now = prose.replace_sentences(current, part.text, replacement.text) else return unclear(trace)
  if draft.has_elsewhere(trace, part.text) or draft.had_twice(trace, part.text) {
    return unclear(trace)
  }

  if replacement.has_every_detail { :send(now) } else { :ask_agent(:needs_detail) }
}
