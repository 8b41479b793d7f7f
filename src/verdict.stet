// Decides what a correction means for one line that a customer received.
import ./template { Line }
import ./tracking { Trace, Tracking }

// Why an agent has to decide.
// - `edited`: the correction overlaps the agent's edit.
// - `other_wording`: the customer doesn't have the wording that was corrected, because an earlier
//   correction was held back or rewritten.
// - `needs_detail`: the new wording needs a detail that the customer wasn't sent.
pub type Doubt = edited | other_wording | needs_detail

pub type Verdict = send | already_right | ask_agent(Doubt)

// A correction to one trace, with the customer's details filled in.
pub data Change { faulty: Text, fixed: Text, has_every_detail: Bool }

// Returns none if the correction makes no difference to these lines.
pub fn change_for(tracking: Tracking, faulty: [Line], fixed: [Line]) -> Change? {
  change = Change {
    faulty: template.fill(faulty, tracking.details),
    fixed: template.fill(fixed, tracking.details),
    has_every_detail: fixed.all(line => line.blanks().all(name => tracking.confirmed.has(name))),
  }

  if change.faulty == change.fixed { none } else { change }
}

// `current` is the wording that the customer was last given for the line.
pub fn judge(trace: Trace, change: Change, current: Str) -> Verdict {
  // Nothing is sent over an agent's edit, to someone without the mistake, or with a detail missing.
  claim (result is :send)
    == (not trace.is_edited
      and change.has_every_detail
      and current == change.faulty
      and current != change.fixed)

  // Nobody is passed over unless they have the new wording.
  claim (result is :already_right) == (current == change.fixed)

  if current == change.fixed { return :already_right }
  if trace.is_edited { return :ask_agent(:edited) }
  if current != change.faulty { return :ask_agent(:other_wording) }
  if not change.has_every_detail { return :ask_agent(:needs_detail) }
  :send
}
