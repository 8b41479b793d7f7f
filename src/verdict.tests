import ./template { Details }
import ./tracking { Span }

// What becomes of correcting `cd /home/{{user}}` to `fixed`, for a customer who has `current`, if
// it can't be told what was drafted.
fn verdict_on(fixed: Str, current: Str, is_edited: Bool) -> Verdict? {
  var details = Details()
  details["user"] = "ann"
  details["project"] = "astro"
  trace = Trace { span: Span { start: 0, end: 1 }, line: 1, is_edited }
  tracking = Tracking { details, confirmed: ["user"], traces: [trace] }
  change = try change_for(tracking, trace, [Line.parse(`cd /home/{{user}}`)], [Line.parse(fixed)])
  judge(trace, 2, change, current, was_reviewed: false, draft: none)
}

test verdict_on {
  `cd /work/{{user}}`, "cd /home/ann", false    => some(:send("cd /work/ann"))
  `cd /home/{{user}}`, "cd /home/ann/a", true   => none
  `cd /home/ann`, "cd /home/ann", false         => none
  `cd /work/{{user}}`, "cd /home/ann/a", true   => some(:ask_agent(:edited))
  `cd /work/{{user}}`, "cd /home/ann", true     => some(:ask_agent(:edited))
  `cd /work/{{user}}`, "cd /work/ann", true     => some(:already_right)
  `cd /work/{{user}}`, "cd /old/ann", false     => some(:ask_agent(:other_wording))
  `cd /work/{{group}}`, "cd /home/ann", false   => some(:ask_agent(:needs_detail))
  `cd /work/{{project}}`, "cd /home/ann", false => some(:ask_agent(:needs_detail))
}

// The same for a line with a stray, which the correction that made version `stray_since` found.
fn verdict_on_stray(stray_since: Int, current: Str, is_edited: Bool) -> Verdict {
  trace = Trace { span: Span { start: 0, end: 1 }, line: 1, is_edited, stray_since }
  change = Change { faulty: "make", fixed: "make all", has_every_detail: true }
  judge(trace, 3, change, current, was_reviewed: false, draft: none)
}

test verdict_on_stray {
  3, "make", true     => :ask_agent(:edited)
  3, "make", false    => :ask_agent(:other_wording)
  3, "make all", true => :ask_agent(:edited)
  2, "make", false    => :ask_agent(:other_wording)
  2, "make all", true => :already_right
}
