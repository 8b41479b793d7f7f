import ./sample { broken_rule, person }
import ./state { Message }

const automatic =
  "an automatic correction replaces just what was faulty, with its reply's own details"

const missed = "each corrected line reaches its customer or their agent"

fn to_kept_line() -> Correction {
  Correction {
    reply: 1,
    line: 1,
    was: "cd ann",
    now: "cd /work/ann",
    reason: "A slip",
    agent: none,
  }
}

fn of_edited_line() -> Review {
  Review {
    trace: trace_key(sample.key(), 1),
    place: Place { conversation: "c", reply: 1, line: 2 },
    agent: person("gus"),
    reason: "A slip",
    doubt: :edited,
    faulty: Excerpt { version: 1, span: Span { start: 2, end: 3 } },
    fixed: Excerpt { version: 2, span: Span { start: 3, end: 4 } },
    at: Moment.epoch(),
  }
}

// What a step of the sweep saves. As it stands, it's right for `sample.corrected()`.
data Step {
  corrections: List<Correction> = [to_kept_line()],
  reviews: List<Review> = [of_edited_line()],
  is_finished: Bool = true,
  stops_at: Int? = none,
}

fn tell(edit after: State, correction: Correction) {
  _ = after.append("c", Message { at: Moment.epoch(), body: :correction(correction) })
}

fn Step.save(self, edit after: State) {
  for correction in @corrections { tell(edit after, correction) }
  for i, review in @reviews { after.reviews.insert("r{i}", review) }
  if @is_finished { after.usages.put(sample.key(), sample.moved_on()) }
  _ = after.passages.update(
    "p",
    passage => passage.resume_at = @stops_at.map(i => trace_key(sample.key(), i)),
  )
}

fn broken_by(spoil: fn(edit Step), before: State = sample.corrected()) -> Text {
  var step = Step {}
  spoil(edit step)
  broken_rule(before, "", after => step.save(edit after))
}

fn after_step(step: Step) -> State {
  var after = sample.corrected()
  step.save(edit after)
  after
}

test "an automatic correction has the passage's new wording, and that reply's details" {
  expect broken_by(_ => {}) == ""
  wrong = each("cd /work/bo", "cd /work/Ann", `cd /work/{{user}}`, "cd /tmp/ann", "cd ann")
  expect broken_by(step => step.corrections[0].now = wrong) == automatic
  expect broken_by(step => step.corrections[0].reason = "Another slip") == automatic

  // Ann's project was only in the line that was removed.
  with_project = sample.corrected(`cd {{project}}`)
  expect broken_by(step => step.corrections[0].now = "cd astro", with_project) == automatic
}

test "an automatic correction is to the very line that was corrected, if it was kept" {
  wrong = each(
    Correction { ..to_kept_line(), line: 3, was: "ls", now: "id\nquota astro" },
    Correction { ..to_kept_line(), line: 3, was: "ls" },
    Correction { ..to_kept_line(), line: 2, was: "make -j", now: "make all" },
    Correction { ..to_kept_line(), line: 4 },
  )

  expect broken_by(step => step.corrections.push(wrong)) == automatic
}

test "an automatic correction is sent once, by the step that goes past its line" {
  again = Correction { ..to_kept_line(), replaces: 2 }
  expect broken_by(step => step.corrections.push(again)) == automatic
  expect broken_rule(after_step(Step {}), "", after => tell(edit after, again)) == automatic
  expect broken_by(step => step.is_finished = false) == automatic
}

test "each corrected line reaches its customer or their agent" {
  expect broken_by(step => step.corrections.clear()) == missed
  expect broken_by(step => step.reviews.clear()) == missed

  // Gus had put his line right by himself.
  expect broken_by(step => step.reviews.clear(), sample.corrected(third: "make -j")) == ""
}

test "a step that ends partway owes just the lines that it went past" {
  first = Step { reviews: [], is_finished: false, stops_at: 1 }
  expect broken_by(step => step = first) == ""
  expect broken_by(step => step = Step { ..first, stops_at: 2 }) == missed
  expect broken_by(step => step.corrections.clear(), after_step(first)) == ""
  expect broken_by(step => step = Step { corrections: [], reviews: [] }, after_step(first))
    == missed
}

test "a review is of a line that was sent and corrected" {
  right = of_edited_line()
  wrong = each(
    Review { ..right, trace: trace_key(sample.key(), 2), place: Place { ..right.place, line: 3 } },
    Review { ..right, place: Place { ..right.place, line: 3 } },
    Review { ..right, agent: person("hal") },
    Review { ..right, fixed: right.faulty },
  )

  expect broken_by(step => step.reviews = [wrong])
    == "a review is of a line that was sent and corrected"
}

test "only an agent or a later correction closes a review" {
  expect broken_rule(after_step(Step {}), "gus", after => after.reviews.remove("r0")) == ""
  expect broken_rule(after_step(Step {}), each("", "ann"), after => after.reviews.remove("r0"))
    == "only an agent or a later correction closes a review"
}

fn broken_by_answer(user_id: Str, agent: Str, line: Int, closes: Bool = true) -> Text {
  var before = after_step(Step {})
  _ = before.conversations.update("c", row => row.read_through = row.last_message)
  broken_rule(before, user_id, after => {
    if closes { after.reviews.remove("r0") }
    tell(edit after, Correction {
      ..to_kept_line(),
      line,
      was: "make -j",
      now: "make -j all",
      agent: person(agent),
    })
  })
}

test "an agent's correction answers a review of that line, under their own name" {
  rule = "an agent's correction answers a review of that line"
  expect broken_by_answer("gus", "gus", 2) == ""
  expect broken_by_answer("gus", "gus", each(1, 3, 4)) == rule
  expect broken_by_answer("gus", "gus", 2, closes: false) == rule

  forged = "a message comes from its sender, who may write there"
  expect broken_by_answer("gus", "hal", 2) == forged and broken_by_answer("ann", "ann", 2) == forged
}

// Ann hasn't read an earlier correction, which gave her the wording that's now corrected.
fn with_unread() -> State {
  var before = sample.corrected()
  tell(edit before, Correction { ..to_kept_line(), was: "cd", now: "cd ann" })
  before
}

test "only the latest of a line's unread corrections is shown" {
  rule = "only the latest of a line's unread corrections is shown"
  merged = Correction { ..to_kept_line(), was: "cd", replaces: 2 }
  expect broken_by(step => step.corrections = [merged], with_unread()) == ""
  expect broken_by(_ => {}, with_unread()) == rule
  expect broken_by(step => step.corrections[0].replaces = 1) == rule
}

test "a correction quotes the wording that its customer knows" {
  rule = "a correction quotes the wording that its customer knows"
  expect broken_by(step => step.corrections[0].was = "cd bo") == rule
  expect broken_by(step => step.corrections[0].replaces = 2, with_unread()) == rule
}

test "a customer who has written more than the limits allow still gets a correction" {
  var before = sample.corrected()
  question = state.Question { customer: person("ann"), text: "x".repeat(1_000) }
  for _ in 0..5_001 {
    _ = before.append("c", Message { at: Moment.epoch(), body: :question(question) })
  }

  expect broken_by(_ => {}, before) == ""
}

// The line that Gus edited had three sentences, which he sent as `sent`. Only it is corrected.
fn with_sentences(sent: Str, fixed: Str) -> State {
  var before = sample.saved()
  (first, second) = (`quota {{project}}`, `cd {{user}}`)
  before.versions.put(("p", 1), sample.version([first, second, "Log in. Run make. Wait.", "ls"]))
  sample.send(edit before, sample.usage(), sent)
  fix = state.Fix { reason: "A slip", starts: [0, 2, 3, 4, 5] }
  before.versions.insert(("p", 2), sample.version(["id", first, second, fixed, "ls"], fix))
  before.passages.put("p", state.Passage { title: "Building", latest: 2, sweep_at: Moment.epoch() })
  before
}

fn broken_by_silence(before: State) -> Text {
  broken_by(step => step = Step { corrections: [], reviews: [] }, before)
}

test "an edited line is passed over only if it has no faulty sentence" {
  fixed = "Log in. Run gmake. Wait."
  expect broken_by_silence(with_sentences("Log in. Wait.", fixed)) == ""
  expect broken_by_silence(with_sentences(each("Run make.", "Or Run make.sh"), fixed)) == missed
  expect broken_by_silence(with_sentences("Run make.", "Sign in. Run make. Go.")) == missed
  expect broken_by_silence(with_sentences("Log in.", "Log in. Run make. Rest. Wait.")) == missed

  // An earlier correction's review is still open, and would be left with the wrong wording.
  var waiting = with_sentences("Log in. Wait.", fixed)
  waiting.reviews.insert("r", Review { ..of_edited_line(), fixed: of_edited_line().faulty })
  expect broken_by_silence(waiting) == missed
}

// Ann was sent `sent`, and is told `now` because the line became `fixed`.
fn broken_by_sending(sent: Str, fixed: Str, now: Str) -> Text {
  told = Correction { ..to_kept_line(), line: 2, was: sent, now }
  broken_by(step => step = Step { corrections: [told], reviews: [] }, with_sentences(sent, fixed))
}

test "an automatic correction to an edited line replaces whole sentences, and nothing else" {
  fixed = "Log in. Run gmake. Wait."
  expect broken_by_sending(" Hi.  Run make. Bye", fixed, " Hi.  Run gmake. Bye") == ""
  for now in [
    fixed,
    "Run gmake.",
    "Hi.  Run gmake. Bye",
    " Hi. Run gmake. Bye",
    " Hi.  Run it. Bye",
  ] {
    expect broken_by_sending(" Hi.  Run make. Bye", fixed, now) == automatic
  }

  for sent in ["Never Run make. Bye", "Run make. or not", "Hi. Run make -j.", "Log in. Wait."] {
    expect broken_by_sending(sent, fixed, sent.replace("make", "gmake")) == automatic
  }

  expect broken_by_sending("Run make.", "Log in. Wait.", "") == automatic
}

test "an automatic correction doesn't run two sentences together" {
  expect broken_by_sending("Hi. Wait.", "Log in. Run make. Rest", "Hi. Rest") == ""
  expect broken_by_sending("Wait. Bye.", "Log in. Run make. Rest", "Rest Bye.") == automatic
  expect broken_by_sending("Log in. Bye.", "ssh in. Run make. Wait.", "ssh in. Bye.") == ""
  expect broken_by_sending("Hi. Log in.", "ssh in. Run make. Wait.", "Hi. ssh in.") == automatic
}

test "an automatic correction to an edited line has only details that the customer was sent" {
  expect broken_by_sending("Run make.", `Log in. Run {{user}}. Wait.`, "Run ann.") == ""
  expect broken_by_sending("Run make.", `Log in. Run {{project}}. Wait.`, "Run astro.") == automatic
}

test "a correction is sent once, even if the new wording still has the faulty sentence" {
  fixed = "Log in. Sit. Run make. Rest. Wait."
  first = Correction { ..to_kept_line(), line: 2, was: "Run make.", now: "Sit. Run make. Rest." }
  again = Correction { ..first, now: "Sit. Sit. Run make. Rest. Rest.", replaces: 2 }
  before = with_sentences("Run make.", fixed)
  expect broken_by(step => step = Step { corrections: [first], reviews: [] }, before) == ""
  expect broken_by(step => step = Step { corrections: [first, again], reviews: [] }, before)
    == automatic
}

test "a rewording sends no message, and opens or closes no review" {
  var before = sample.reworded()
  before.reviews.insert("open", Review { ..of_edited_line(), trace: trace_key(sample.key(), 0) })
  broken_with = each(0..4)
  broken = broken_rule(before, "", after => {
    after.usages.put(sample.key(), sample.past_rewording())
    match broken_with {
      0 => {}
      1 => tell(edit after, to_kept_line())
      2 => after.reviews.insert("r", of_edited_line())
      else => after.reviews.remove("open")
    }
  })

  expect broken
    == [
      "",
      automatic,
      "a review is of a line that was sent and corrected",
      "only an agent or a later correction closes a review",
    ][broken_with]
}

test "a kept line that was reworded isn't replaced whole" {
  var before = with_sentences("Log in. Run make. Wiat.", "Log in. Run gmake. Wait.")
  var usage = sample.usage(), moved = sample.moved_on()
  usage.tracking.traces[1] = tracking.Trace {
    ..usage.tracking.traces[1],
    is_edited: false,
    is_reworded: true,
  }

  moved.tracking.traces[1] = tracking.Trace {
    ..moved.tracking.traces[1],
    is_edited: false,
    is_reworded: true,
  }

  before.usages.put(sample.key(), usage)

  (now, rule) = each(("Log in. Run gmake. Wiat.", ""), ("Log in. Run gmake. Wait.", automatic))
  expect broken_rule(before, "", after => {
    tell(edit after, Correction { ..to_kept_line(), line: 2, was: "Log in. Run make. Wiat.", now })
    after.usages.put(sample.key(), moved)
  }) == rule
}

test "a line with a stray gets a review, and no automatic correction" {
  // Only the line that became "make all" is corrected, and it's found in the reply's last line too.
  var before = sample.corrected(second: `cd {{user}}`), usage = sample.moved_on()
  had = each("make", "make all")
  tell(edit before, Correction { ..to_kept_line(), line: 3, was: "ls", now: had })
  usage.tracking.traces.push(tracking.Trace { ..usage.tracking.traces[1], line: 3, stray_since: 2 })

  review = of_edited_line()
  of_stray = Review {
    ..review,
    trace: trace_key(sample.key(), 3),
    place: Place { ..review.place, line: 3 },
  }

  sent = Correction { ..to_kept_line(), line: 3, was: "ls", now: "make all", replaces: 2 }
  (corrections, reviews, rule) = each<(List<Correction>, List<Review>, Str)>(
    ([], [review, of_stray], ""),
    ([], [review], missed),
    ([sent], [review, of_stray], automatic),
  )

  expect broken_rule(before, "", after => {
    Step { corrections, reviews }.save(edit after)
    after.usages.put(sample.key(), usage)
  }) == rule
}
