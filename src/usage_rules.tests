import ./sample { broken_rule }
import ./state { trace_key }

fn broken_by_reply(before: State, spoil: fn(edit Usage)) -> Text {
  var usage = sample.usage()
  spoil(edit usage)
  broken_rule(before, "gus", after => sample.send(edit after, usage))
}

test "a usage is of the latest version, and true to its reply" {
  rule = "a usage is of the latest version, and true to its reply"
  saved = sample.saved()
  expect broken_by_reply(saved, _ => {}) == ""
  expect broken_by_reply(saved, it => it.tracking.details["user"] = "bo") == rule
  expect broken_by_reply(saved, it => it.tracking.traces[1].is_edited = false) == rule
  expect broken_by_reply(saved, it => it.tracking.traces[0].is_reworded = true) == rule
  expect broken_by_reply(saved, it => it.tracking.traces[0].stray_since = 2) == rule
  expect broken_by_reply(saved, it => it.tracking.traces[1].line = each(0, 4)) == rule
  expect broken_by_reply(saved, it => it.tracking.traces[0].span = Span { start: 0, end: 1 })
    == rule
  expect broken_by_reply(saved, it => it.tracking.traces[0].span = Span { start: 1, end: 3 })
    == rule
  expect broken_by_reply(saved, it => it.tracking.confirmed.push("project")) == rule
  expect broken_by_reply(saved, it => it.agent = sample.person("hal")) == rule
  expect broken_by_reply(saved, it => it.drafted_from = each(none, some(2))) == rule
  expect broken_by_reply(sample.corrected(), _ => {}) == rule

  // Nor can one be added to an earlier reply.
  late = Usage { ..sample.moved_on(), drafted_from: 2 }
  expect broken_rule(sample.corrected(), "gus", it => it.usages.insert(("c", 1, 1), late)) == rule
}

// Ann was sent no line that this correction changes, so nothing else has to happen.
fn harmless() -> State { sample.corrected(`cd {{user}}`, "make") }

fn broken_by_move(spoil: fn(edit Usage)) -> Text {
  var usage = sample.moved_on()
  spoil(edit usage)
  broken_rule(harmless(), "", after => after.usages.put(sample.key(), usage))
}

test "a usage only moves on to the next version" {
  rule = "a usage only moves on to the next version"
  expect broken_by_move(_ => {}) == ""
  expect broken_by_move(it => it.version = each(1, 3)) == rule
  expect broken_by_move(it => it.drafted_from = 2) == rule
  expect broken_by_move(it => it.tracking = sample.usage().tracking) == rule
  expect broken_by_move(it => it.tracking.details["user"] = "bo") == rule
  expect broken_by_move(it => it.tracking.confirmed.push("project")) == rule
  expect broken_by_move(it => it.tracking.traces[1].is_edited = false) == rule
  expect broken_by_move(it => it.tracking.traces[0].is_reworded = true) == rule
  expect broken_by_move(it => it.tracking.traces.truncate(2)) == rule
  expect broken_rule(harmless(), "gus", after => after.usages.remove(sample.key())) == rule
}

test "a usage gains only the traces of strays, from lines that its next correction changes" {
  rule = "a usage only moves on to the next version"
  right = Trace { span: Span { start: 0, end: 1 }, line: 3, is_edited: false, stray_since: 2 }
  (before, trace, broken) = each(
    (harmless(), right, ""),
    (harmless(), Trace { ..right, stray_since: none }, rule),
    (harmless(), Trace { ..right, stray_since: 3 }, rule),
    (harmless(), Trace { ..right, span: Span { start: 1, end: 2 } }, rule),
    (harmless(), Trace { ..right, span: Span { start: 0, end: 2 } }, rule),
    (sample.reworded(), Trace { ..right, span: Span { start: 1, end: 2 } }, rule),
  )

  var usage = sample.usage()
  usage.tracking.traces.push(trace)
  expect broken_rule(before, "", after => after.usages.put(sample.key(), usage)) == broken
}

test "a rewording marks the traces of the lines that it changed, and no others" {
  var usage = sample.past_rewording()
  edit trace = usage.tracking.traces[each(0..3)]
  trace.is_reworded = not trace.is_reworded
  expect broken_rule(sample.reworded(), "", after => after.usages.put(sample.key(), usage))
    == "a usage only moves on to the next version"
}

fn stop_at(edit after: State, trace: Int?) {
  _ = after.passages.update(
    "p",
    passage => passage.resume_at = trace.map(i => trace_key(sample.key(), i)),
  )
}

test "the sweep resumes where it stopped" {
  var partway = harmless()
  stop_at(edit partway, 1)
  expect broken_rule(partway, "", after => stop_at(edit after, 2)) == ""
  expect broken_rule(partway, "", after => stop_at(edit after, each(some(0), none)))
    == "the sweep resumes where it stopped"

  expect broken_rule(partway, "", after => {
    stop_at(edit after, none)
    after.usages.put(sample.key(), sample.moved_on())
  }) == ""
}

test "a passage is swept until every usage has caught up" {
  rule = "a passage is swept until every usage has caught up"
  is_caught_up = each(true, false)
  broken = broken_rule(harmless(), "", after => {
    if is_caught_up { after.usages.put(sample.key(), sample.moved_on()) }
    _ = after.passages.update("p", passage => passage.sweep_at = none)
  })

  expect broken == if is_caught_up { "" } else { rule }
  expect broken_rule(harmless(), "gus", after => after.passages.remove("p")) == rule
}
