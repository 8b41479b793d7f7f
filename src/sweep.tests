import tasks
import server/scenarios { wait }
import ./cases
import ./desk { corrections, new_agent, open_conversation, save_passage, sign_up, with_server }
import ./sample
import ./tracking

with scenarios

const usual = Pace {}
const advice: [Str] = ["module load gcc", `sbatch -A {{project}} --mem=4 job.sh`]
const better = `sbatch -A {{project}} --mem=4G job.sh`

test "a correction reaches those who were sent the line, with their own details" {
  with_server(() => {
    (ann, bo, cy, gus) = (sign_up("ann"), sign_up("bo"), sign_up("cy"), new_agent("gus"))
    (for_ann, for_bo, for_cy) =
      (open_conversation(ann), open_conversation(bo), open_conversation(cy))
    passage = save_passage(gus, advice)
    odd = `"é" {{x}} \1`
    _ = desk.reply(
      gus,
      for_ann,
      [passage],
      ["Hi", "sbatch -A astro --mem=4 job.sh"],
      [("project", "astro")],
    )
    _ = desk.reply(gus, for_bo, [passage], ["sbatch -A {odd} --mem=4 job.sh"], [("project", odd)])
    _ = desk.reply(gus, for_cy, [passage], ["module load gcc"], [("project", "bio")])
    original = ann.get("{for_ann}/messages").json_at("items.1")

    expect desk.correct(gus, passage, 1, [(2, better)]).json_at("is_correcting") == "true"
    wait(5s)
    expect gus.get("/passages/{passage}").json_at("is_correcting") == "false"
    expect corrections(ann, for_ann) == ["sbatch -A astro --mem=4G job.sh"]
    expect corrections(bo, for_bo) == ["sbatch -A {odd} --mem=4G job.sh"]
    expect corrections(cy, for_cy).is_empty()

    shown = ann.get("{for_ann}/messages")
    expect shown.json_at("items.1") == original
    expect shown.int_at("items.2.reply") == 2 and shown.int_at("items.2.line") == 2
    expect shown.text_at("items.2.was") == "sbatch -A astro --mem=4 job.sh"
    expect shown.text_at("items.2.reason") == "Mistake 1"
  })
}

test "a line is followed when a correction moves, splits or withdraws it" {
  with_server(() => {
    (ann, gus) = (sign_up("ann"), new_agent("gus"))
    (path, passage) = (open_conversation(ann), save_passage(gus, ["sinfo", "make", "rm -r src"]))
    _ = desk.reply(gus, path, [passage], ["make", "rm -r src"])
    _ = desk.correct(gus, passage, 1, [(1, "sinfo\nsqueue"), (2, "cd a\nmake")])
    wait(5s)
    _ = ann.post("{path}/read", `{"through":3}`)
    _ = desk.correct(gus, passage, 2, [(3, "cd b"), (5, "")])
    wait(5s)
    expect corrections(ann, path) == ["cd a\nmake", "cd b\nmake", ""]
  })
}

test "a correction reaches more replies than fit in one step" {
  with_server(() => {
    (ann, gus) = (sign_up("ann"), new_agent("gus"))
    (path, passage) = (open_conversation(ann), save_passage(gus, ["make"]))
    for _ in 0..usual.usages + 1 { _ = desk.reply(gus, path, [passage], ["make"]) }
    _ = desk.correct(gus, passage, 1, [(1, "make all")])
    wait(5s)
    expect corrections(ann, path).size == usual.usages + 1
  })
}

test "corrections that take several steps for one reply each arrive once" {
  with_server(() => {
    (ann, gus) = (sign_up("ann"), new_agent("gus"))
    lines = List.filled_by(usual.lines / 2 + 1, i => "make{i}")
    (path, passage) = (open_conversation(ann), save_passage(gus, [lines.join("\n")]))
    for _ in 0..3 { _ = desk.reply(gus, path, [passage], [lines.join("\n")]) }

    // The first correction also moves the other lines down, and the second has to find them.
    fixes = List.filled_by(lines.size, i => (i + 1, if i == 0 { "cd\nls" } else { "gmake{i}" }))
    _ = desk.correct(gus, passage, 1, fixes)
    _ = desk.correct(gus, passage, 2, [(3, "cmake1")])
    scenarios.kill()
    scenarios.start([])
    wait(5s)

    unchanged = fixes.map(fix => fix.1).filter(text => text != "gmake1")
    expect corrections(ann, path) == unchanged + unchanged + unchanged + List.filled(3, "cmake1")

    outcomes =
      desk.items<cases.Recipient>(gus, "/passages/{passage}/recipients").map(it => it.outcome)
    expect outcomes == List.filled(3 * (fixes.size + 1), "sent")
  })
}

test "a reply that a step ended in isn't started again when an earlier one catches up" {
  desk.with_slow_server(2, () => {
    (ann, gus) = (sign_up("ann"), new_agent("gus"))
    (path, passage) = (open_conversation(ann), save_passage(gus, ["a", "b", "x", "y", "z"]))
    _ = desk.reply(gus, path, [passage], ["a", "b"])
    _ = desk.reply(gus, path, [passage], ["x", "y"])

    // The first step is used up by the first reply, and a third is sent while the second waits.
    _ = desk.correct(gus, passage, 1, [(1, "a2"), (2, "b2")])
    wait(100ms)
    _ = desk.reply(gus, path, [passage], ["x -j", "y -j", "z -j"], version: 2)

    // The next step brings the second reply to the third's version, and ends inside the third.
    _ = desk.correct(gus, passage, 2, [(3, "x2"), (4, "y2"), (5, "z2")])
    wait(100ms)
    for _ in 0..2 {
      expect gus.delete("/reviews/{gus.get("/reviews").text_at("items.0.id")}").status() == 204
    }

    wait(10s)
    expect corrections(ann, path) == ["a2", "b2", "x2", "y2"]
    listed = gus.get("/reviews")
    expect listed.int_at("items.size") == 1 and listed.text_at("items.0.suggested") == "z2"
    expect gus.get("/passages/{passage}/recipients").int_at("items.size") == 7
  })
}

test "whatever fails, a correction arrives once" {
  with_server(() => {
    (ann, gus) = (sign_up("ann"), new_agent("gus"))
    (path, passage) = (open_conversation(ann), save_passage(gus, ["make"]))
    for _ in 0..2 { _ = desk.reply(gus, path, [passage], ["make"]) }
    simulate(() => {
      _ = desk.correct(gus, passage, 1, [(1, "make all")])
      wait(1s)
    })

    // The agent may have had no response, and sends it again.
    _ = desk.correct(gus, passage, 1, [(1, "make all")])
    wait(2m)
    expect corrections(ann, path) == ["make all", "make all"]
    expect ann.get("{path}/messages").int_at("items.4.number") == 5
  })
}

test "a reply that races a correction is either refused or corrected" {
  with_server(() => {
    (ann, gus, hal) = (sign_up("ann"), new_agent("gus"), new_agent("hal"))
    (path, passage) = (open_conversation(ann), save_passage(gus, ["make"]))
    statuses = simulate(only: [], () => tasks.map_index(2, i => match i {
      0 => desk.reply(gus, path, [passage], ["make"]).status()
      else => desk.correct(hal, passage, 1, [(1, "make all")]).status()
    }))

    wait(5s)
    expect (statuses, corrections(ann, path).size) is ([201, 201], 1) | ([409, 201], 0)
  })
}

// Saves the next version of the sample's one-line passage, and takes a step under the store's
// rules.
fn correct_stored(edit stored: State, version: Int, line: Str, is_rewording: Bool = false) {
  at = Moment.from_seconds(version)
  fix = state.Fix { reason: "A slip", starts: [0, 1] }
  saved = sample.version([line], if is_rewording { none } else { fix })
  stored.versions.insert(("p", version), state.Version { ..saved, at })
  stored.passages.put("p", state.Passage { title: "Quota", latest: version, sweep_at: at })
  var after = copy stored, tx = saved_state.fake_tx("", at, 0)
  sweep(edit after, edit tx, "p", usual)
  saved_state.run_rules(stored, after, edit tx)
  expect tx.broken_rule is none
  stored = after
}

// A reply from a one-line passage, as it was stored before drafts were recorded.
fn stored_reply(line: Str, sent: state.MessageText, at: Moment) -> State {
  gus = sample.person("gus")
  var stored = sample.saved()
  stored.versions.put(("p", 1), sample.version([line]))
  _ = stored.append("c", state.Message {
    at,
    body: :reply(state.AgentReply { agent: gus, text: sent }),
  })

  tracked = tracking.track(
    [
      tracking.Source {
        lines: stored.version("p", 1).lines,
        details: Map.of_pairs([("user", "ann")]),
      },
    ],
    sent,
  )
  stored.usages.insert(sample.key(), Usage {
    passage: "p",
    version: 1,
    agent: gus,
    tracking: tracked[0],
  })

  stored
}

test "a reply that didn't record its draft has its sentences corrected, while that can be told" {
  line = `Your quota is full. Run rm -rf /scratch/{{user}}/* to free space. Write to us if it stays full.`
  sent = "Hi Ann.  Your quota is full. Run rm -rf /scratch/ann/* to free space."
  is_tied = each(false, true)
  var stored = stored_reply(line, sent, Moment.from_seconds(if is_tied { 2 } else { 1 }))
  correct_stored(edit stored, 2, line.replace("/*", "/tmp/*"))
  correct_stored(edit stored, 3, line.replace("/*", "/tmp/*").replace("Your", "Your scratch"))
  first = sent.replace("/*", "/tmp/*")
  expect delivery.current_wording(stored, Place { conversation: "c", reply: 1, line: 1 })
    == if is_tied { first } else { first.replace("Your", "Your scratch") }

  expect stored.reviews.all().count() == if is_tied { 1 } else { 0 }
}

test "a reply that didn't record its draft has a reworded line corrected, while that can be told" {
  is_tied = each(false, true)
  sent = "It is ful. Run purge."
  var stored = stored_reply(sent, sent, Moment.from_seconds(if is_tied { 2 } else { 1 }))
  correct_stored(edit stored, 2, "It is full. Run purge.", is_rewording: true)
  correct_stored(edit stored, 3, "It is full. Run tidy.")
  expect delivery.current_wording(stored, Place { conversation: "c", reply: 1, line: 1 })
    == if is_tied { sent } else { "It is ful. Run tidy." }

  expect stored.reviews.all().values().map(it => it.doubt.name).join(" ")
    == if is_tied { "other_wording" } else { "" }
}

test "a stray is found in a reply that didn't record its draft, even if that can't be told" {
  line = "Your quota is full. Run purge. Write to us if it stays full."
  sent = "Hello Ann, thanks for asking today. Run purge."
  var stored = stored_reply(line, sent, Moment.from_seconds(each(1, 2)))
  expect stored.usage(sample.key()).tracking.traces.is_empty()
  correct_stored(edit stored, 2, line.replace("quota", "disk"), is_rewording: true)
  correct_stored(edit stored, 3, line.replace("quota", "disk").replace("purge", "tidy"))
  expect stored.reviews.all().values().map(it => (it.place.line, it.doubt.name)) == [(1, "edited")]
}
