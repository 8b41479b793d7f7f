// What a rewording does, and what a later correction then does to the replies from before it.
import json { Json }
import server/scenarios { Reply, TestClient, kill, start, wait }
import ./desk { new_agent, open_conversation, save_passage, sign_up, with_server }

with scenarios

const quota =
  `Your quota is ful. Run rm -rf /scratch/{{user}}/* to free space. Write to us if it stays full.`

const as_sent = quota.replace(`{{user}}`, "ann")

data Case { ann: TestClient, gus: TestClient, passage: Text }

fn saved(lines: [Str]) -> Case {
  (ann, gus) = (sign_up("ann"), new_agent("gus"))
  Case { ann, gus, passage: save_passage(gus, lines) }
}

fn Case.latest(self) -> Reply { @gus.get("/passages/{@passage}") }

fn Case.version(self) -> Int { @latest().int_at("version") }

// Gus sends Ann `text` in a new conversation, whose path it returns.
fn Case.send(self, text: Str) -> Text {
  path = open_conversation(@ann)
  expect desk.reply(@gus, path, [@passage], [text], [("user", "ann")], @version()).status() == 201
  path
}

// The latest wording of a line, with `from` changed to `to`.
fn Case.changed(self, line: Int, from: Str, to: Str) -> (Int, Text) {
  (line, @latest().text_at("lines.{line - 1}.text").replace(from, to))
}

fn Case.reword(self, lines: [(Int, Text)]) {
  version = @version()
  response = desk.reword(@gus, @passage, version, lines)
  expect response.status() == 201 and response.int_at("version") == version + 1
  wait(5s)
}

fn Case.correct(self, lines: [(Int, Text)]) {
  expect desk.correct(@gus, @passage, @version(), lines).status() == 201
  wait(5s)
}

fn Case.mend_typo(self) { @reword([@changed(1, "ful.", "full.")]) }

fn Case.fix(self) { @correct([@changed(1, "/*", "/tmp/*")]) }

fn Case.told(self, path: Str) -> List<Text> { desk.corrections(@ann, path) }

data Listed is Json { id: Text, why: Text, was: Text, suggested: Text, merged: Text? }

fn Case.reviews(self) -> List<Listed> { desk.items<Listed>(@gus, "/reviews") }

data Recipient is Json { conversation: Text, version: Int, outcome: Text }

// Each one's path, version and outcome.
fn Case.recipients(self) -> List<(Text, Int, Text)> {
  listed = desk.items<Recipient>(@gus, "/passages/{@passage}/recipients")
  listed.map(it => ("/conversations/{it.conversation}", it.version, it.outcome)).sorted()
}

test "a rewording changes the drafts, and tells nobody" {
  with_server(() => {
    case = saved([quota])
    path = case.send(as_sent)
    expect case.ann.post("{path}/read", `{"through":2}`).status() == 204
    (messages, listed) = (case.ann.get("{path}/messages"), case.ann.get("/conversations"))
    expect listed.json_at("items.0.has_unread") == "false"

    wait(1s)
    case.mend_typo()
    for _ in 0..2 {
      expect case.ann.get("{path}/messages").body == messages.body
      expect case.ann.get("/conversations").body == listed.body
      expect case.reviews().is_empty() and case.recipients().is_empty()
      expect case.latest().json_at("is_correcting") == "false"

      draft = case.gus.post("/passages/{case.passage}/draft", `{}`)
      expect draft.int_at("version") == 2
        and draft.text_at("text").starts_with("Your quota is full.")
      expect desk.reply(case.gus, path, [case.passage], [as_sent], version: 1).status() == 409
      kill()
      start([])
    }
  })
}

test "an open review stays as it is" {
  with_server(() => {
    case = saved([quota])
    path = case.send("Never run rm -rf /scratch/ann/* during a job.")
    case.fix()
    before = case.gus.get("/reviews")
    case.mend_typo()
    expect case.gus.get("/reviews").body == before.body

    merged = "Never run rm -rf /scratch/ann/tmp/* during a job."
    [review] = case.reviews() else panic("there's one review")
    expect review.merged == some(merged)
    expect desk.answer(case.gus, review.id, review.was, merged).status() == 201
    expect case.told(path) == [merged]
  })
}

test "so does a correction that's still going out" {
  desk.with_slow_server(1, () => {
    case = saved([quota, "make"])
    paths = List.filled_by(3, _ => case.send("{as_sent}\nmake"))
    fixes = [case.changed(1, "/*", "/tmp/*"), (2, "make all")]
    expect desk.correct(case.gus, case.passage, 1, fixes).status() == 201
    wait(100ms)
    expect case.recipients().size == 1

    case.reword([case.changed(1, "ful.", "full."), (2, "make  all")])
    wait(10s)
    expect paths.all(path => case.told(path) == [as_sent.replace("/*", "/tmp/*"), "make all"])
    expect case.reviews().is_empty() and case.recipients().map(it => it.1) == List.filled(6, 2)
  })
}

test "a rewording is by an agent, of the latest version, and gives each line one other line" {
  with_server(() => {
    case = saved([quota])
    mended = case.changed(1, "ful.", "full.")
    expect desk.reword(case.ann, case.passage, 1, [mended]).status() == 403
    expect desk.reword(case.gus, "nothing", 1, [mended]).status() == 404
    refusals: List<(Int, Text, Text)> = [
      (2, "Hello.", "no_such_line"),
      (1, quota, "unchanged_line"),
      (1, "", "not_one_line"),
      (1, "   ", "not_one_line"),
      (1, "One.\nTwo.", "not_one_line"),
      (1, "One.\r\nTwo.", "not_one_line"),
      (1, "\nOne.", "not_one_line"),
      (1, "One.\n\n", "not_one_line"),
    ]

    for (line, text, code) in refusals {
      refused = desk.reword(case.gus, case.passage, 1, [(line, text)])
      expect refused.status() == 400 and refused.text_at("error") == code
    }

    expect case.version() == 1
    case.mend_typo()
    late = desk.reword(case.gus, case.passage, 1, [mended])
    expect late.status() == 409 and late.text_at("error") == "passage_changed"
  })
}

test "a later correction replaces just the faulty sentence, and the customer's typo stays" {
  with_server(() => {
    case = saved([quota])
    first = case.send(as_sent)
    case.mend_typo()
    second = case.send(as_sent.replace("ful.", "full."))
    case.fix()
    expect case.ann.get("{first}/messages").text_at("items.2.was") == as_sent
    expect case.told(first) == [
      "Your quota is ful. Run rm -rf /scratch/ann/tmp/* to free space. Write to us if it stays full.",
    ]
    expect case.told(second) == [
      "Your quota is full. Run rm -rf /scratch/ann/tmp/* to free space. Write to us if it stays full.",
    ]
    expect case.reviews().is_empty()
    expect case.recipients() == [first, second].sorted().map(path => (path, 3, Text("sent")))
  })
}

test "an edited line is corrected as it would have been without the rewording" {
  with_server(() => {
    case = saved([quota])
    first = case.send("Hi Ann. Run rm -rf /scratch/ann/* to free space.")
    second = case.send("Your quota is ful. Write to us if it stays full.")
    case.mend_typo()
    case.fix()
    expect case.told(first) == ["Hi Ann. Run rm -rf /scratch/ann/tmp/* to free space."]
    expect case.told(second).is_empty() and case.reviews().is_empty()
    expect case.recipients() == [(first, 3, "sent")]
  })
}

test "a kept line that wasn't reworded is still corrected whole" {
  with_server(() => {
    case = saved(["Plese load the compiler:", "module load gcc"])
    path = case.send("Plese load the compiler:\nmodule load gcc")
    case.reword([(1, "Please load the compiler:")])
    case.correct([(2, "module purge\nmodule load gcc/13")])
    expect case.told(path) == ["module purge\nmodule load gcc/13"] and case.reviews().is_empty()
    expect case.ann.get("{path}/messages").int_at("items.2.line") == 2
  })
}

test "a reworded line that's withdrawn goes to the agent, unless it was sent since" {
  with_server(() => {
    case = saved([quota])
    first = case.send(as_sent)
    case.mend_typo()
    second = case.send(as_sent.replace("ful.", "full."))
    case.correct([(1, "")])
    expect case.told(first).is_empty() and case.told(second) == [""]
    expect case.reviews() is [Listed { why: "other_wording", suggested: "", merged: none, was, .. }]
      and was == as_sent
  })
}

fn Case.whys(self) -> List<Text> { @reviews().map(it => it.why).sorted() }

test "the agent is told if they edited it, or if it needs a detail" {
  with_server(() => {
    case = saved([quota])
    _ = case.send(as_sent)
    _ = case.send("Never run rm -rf /scratch/ann/* during a job.")
    case.mend_typo()
    case.correct([case.changed(1, "/*", `/{{project}}/*`)])
    expect case.whys() == ["edited", "needs_detail"]

    // Both lines have had a review now.
    case.correct([case.changed(1, "Write to", "Call")])
    expect case.whys() == ["edited", "other_wording"]
  })
}

test "a reworded line is followed when a correction moves it" {
  with_server(() => {
    case = saved(["make", quota])
    path = case.send(as_sent)
    case.reword([case.changed(2, "ful.", "full.")])
    case.correct([(1, "cd\nmake")])
    case.correct([case.changed(3, "/*", "/tmp/*")])
    expect case.told(path) == [as_sent.replace("/*", "/tmp/*")]
  })
}

test "the agent is asked if the faulty sentence is one that the customer has in its old words" {
  with_server(() => {
    case = saved([quota])
    kept = case.send(as_sent)
    trimmed = case.send("Your quota is ful. Write to us if it stays full.")
    without = case.send("Write to us if it stays full.")
    case.mend_typo()
    if each(false, true) { case.reword([case.changed(1, "is full.", "has filled up.")]) }
    case.correct([case.changed(1, "Your quota", "Your scratch quota")])
    expect [kept, trimmed, without].all(path => case.told(path).is_empty())
    expect case.whys() == ["edited", "other_wording"]
    expect case.recipients().map(it => it.0) == [kept, trimmed].sorted()
  })
}

test "so they are if those words came in a correction" {
  with_server(() => {
    case = saved([quota])
    path = case.send("Hi. Write to us if it stays full.")
    _ = case.send("Write to us if it stays full.")
    case.correct([case.changed(1, "Write to", "Cal")])
    case.reword([case.changed(1, "Cal", "Call")])
    case.correct([case.changed(1, "Call", "Visit")])
    expect case.told(path) == ["Hi. Cal us if it stays full."]
      and case.whys() == ["edited", "edited"]
  })
}

// The reviews for a reply of `sent`, once the passage's lines have been given each of the wordings
// in turn, and "Run purge." has been corrected in the last line.
fn whys_after(wordings: [Str], sent: Str) -> List<Text> {
  case = saved([wordings[0]])
  path = case.send(sent)
  for i in 1..wordings.size {
    (was, now) = (wordings[i - 1].lines(), wordings[i].lines())
    lines = List.filled_by(now.size, at => (at + 1, Text(now[at])))
    case.reword(lines.filter(((line, text)) => text != was[line - 1]))
  }

  case.correct([case.changed(wordings[0].lines().size, "Run purge.", "Run tidy.")])
  expect case.told(path).is_empty()
  case.whys()
}

test "or if the sentence was moved, or made the same as another" {
  line = "Your quota is full. Run prge. Write to us if it stays full."
  trimmed = line.replace(" Run prge.", "")
  (first, second) = ("It is full. Run prge.\nWrite to us.", "It is full. Run purge.\nWrite to us.")
  with_server(() => {
    whys = match each(0..5) {
      0 => whys_after([line, trimmed, "{trimmed} Run purge."], line)
      1 => whys_after(["Run purge. {line}", "Run purge. {line.replace("prge", "purge")}"], line)
      2 => whys_after(
        [line, line.replace("prge", "purge")],
        "{trimmed}\nI'd do this today. Run prge.",
      )
      3 => whys_after([first, "It is full.\nRun purge. Write to us."], first)
      else => whys_after([second, "It is full. Go on.\nRun purge. Write to us."], second)
    }

    expect whys.size == 1
  })
}

test "nobody is asked about a sentence that a rewording only added" {
  sent = "Plese read this.\nYour quota is full."
  with_server(() => {
    expect whys_after([sent, "Please read this.\nYour quota is full. Run purge."], sent).is_empty()
  })
}

test "nor because another line was reworded into the same words twice" {
  with_server(() => {
    case = saved(["It is ful. Run purge.", "Wait a day."])
    _ = case.send("Run purge.\nWait a day.")
    case.reword([(1, "It is full. Run purge."), (2, "Wait a bit.")])
    case.correct([(2, "Wait a week.")])
    case.reword([(2, "Wait a bit.")])
    case.correct([(1, "It is nearly full. Run purge.")])
    expect case.reviews().map(it => it.was) == ["Wait a day."]
  })
}

test "an agent who had mended the typo has that sentence corrected for them" {
  with_server(() => {
    case = saved([quota])
    path = case.send("Your quota is full. Write to us if it stays full.")
    case.mend_typo()
    case.correct([case.changed(1, "Your quota", "Your disk")])
    expect case.told(path) == ["Your disk is full. Write to us if it stays full."]
  })
}

test "but not if it's unclear which line they mended" {
  on_cpu = "This is for a CPU job. Lod the gcc module. Then run make."
  on_gpu = "This is for a GPU job. Lod the gcc module. Then run nvcc."
  with_server(() => {
    case = saved([on_cpu, on_gpu])
    path = case.send("Load the gcc module. Then run make.")
    case.reword([1, 2].map(line => case.changed(line, "Lod", "Load")))
    case.correct([case.changed(2, "gcc", "nvhpc")])
    expect case.told(path).is_empty() and case.whys() == ["edited"]
  })
}

test "nor if the customer's sentence may be a second copy, which was reworded" {
  with_server(() => {
    case = saved(["Wait a day. Run purge. Wait a day."])
    path = case.send("Run purge. Wait a day.")
    case.reword([(1, "Wait a day. Run purge. Wait one more day.")])
    case.correct([(1, "Wait a week. Run purge. Wait one more day.")])
    expect case.told(path).is_empty() and case.whys() == ["edited"]
  })
}

test "rewording another line doesn't hold back a correction" {
  with_server(() => {
    case = saved(["Run purge.", "Old files cost money."])
    path = case.send("Hi. Run purge.")
    case.reword([(2, "Old files cost money. Run purge.")])
    case.correct([(1, "Run tidy.")])
    expect case.told(path) == ["Hi. Run tidy."] and case.reviews().is_empty()
  })
}
