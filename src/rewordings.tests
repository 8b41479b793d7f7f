// What a rewording does, and what a later correction then does to the replies from before it.
import json
import server/scenarios { kill, start, wait }
import ./cases { Case, Review, replied, saved }
import ./desk { open_conversation, with_server }
import ./drawn { Origin, Piece, Position, Sent }

with scenarios

const quota =
  `Your quota is ful. Run rm -rf /scratch/{{user}}/* to free space. Write to us if it stays full.`

const as_sent = quota.replace(`{{user}}`, "ann")

// Gus sends Ann `sent` in a new conversation, which the result is about.
fn Case.reply_apart(self, sent: Str) -> Case {
  apart = Case { ..self, path: open_conversation(@ann) }
  _ = apart.reply(sent)
  apart
}

// The latest wording of a line, with `from` changed to `to`.
fn Case.changed(self, line: Int, from: Str, to: Str) -> (Int, Text) {
  (line, @latest().text_at("lines.{line - 1}.text").replace(from, to))
}

fn Case.mend_typo(self) { @reword([@changed(1, "ful.", "full.")]) }

fn Case.fix(self) { @correct([@changed(1, "/*", "/tmp/*")]) }

// Each recipient's path, version and outcome.
fn Case.reached(self) -> List<(Text, Int, Text)> {
  @recipients().map(it => ("/conversations/{it.conversation}", it.version, it.outcome)).sorted()
}

fn Case.whys(self) -> List<Text> { @reviews().map(it => it.why).sorted() }

test "a rewording changes the drafts, and tells nobody" {
  with_server(() => {
    case = replied([quota], as_sent)
    path = case.path
    expect case.ann.post("{path}/read", `{"through":2}`).status() == 204
    (messages, listed) = (case.ann.get("{path}/messages"), case.ann.get("/conversations"))
    expect listed.json_at("items.0.has_unread") == "false"

    wait(1s)
    case.mend_typo()
    for _ in 0..2 {
      expect case.ann.get("{path}/messages").body == messages.body
      expect case.ann.get("/conversations").body == listed.body
      expect case.reviews().is_empty() and case.recipients().is_empty()
      expect case.latest().json_at("is_correcting") == "false"

      draft = case.gus.post("/passages/{case.passages[0]}/draft", `{}`)
      expect draft.int_at("version") == 2
        and draft.text_at("text").starts_with("Your quota is full.")
      expect desk.reply(case.gus, path, case.passages, [as_sent], version: 1).status() == 409
      kill()
      start([])
    }
  })
}

test "a rewording leaves an open review as it is" {
  with_server(() => {
    case = replied([quota], "Never run rm -rf /scratch/ann/* during a job.")
    case.fix()
    before = case.gus.get("/reviews")
    case.mend_typo()
    expect case.gus.get("/reviews").body == before.body

    merged = "Never run rm -rf /scratch/ann/tmp/* during a job."
    [review] = case.reviews() else panic("there's one review")
    expect review.merged == some(merged)
    case.answer(review, merged)
    expect case.told() == [merged]
  })
}

test "a rewording leaves a correction that's still going out as it is" {
  desk.with_slow_server(1, () => {
    case = saved(["{quota}\nmake"])
    replies = List.filled_by(3, _ => case.reply_apart("{as_sent}\nmake"))
    fixes = [case.changed(1, "/*", "/tmp/*"), (2, "make all")]
    expect desk.correct(case.gus, case.passages[0], 1, fixes).status() == 201
    wait(100ms)
    expect case.recipients().size == 1

    case.reword([case.changed(1, "ful.", "full."), (2, "make  all")])
    wait(10s)
    expect replies.all(it => it.told() == [as_sent.replace("/*", "/tmp/*"), "make all"])
    expect case.reviews().is_empty()
      and case.recipients().map(it => it.version) == List.filled(6, 2)
  })
}

test "a rewording is by an agent, of the latest version, and gives each line one other line" {
  with_server(() => {
    case = saved([quota])
    mended = case.changed(1, "ful.", "full.")
    expect desk.reword(case.ann, case.passages[0], 1, [mended]).status() == 403
    expect desk.reword(case.gus, "nothing", 1, [mended]).status() == 404
    refusals: List<(Int, Text, Text)> = [
      (2, "Hello.", "no_such_line"),
      (1, quota, "unchanged_line"),
      (1, "", "not_one_line"),
      (1, "   ", "not_one_line"),
      (1, "One.\nTwo.", "not_one_line"),
      (1, "One.\r\nTwo.", "not_one_line"),
      (1, "\nOne.", "not_one_line"),
      (1, "One.\n\n", "not_one_line"),
    ]

    for (line, text, code) in refusals {
      refused = desk.reword(case.gus, case.passages[0], 1, [(line, text)])
      expect refused.status() == 400 and refused.text_at("error") == code
    }

    expect case.version() == 1
    case.mend_typo()
    late = desk.reword(case.gus, case.passages[0], 1, [mended])
    expect late.status() == 409 and late.text_at("error") == "passage_changed"
  })
}

test "a later correction replaces just the faulty sentence, and the customer's typo stays" {
  with_server(() => {
    case = saved([quota])
    first = case.reply_apart(as_sent)
    case.mend_typo()
    second = case.reply_apart(as_sent.replace("ful.", "full."))
    case.fix()
    expect case.ann.get("{first.path}/messages").text_at("items.2.was") == as_sent
    expect first.told() == [
      "Your quota is ful. Run rm -rf /scratch/ann/tmp/* to free space. Write to us if it stays full.",
    ]
    expect second.told() == [
      "Your quota is full. Run rm -rf /scratch/ann/tmp/* to free space. Write to us if it stays full.",
    ]
    expect case.reviews().is_empty()
    expect case.reached() == [first.path, second.path].sorted().map(path => (path, 3, Text("sent")))
  })
}

test "a mistake that a rewording mended is announced by rewording it back and correcting it" {
  (faulty, fixed) = ("It is full. Run rm -rf /tmp/x now.", "It is full. Run rm -rf /tmp/y now.")
  with_server(() => {
    case = replied([faulty], faulty)
    case.reword([(1, "{fixed}\n")])
    expect case.latest().int_at("lines.size") == 1

    refused = desk.correct(case.gus, case.passages[0], 2, [(1, fixed)])
    expect refused.status() == 400 and refused.text_at("error") == "unchanged_line"

    case.reword([(1, faulty)])
    case.correct([(1, fixed)])
    expect case.shown().map(it => (it.now, it.from)) == [(fixed, none)]
    expect case.reviews().is_empty()
  })
}

test "an edited line is corrected as it would have been without the rewording" {
  with_server(() => {
    case = saved([quota])
    first = case.reply_apart("Hi Ann. Run rm -rf /scratch/ann/* to free space.")
    second = case.reply_apart("Your quota is ful. Write to us if it stays full.")
    case.mend_typo()
    case.fix()
    expect first.told() == ["Hi Ann. Run rm -rf /scratch/ann/tmp/* to free space."]
    expect second.told().is_empty() and case.reviews().is_empty()
    expect case.reached() == [(first.path, 3, "sent")]
  })
}

test "a kept line that wasn't reworded is still corrected whole" {
  with_server(() => {
    case = replied(
      ["Plese load the compiler:\nmodule load gcc"],
      "Plese load the compiler:\nmodule load gcc",
    )
    case.reword([(1, "Please load the compiler:")])
    case.correct([(2, "module purge\nmodule load gcc/13")])
    expect case.told() == ["module purge\nmodule load gcc/13"] and case.reviews().is_empty()
    expect case.shown()[0].line == 2
  })
}

test "a reworded line that's withdrawn goes to the agent, unless it was sent since" {
  with_server(() => {
    case = saved([quota])
    first = case.reply_apart(as_sent)
    case.mend_typo()
    second = case.reply_apart(as_sent.replace("ful.", "full."))
    case.correct([(1, "")])
    expect first.told().is_empty() and second.told() == [""]
    expect case.reviews() is [Review { why: "other_wording", suggested: "", merged: none, was, .. }]
      and was == as_sent
  })
}

test "a reworded line's review says if the agent edited it, or if it needs a detail" {
  with_server(() => {
    case = replied([quota], as_sent)
    _ = case.reply_apart("Never run rm -rf /scratch/ann/* during a job.")
    case.mend_typo()
    case.correct([case.changed(1, "/*", `/{{project}}/*`)])
    expect case.whys() == ["edited", "needs_detail"]

    // Both lines have had a review now.
    case.correct([case.changed(1, "Write to", "Call")])
    expect case.whys() == ["edited", "other_wording"]
  })
}

test "a reworded line is followed when a correction moves it" {
  with_server(() => {
    case = replied(["make\n{quota}"], as_sent)
    case.reword([case.changed(2, "ful.", "full.")])
    case.correct([(1, "cd\nmake")])
    case.correct([case.changed(3, "/*", "/tmp/*")])
    expect case.told() == [as_sent.replace("/*", "/tmp/*")]
  })
}

test "the agent is asked if the faulty sentence is one that the customer has in its old words" {
  with_server(() => {
    case = saved([quota])
    kept = case.reply_apart(as_sent)
    trimmed = case.reply_apart("Your quota is ful. Write to us if it stays full.")
    without = case.reply_apart("Write to us if it stays full.")
    case.mend_typo()
    if each(false, true) { case.reword([case.changed(1, "is full.", "has filled up.")]) }
    case.correct([case.changed(1, "Your quota", "Your scratch quota")])
    expect [kept, trimmed, without].all(it => it.told().is_empty())
    expect case.whys() == ["edited", "other_wording"]
    expect case.reached().map(it => it.0) == [kept.path, trimmed.path].sorted()
  })
}

test "the agent is asked if a correction gave the customer the faulty sentence in its old words" {
  with_server(() => {
    case = replied([quota], "Hi. Write to us if it stays full.")
    _ = case.reply_apart("Write to us if it stays full.")
    case.correct([case.changed(1, "Write to", "Cal")])
    case.reword([case.changed(1, "Cal", "Call")])
    case.correct([case.changed(1, "Call", "Visit")])
    expect case.told() == ["Hi. Cal us if it stays full."] and case.whys() == ["edited", "edited"]
  })
}

// The reviews for a reply of `sent`, once the passage's lines have been given each of the wordings
// in turn, and "Run purge." has been corrected in the last line.
fn whys_after(wordings: [Str], sent: Str) -> List<Text> {
  case = replied([wordings[0]], sent)
  for i in 1..wordings.size {
    (was, now) = (wordings[i - 1].lines(), wordings[i].lines())
    lines = List.filled_by(now.size, at => (at + 1, Text(now[at])))
    case.reword(lines.filter(((line, text)) => text != was[line - 1]))
  }

  case.correct([case.changed(wordings[0].lines().size, "Run purge.", "Run tidy.")])
  expect case.told().is_empty()
  case.whys()
}

test "the agent is asked if a reworded faulty sentence was moved, or made the same as another" {
  line = "Your quota is full. Run prge. Write to us if it stays full."
  trimmed = line.replace(" Run prge.", "")
  (first, second) = ("It is full. Run prge.\nWrite to us.", "It is full. Run purge.\nWrite to us.")
  with_server(() => {
    whys = match each(0..5) {
      0 => whys_after([line, trimmed, "{trimmed} Run purge."], line)
      1 => whys_after(["Run purge. {line}", "Run purge. {line.replace("prge", "purge")}"], line)
      2 => whys_after(
        [line, line.replace("prge", "purge")],
        "{trimmed}\nI'd do this today. Run prge.",
      )
      3 => whys_after([first, "It is full.\nRun purge. Write to us."], first)
      else => whys_after([second, "It is full. Go on.\nRun purge. Write to us."], second)
    }

    expect whys.size == 1
  })
}

test "nobody is asked about a sentence that a rewording only added" {
  sent = "Plese read this.\nYour quota is full."
  with_server(() => {
    expect whys_after([sent, "Please read this.\nYour quota is full. Run purge."], sent).is_empty()
  })
}

test "a line isn't reviewed because another was reworded into the same words twice" {
  with_server(() => {
    case = replied(["It is ful. Run purge.\nWait a day."], "Run purge.\nWait a day.")
    case.reword([(1, "It is full. Run purge."), (2, "Wait a bit.")])
    case.correct([(2, "Wait a week.")])
    case.reword([(2, "Wait a bit.")])
    case.correct([(1, "It is nearly full. Run purge.")])
    expect case.reviews().map(it => it.was) == ["Wait a day."]
  })
}

test "an agent who had mended the typo has that sentence corrected for them" {
  with_server(() => {
    case = replied([quota], "Your quota is full. Write to us if it stays full.")
    case.mend_typo()
    case.correct([case.changed(1, "Your quota", "Your disk")])
    expect case.told() == ["Your disk is full. Write to us if it stays full."]
  })
}

test "a sentence whose typo the agent mended goes back if it's unclear which line it's from" {
  on_cpu = "This is for a CPU job. Lod the gcc module. Then run make."
  on_gpu = "This is for a GPU job. Lod the gcc module. Then run nvcc."
  with_server(() => {
    case = replied(["{on_cpu}\n{on_gpu}"], "Load the gcc module. Then run make.")
    case.reword([1, 2].map(line => case.changed(line, "Lod", "Load")))
    case.correct([case.changed(2, "gcc", "nvhpc")])
    expect case.told().is_empty() and case.whys() == ["edited"]
  })
}

test "a sentence goes to the agent if it may be a second copy, which was reworded" {
  with_server(() => {
    case = replied(["Wait a day. Run purge. Wait a day."], "Run purge. Wait a day.")
    case.reword([(1, "Wait a day. Run purge. Wait one more day.")])
    case.correct([(1, "Wait a week. Run purge. Wait one more day.")])
    expect case.told().is_empty() and case.whys() == ["edited"]
  })
}

test "rewording another line doesn't hold back a correction" {
  with_server(() => {
    case = replied(["Run purge.\nOld files cost money."], "Hi. Run purge.")
    case.reword([(2, "Old files cost money. Run purge.")])
    case.correct([(1, "Run tidy.")])
    expect case.told() == ["Hi. Run tidy."] and case.reviews().is_empty()
  })
}

test "a run-on replacement in a reworded line goes to the agent, even if it also needs a detail" {
  set_up = "Set up first. Type module load gcc/11."
  with_server(() => {
    case = replied(["{set_up} Good luck!"], "{set_up} Good luck!")
    expect desk.reword(case.gus, case.passages[0], 1, [(1, set_up)]).status() == 201
    case.correct([(1, set_up.replace("11.", each("13", `{{version}}`)))])
    expect case.told().is_empty()
    expect case.whys() == ["other_wording"]
  })
}

// The line has the pieces up to the `last`.
data Pieces { all: [Piece; 3], last: Position }
type SentLines = List<Sent<Pieces>> where 1 <= it.size <= 3

// Each sentence of a line of the reply, with the spaces before it, and where it came from.
fn parts_of(sent: Sent<Pieces>, passage: [List<Text>]) -> List<(Origin, Text)> {
  match sent {
    :made_of(pieces) =>
      pieces.all[..pieces.last + 1].map(piece => (piece.origin, piece.text(passage)))
    :kept(line) => List.filled_by(3, sentence => {
      (Origin { line, sentence }, (if sentence == 0 { "" } else { " " }) + passage[line][sentence])
    })
  }
}

fn joined_parts(parts: [(Origin, Text)]) -> Text { parts.map(part => part.1).join("") }

test "a rewording tells nobody, and hides no sentence from a later correction" (
  advice: drawn.Passage,
  reply: SentLines,
  rounds: [(Origin, Origin); 4],
) {
  set_time_limit(120s)
  var passage = drawn.sentences_of(advice)
  var has = reply.map(line => parts_of(line, passage))
  with_server(() => {
    case = saved([passage.map(line => line.join(" ")).join("\n")])
    sent = case.reply(has.map(joined_parts).join("\n"))
    removed = json.decode<List<Int>>(sent.json_at("sources.0.removed"))
    for turn, (polished, fault) in rounds {
      before = (case.shown(), case.gus.get("/reviews").body, case.recipients())
      passage[polished.line][polished.sentence] = "Polish {turn} is here."
      case.reword([(polished.line + 1, passage[polished.line].join(" "))])
      expect (case.shown(), case.gus.get("/reviews").body, case.recipients()) == before

      // README.md says that these may be missed, if the sentence was reworded.
      may_be_missed = removed.has(fault.line + 1)
        or advice.count(line => line.has(advice[fault.line][fault.sentence])) > 1

      (wrong, right) = (passage[fault.line][fault.sentence], "This is fix {turn}.")
      passage[fault.line][fault.sentence] = right
      case.correct([(fault.line + 1, passage[fault.line].join(" "))])
      told = case.shown()
      is_asked = case.gus.get("/reviews").contains("Mistake {2 * turn + 2}")

      // README.md says that a changed copy of a kept line may count only for another line.
      is_told_in_kept = reply.has(:kept(fault.line)) and case.told().any(it => it.contains(right))
      for at in 0..has.size {
        had = joined_parts(has[at])
        now = told.last_where(it => it.line == at + 1)?.now else had
        is_sent = now != had
        for edit part in has[at] {
          // Nothing says which of two identical lines was sent, so copies pair up in order.
          may_be_it =
            advice[part.0.line] == advice[fault.line] and part.0.sentence == fault.sentence
          if is_sent and may_be_it and part.1.trim() == wrong {
            part.1 = part.1.replace(wrong, right)
          } else if part.0 == fault and not part.1.contains("Maybe") {
            expect is_asked or may_be_missed or (is_told_in_kept and reply[at] is :made_of(_))
          }
        }

        expect now == joined_parts(has[at])
      }
    }
  })
}
