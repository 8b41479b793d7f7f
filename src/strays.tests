// What happens when a faulty sentence is in a line of the reply that doesn't count for its own.
import json { Json }
import server/scenarios { Reply, TestClient, kill, start, wait }
import ./desk { new_agent, open_conversation, save_passage, sign_up, with_server }

with scenarios

const full = "Your quota on the big disk is full."
const remove_x = "Run rm -rf /tmp/x now."
const remove_y = "Run rm -rf /tmp/y now."
const write_to_us = "Write to us if it stays full for more than a day or two."
const disk = "{full} {remove_x}\n{write_to_us}"

data Case { ann: TestClient, gus: TestClient, path: Text, passages: List<Text>, response: Reply }

// Gus sends Ann `sent`, which he made from `texts`.
fn replied(texts: [Str], sent: Str) -> Case {
  (ann, gus) = (sign_up("ann"), new_agent("gus"))
  (path, passages) = (open_conversation(ann), texts.map(text => save_passage(gus, [text])))
  Case { ann, gus, path, passages, response: desk.reply(gus, path, passages, [sent]) }
}

fn Case.version(self, passage: Size) -> Int {
  @gus.get("/passages/{@passages[passage]}").int_at("version")
}

// Corrects the passage at that position, and waits for that to go out.
fn Case.correct(self, lines: [(Int, Text)], passage: Size = 0) {
  expect desk.correct(@gus, @passages[passage], @version(passage), lines).status() == 201
  wait(5s)
}

fn Case.reword(self, lines: [(Int, Text)], passage: Size = 0) {
  expect desk.reword(@gus, @passages[passage], @version(passage), lines).status() == 201
  wait(5s)
}

data Shown is Json { line: Int?, now: Text? }

// The line and the new wording of each correction that Ann sees.
fn Case.told(self) -> List<(Int, Text)> {
  desk.items<Shown>(@ann, "{@path}/messages").filter_map(it => (try it.line, try it.now))
}

data Listed is Json {
  id: Text,
  line: Int,
  why: Text,
  reason: Text,
  was: Text,
  suggested: Text,
  merged: Text?,
}

fn Case.listed(self) -> List<Listed> { desk.items<Listed>(@gus, "/reviews") }

fn Case.reviews(self) -> List<Text> {
  @listed().map(it => "{it.line} {it.why}: {it.merged else "null"}").sorted()
}

data Recipient is Json { line: Int, outcome: Text }

fn Case.recipients(self) -> List<Text> {
  listed = desk.items<Recipient>(@gus, "/passages/{@passages[0]}/recipients")
  listed.map(it => "{it.line} {it.outcome}").sorted()
}

test "the review is of the command that has the mistake, and not of one that's like it" {
  comment = each("", "  # no GPU")
  with_server(() => {
    case = replied(
      ["sbatch --gres=gpu:1 job.sh\nsbatch job.sh"],
      "    sbatch --gres=gpu:1 job.sh\n    sbatch job.sh{comment}",
    )

    case.correct([(2, "sbatch -p cpu job.sh")])
    expect case.reviews() == ["2 edited:     sbatch -p cpu job.sh{comment}"]
    expect case.recipients() == ["2 returned_to_agent"]

    case.correct([(2, "sbatch -p short job.sh")])
    expect case.listed() is [Listed { line: 2, suggested: "sbatch -p short job.sh", .. }]
    expect case.told().is_empty()
  })
}

test "the agent is asked about a deleted sentence that they put on the next line" {
  with_server(() => {
    was = "{remove_x} {write_to_us}"
    case = replied([disk], "{full}\n{was}")
    case.correct([(1, full)])
    expect case.reviews() == ["2 edited: null"] and case.told().is_empty()
    expect case.recipients() == ["1 already_right", "2 returned_to_agent"]

    review = case.listed()[0]
    expect review.was == was
    expect desk.answer(case.gus, review.id, was, write_to_us).status() == 201
    expect case.told() == [(2, write_to_us)]
  })
}

test "a moved sentence is reviewed where it is, even behind a bullet" {
  bullet = each("- ", "")
  with_server(() => {
    case = replied([disk], "{full}\n{bullet}{remove_x} {write_to_us}")
    case.correct([(1, "{full} {remove_y}")])
    expect case.reviews() == ["2 edited: {bullet}{remove_y} {write_to_us}"]
    expect case.told().is_empty()
  })
}

test "a sentence that a rewording moved is reviewed in its old line" {
  sent = each(Text("{full} {remove_x}"), disk)
  is_in_two_steps = each(false, true)
  with_server(() => {
    case = replied([disk], sent)
    moves: List<(Int, Text)> = [(1, full), (2, "{remove_x} {write_to_us}")]
    for rewording in moves.chunks(if is_in_two_steps { 1 } else { 2 }) { case.reword(rewording) }
    expect case.reviews().is_empty() and case.recipients().is_empty()

    kill()
    start([])
    case.correct([(2, "{remove_y} {write_to_us}")])
    expect case.reviews() == ["1 other_wording: {full} {remove_y}"] and case.told().is_empty()
    expect case.recipients() == ["1 returned_to_agent"]
  })
}

test "a sentence is found even if its line was removed" {
  with_server(() => {
    greeting = "Hello Ann, thanks for writing in today."
    case = replied(["{full} Run purge. {write_to_us}"], "{greeting} Run purge.")
    expect case.response.json_at("sources.0.removed") == "[1]"
    case.correct([(1, "{full} Run purge --old. {write_to_us}")])
    expect case.reviews() == ["1 edited: {greeting} Run purge --old."] and case.told().is_empty()
  })
}

test "nobody is asked about a sentence that wasn't sent" {
  (sent, is_moved) = each(
    (Text("{full}\n{write_to_us}"), false),
    (Text("{full}\n{write_to_us}"), true),
    (Text(write_to_us), true),
  )

  with_server(() => {
    case = replied([disk], sent)
    if is_moved {
      case.reword([(1, full), (2, "{remove_x} {write_to_us}")])
      case.correct([(2, "{remove_y} {write_to_us}")])
    } else {
      case.correct([(1, "{full} {remove_y}")])
    }

    expect case.reviews().is_empty() and case.recipients().is_empty() and case.told().is_empty()
  })
}

test "nor about a kept line whose own passage line still had the sentence" {
  both = "module load gcc cuda\nmodule load gcc"
  first: (Int, Text) = (1, "module load gcc/13 cuda")
  second: (Int, Text) = (2, "module load gcc/13")
  (sent, fixes, told) = each<(Str, List<(Int, Text)>, List<(Int, Text)>)>(
    (both, [second], [second]),
    (both, [first, second], [first, second]),
    ("module load gcc cuda", [second], []),
  )

  with_server(() => {
    case = replied([both], sent)
    case.correct(fixes)
    expect case.told() == told and case.reviews().is_empty()
  })
}

test "another passage's kept line is judged by what that said just before the correction" {
  (first, second) = ("It is full. Run purge.", "Files cost money. Run purge.")
  is_reworded_first = each(false, true)

  // The second passage's sweep is held up by an earlier reply, so it's behind the first one's.
  desk.with_slow_server(1, () => {
    (ann, gus) = (sign_up("ann"), new_agent("gus"))
    (path, passages) =
      (open_conversation(ann), [first, "ls\n{second}"].map(it => save_passage(gus, [it])))
    for _ in 0..3 { _ = desk.reply(gus, path, passages[1..], ["ls"]) }
    response = desk.reply(gus, path, passages, [second])
    case = Case { ann, gus, path, passages, response }

    expect desk.correct(gus, passages[1], 1, [(1, "cd\nls")]).status() == 201
    for step in if is_reworded_first { [0, 1] } else { [1, 0] } {
      wait(10ms)
      saved = if step == 0 {
        desk.reword(gus, passages[1], 2, [(3, "Files cost money.")])
      } else {
        desk.correct(gus, passages[0], 1, [(1, "It is full. Run tidy.")])
      }

      expect saved.status() == 201
    }

    wait(1m)
    expect case.reviews().join("")
      == if is_reworded_first { "1 other_wording: Files cost money. Run tidy." } else { "" }
  })
}

test "what a correction itself puts in a line isn't taken for a faulty sentence" {
  times_named = each(1, 2)
  desk.with_slow_server(each(1, 9), () => {
    (ann, gus) = (sign_up("ann"), new_agent("gus"))
    lines: [Str] = ["Load gcc. Then ask for 4 GB.", "Wait a day or two. Run purge."]
    (path, passage) = (open_conversation(ann), save_passage(gus, lines))
    passages = List.filled(times_named, passage)
    response = desk.reply(
      gus,
      path,
      passages,
      [lines.join("\n")].flat_map(it => List.filled(times_named, it[..])),
    )
    case = Case { ann, gus, path, passages, response }
    case.correct([(1, "Load gcc. Run purge."), (2, "Wait a day or two.")])
    expect case.told().size == 2 * times_named and case.reviews().is_empty()
  })
}

test "a passage that's named twice gives one review, and has each one's details looked for" {
  with_server(() => {
    (ann, gus) = (sign_up("ann"), new_agent("gus"))
    line = "{full} Run purge. Ask " + `{{name}}` + ". {write_to_us}"
    (path, passage) = (open_conversation(ann), save_passage(gus, [line]))
    sources = ["Al", "Bo"].map(name => {
      desk.Source { passage, version: 1, details: Map.of_pairs([("name", name)]) }
    })

    sent = "Here's what I'd do today. Run purge.\nThanks again for your patience - Ask Bo."
    response = desk.reply_from(gus, path, sources, sent)
    case = Case { ann, gus, path, passages: [passage], response }
    case.correct([(1, line.replace("purge", "tidy").replace("Ask", "Call"))])
    expect case.listed().map(it => (it.line, it.suggested.contains("Bo"))).sorted()
      == [(1, false), (2, true)]
  })
}

test "it's the present wording that counts" {
  (now, reviews) = each<(Str, List<Text>)>(
    ("Call us.", []),
    ("Call us.\n{remove_x}"[..], ["2 edited: Call us.\n{remove_y}"]),
  )

  with_server(() => {
    case = replied([disk], "{full}\n{each("", "{remove_x} ")}{write_to_us} Bye.")
    case.correct([(2, "")])
    review = case.listed()[0]
    expect desk.answer(case.gus, review.id, review.was, now).status() == 201
    case.correct([(1, "{full} {remove_y}")])
    expect case.reviews() == reviews
  })
}

test "a line that's found stays with the agent, and the reply's other lines are still corrected" {
  with_server(() => {
    case = replied([disk], "Hi. {write_to_us}\nHello Ann, thanks for writing in today. Run purge.")
    case.correct([(1, "{full}\nRun purge. Rest a while.")])
    case.correct([(2, "Run tidy. Rest a while.")])
    expect case.reviews() == ["2 edited: Hello Ann, thanks for writing in today. Run tidy."]
    review = case.listed()[0]
    expect desk.answer(case.gus, review.id, review.was, "Run tidy. Bye.").status() == 201

    // It counts for just that part of the line that was split.
    case.correct([(1, "It is full."), (3, "Call us.")])
    expect case.reviews().is_empty() and case.told() == [(2, "Run tidy. Bye."), (1, "Hi. Call us.")]
    case.correct([(2, "Run clean. Rest a while.")])
    expect case.reviews() == ["2 edited: Run clean. Bye."]
  })
}

test "its review replaces the one for a sentence that may have been moved and reworded" {
  with_server(() => {
    sent = "It is full. Then Run purge.\nWrite to us."
    case = replied([sent], sent)
    case.reword([(1, "It is full."), (2, "Run purge. Write to us.")])
    case.correct([(2, "Run tidy. Write to us.")])
    expect case.reviews() == ["1 other_wording: It is full. Then Run tidy."]
  })
}

test "a letter or a digit that touches a sentence makes it another" {
  (sent, count) = each(("(make)", 1), ("gmake, make", 1), ("gmake", 0), ("make2", 0), ("émake", 0))
  with_server(() => {
    case = replied([full], "Hello Ann, it may help to try {sent} today.")
    case.correct([(1, "{full}\nmake")])
    case.correct([(2, "")])
    expect case.reviews().size == count
  })
}

// The test below makes a passage from these, so its lines often share some, or parts of some.
table Advice | text: Str {
  load       | "Load the gcc module."
  purge      | "Run purge!"
  never      | "Do not Run purge!"
  queue      | "Is squeue -u ann empty?"
  wait       | "Wait a day."
  write      | "Write to us if it stays full for more than a week."
}

// What an agent puts in front of a line.
table Lead | text: Str {
  nothing  | ""
  indent   | "    "
  bullet   | "- "
  number   | "2)"
  greeting | "Hello Ann, thanks for writing in today. "
  letter   | "é"
}

type Position = Int where 0 <= it <= 2
data Origin { line: Position, sentence: Position }
type Origins = List<Origin> where 1 <= it.size <= 3
type Sent = kept(Position) | made_of(Lead, Origins)
type SentLines = List<Sent> where 1 <= it.size <= 4

// A rewording may move a sentence to the start of another line. A correction then changes or
// deletes one, and the agent may send the first `merged` that they're offered.
data Round { move: (Origin, Position)?, fault: Origin, deletes: Bool, sends_merged: Bool }

fn Origin.position_in(self, passage: [List<Text>]) -> Size { @sentence % passage[@line].size }

// Only "é" is ever put right against a sentence's first letter.
fn says(wording: Str, sentence: Str) -> Bool {
  wording.count(sentence) > wording.count("é{sentence}")
}

fn Case.wordings(self, sent: [Text]) -> List<Text> {
  var wordings = copy sent
  for (line, now) in @told() { wordings[line - 1] = now }
  wordings
}

test "the very line that has a faulty sentence is corrected or shown, and not one without it" (
  advice: [[Advice; 3]; 3],
  reply: SentLines,
  rounds: [Round; 4],
) {
  set_time_limit(120s)
  var passage = advice.map(line => line.map(it => Text(it.text)))
  drafted = passage.map(line => line.join(" "))
  sent = reply.map(line => match line {
    :kept(at) => drafted[at]
    :made_of(lead, origins) =>
      lead.text + origins.map(it => passage[it.line][it.sentence]).join(" ")
  })

  with_server(() => {
    case = replied([drafted.join("\n")], sent.join("\n"))
    kept = json.decode<List<Int>>(case.response.json_at("sources.0.kept")).map(line => line - 1)
    var ever_shown = Set<Int>(), lost_a_sentence = Set<Int>()
    for turn, Round { move, fault, deletes, sends_merged } in rounds {
      if move is some((from, to)) and from.line != to and passage[from.line].size > 1 {
        moved = passage[from.line].remove(from.position_in(passage))
        passage[to].insert(0, moved)
        case.reword([from.line, to].map(at => (at + 1, passage[at].join(" "))))
        lost_a_sentence.add(from.line)
      }

      (had, position) = (case.wordings(sent), fault.position_in(passage))
      wrong = passage[fault.line].remove(position)
      if not deletes or passage[fault.line].is_empty() {
        passage[fault.line].insert(position, "This is fix {turn}.")
      }

      (fixed, reason) = (passage[fault.line].join(" "), "Mistake {case.version(0)}")
      case.correct([(fault.line + 1, fixed)])
      (has, listed) = (case.wordings(sent), case.listed())
      for at, wording in had {
        is_shown = listed.any(it => (it.line, it.reason) == (at + 1, reason))
        is_still_said = kept.any(other => {
          other != fault.line
            and drafted[other] == sent[at]
            and says(passage[other].join(" "), wrong)
        })

        if says(wording, wrong) {
          expect has[at] != wording or is_shown or wording == fixed or is_still_said
        }

        // The agent's own words, or those that a line lost, may be the faulty sentence reworded.
        is_plain = reply[at] is :kept(_) | :made_of(:nothing | :indent, _)
          and not ever_shown.has(at)
          and not lost_a_sentence.has(fault.line)

        if is_plain and not wording.contains(wrong) { expect not is_shown and has[at] == wording }
        if is_shown { ever_shown.add(at) }
      }

      if sends_merged and listed.first_where(it => it.merged is not none) is some(review) {
        merged = review.merged else panic("it was picked for having one")
        expect desk.answer(case.gus, review.id, review.was, merged).status() == 201
      }
    }
  })
}
