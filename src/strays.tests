// What happens when a faulty sentence is in a line of the reply that doesn't count for its own.
import json
import server/scenarios { kill, start, wait }
import ./cases { Case, Review, replied, saved }
import ./desk { with_server }
import ./drawn { Origin, Position, Sent }

with scenarios

const full = "Your quota on the big disk is full."
const remove_x = "Run rm -rf /tmp/x now."
const remove_y = "Run rm -rf /tmp/y now."
const write_to_us = "Write to us if it stays full for more than a day or two."
const disk = "{full} {remove_x}\n{write_to_us}"

// The line and the new wording of each correction that Ann sees.
fn Case.told_by_line(self) -> List<(Int, Text)> { @shown().map(it => (it.line, it.now)) }

test "the review is of the command that has the mistake, and not of one that's like it" {
  comment = each("", "  # no GPU")
  with_server(() => {
    case = replied(
      ["sbatch --gres=gpu:1 job.sh\nsbatch job.sh"],
      "    sbatch --gres=gpu:1 job.sh\n    sbatch job.sh{comment}",
    )

    case.correct([(2, "sbatch -p cpu job.sh")])
    expect case.asked() == ["2 edited:     sbatch -p cpu job.sh{comment}"]
    expect case.outcomes() == ["2:2 returned_to_agent"]

    case.correct([(2, "sbatch -p short job.sh")])
    expect case.reviews() is [Review { line: 2, suggested: "sbatch -p short job.sh", .. }]
    expect case.told().is_empty()
  })
}

test "the agent is asked about a deleted sentence that they put on the next line" {
  with_server(() => {
    was = "{remove_x} {write_to_us}"
    case = replied([disk], "{full}\n{was}")
    case.correct([(1, full)])
    expect case.asked() == ["2 edited: null"] and case.told().is_empty()
    expect case.outcomes() == ["2:1 already_right", "2:2 returned_to_agent"]

    review = case.reviews()[0]
    expect review.was == was
    case.answer(review, write_to_us)
    expect case.told_by_line() == [(2, write_to_us)]
  })
}

test "a moved sentence is reviewed where it is, even behind a bullet" {
  bullet = each("- ", "")
  with_server(() => {
    case = replied([disk], "{full}\n{bullet}{remove_x} {write_to_us}")
    case.correct([(1, "{full} {remove_y}")])
    expect case.asked() == ["2 edited: {bullet}{remove_y} {write_to_us}"]
    expect case.told().is_empty()
  })
}

test "a sentence that a rewording moved is reviewed in its old line" {
  sent = each(Text("{full} {remove_x}"), disk)
  is_in_two_steps = each(false, true)
  with_server(() => {
    case = replied([disk], sent)
    moves: List<(Int, Text)> = [(1, full), (2, "{remove_x} {write_to_us}")]
    for rewording in moves.chunks(if is_in_two_steps { 1 } else { 2 }) { case.reword(rewording) }
    expect case.reviews().is_empty() and case.recipients().is_empty()

    kill()
    start([])
    case.correct([(2, "{remove_y} {write_to_us}")])
    expect case.asked() == ["1 other_wording: {full} {remove_y}"] and case.told().is_empty()
    expect case.outcomes() == ["2:1 returned_to_agent"]
  })
}

test "the agent is asked if the faulty sentence was moved to a line that doesn't count as an edit" {
  line = "Your quota is full. Run purge. Write to us if it stays full."
  with_server(() => {
    case =
      replied([line], "{line.replace(" Run purge.", "")}\nHere's what I would do today. Run purge.")
    case.correct([(1, line.replace("purge", "tidy"))])
    expect case.told().is_empty()
    expect case.asked() == ["2 edited: Here's what I would do today. Run tidy."]
  })
}

test "a sentence that two drafted lines have is a stray in the other only if that was edited" {
  (first, second) = ("Your quota is full. Run purge.", "Old files cost money. Run purge.")
  (greeting, reviews) =
    each<(Str, List<Text>)>(("", []), ("Hi. ", ["2 edited: Hi. Old files cost money. Run tidy."]))

  with_server(() => {
    case = replied(["{first}\n{second}"], "Your quota is full.\n{greeting}{second}")
    case.correct([(1, first.replace("purge", "tidy"))])
    expect case.told().is_empty() and case.asked() == reviews
  })
}

test "a stray is found even if its own line was removed" {
  with_server(() => {
    greeting = "Hello Ann, thanks for writing in today."
    case = saved(["{full} Run purge. {write_to_us}"])
    expect case.reply("{greeting} Run purge.").json_at("sources.0.removed") == "[1]"
    case.correct([(1, "{full} Run purge --old. {write_to_us}")])
    expect case.asked() == ["1 edited: {greeting} Run purge --old."] and case.told().is_empty()
  })
}

test "nobody is asked about a sentence that wasn't sent" {
  (sent, is_moved) = each(
    (Text("{full}\n{write_to_us}"), false),
    (Text("{full}\n{write_to_us}"), true),
    (Text(write_to_us), true),
  )

  with_server(() => {
    case = replied([disk], sent)
    if is_moved {
      case.reword([(1, full), (2, "{remove_x} {write_to_us}")])
      case.correct([(2, "{remove_y} {write_to_us}")])
    } else {
      case.correct([(1, "{full} {remove_y}")])
    }

    expect case.reached_nobody()
  })
}

test "nobody is asked about a kept line whose own passage line still had the faulty sentence" {
  both = "module load gcc cuda\nmodule load gcc"
  first: (Int, Text) = (1, "module load gcc/13 cuda")
  second: (Int, Text) = (2, "module load gcc/13")
  (sent, fixes, told) = each<(Str, List<(Int, Text)>, List<(Int, Text)>)>(
    (both, [second], [second]),
    (both, [first, second], [first, second]),
    ("module load gcc cuda", [second], []),
  )

  with_server(() => {
    case = replied([both], sent)
    case.correct(fixes)
    expect case.told_by_line() == told and case.reviews().is_empty()
  })
}

test "a kept line that has the new wording is reviewed once its own line has lost the stray" {
  fixed = "module load gcc/13"
  is_reworded = each(false, true)
  with_server(() => {
    case = replied(["{fixed}\nmodule load gcc"], fixed)
    if is_reworded { case.reword([(1, "Load a compiler.")]) }
    case.correct([(2, fixed)])
    if not is_reworded {
      expect case.reached_nobody()
      return
    }

    expect case.reviews().map(it => (it.was, it.suggested)) == [(fixed, fixed)]
    expect case.outcomes() == ["2:1 returned_to_agent"] and case.told().is_empty()

    // README.md warns of this `merged`.
    expect case.asked() == ["1 other_wording: module load gcc/13/13"]
  })
}

test "another passage's kept line is judged by what that said just before the correction" {
  (first, second) = ("It is full. Run purge.", "Files cost money. Run purge.")
  is_reworded_first = each(false, true)

  // The second passage's sweep is held up by an earlier reply, so it's behind the first one's.
  desk.with_slow_server(1, () => {
    case = saved([first, "ls\n{second}"])
    Case { gus, path, passages, .. } = case
    for _ in 0..3 { _ = desk.reply(gus, path, passages[1..], ["ls"]) }
    _ = case.reply(second)

    expect desk.correct(gus, passages[1], 1, [(1, "cd\nls")]).status() == 201
    for step in if is_reworded_first { [0, 1] } else { [1, 0] } {
      wait(10ms)
      response = if step == 0 {
        desk.reword(gus, passages[1], 2, [(3, "Files cost money.")])
      } else {
        desk.correct(gus, passages[0], 1, [(1, "It is full. Run tidy.")])
      }

      expect response.status() == 201
    }

    wait(1m)
    expect case.asked().join("")
      == if is_reworded_first { "1 other_wording: Files cost money. Run tidy." } else { "" }
  })
}

test "what a correction itself puts in a line isn't taken for a faulty sentence" {
  times_named = each(1, 2)
  desk.with_slow_server(each(1, 9), () => {
    text = "Load gcc. Then ask for 4 GB.\nWait a day or two. Run purge."
    var case = saved([text])
    case.passages = List.filled(times_named, case.passages[0])
    _ = case.reply(List.filled(times_named, text).join("\n"))
    case.correct([(1, "Load gcc. Run purge."), (2, "Wait a day or two.")])
    expect case.told().size == 2 * times_named and case.reviews().is_empty()
  })
}

test "a passage that's named twice gives one review, and has each one's details looked for" {
  with_server(() => {
    line = "{full} Run purge. Ask " + `{{name}}` + ". {write_to_us}"
    case = saved([line])
    sources = ["Al", "Bo"].map(name => {
      desk.Source { passage: case.passages[0], version: 1, details: Map.of_pairs([("name", name)]) }
    })

    sent = "Here's what I'd do today. Run purge.\nThanks again for your patience - Ask Bo."
    _ = desk.reply_from(case.gus, case.path, sources, sent)
    case.correct([(1, line.replace("purge", "tidy").replace("Ask", "Call"))])
    expect case.reviews().map(it => (it.line, it.suggested.contains("Bo"))).sorted()
      == [(1, false), (2, true)]
  })
}

test "strays are looked for in the customer's present wording" {
  (now, reviews) = each<(Str, List<Text>)>(
    ("Call us.", []),
    ("Call us.\n{remove_x}"[..], ["2 edited: Call us.\n{remove_y}"]),
  )

  with_server(() => {
    case = replied([disk], "{full}\n{each("", "{remove_x} ")}{write_to_us} Bye.")
    case.correct([(2, "")])
    case.answer(case.reviews()[0], now)
    case.correct([(1, "{full} {remove_y}")])
    expect case.asked() == reviews
  })
}

test "a line with a stray stays with the agent, and the reply's other lines are still corrected" {
  with_server(() => {
    case = replied([disk], "Hi. {write_to_us}\nHello Ann, thanks for writing in today. Run purge.")
    case.correct([(1, "{full}\nRun purge. Rest a while.")])
    case.correct([(2, "Run tidy. Rest a while.")])
    expect case.asked() == ["2 edited: Hello Ann, thanks for writing in today. Run tidy."]
    case.answer(case.reviews()[0], "Run tidy. Bye.")

    // It counts for just that part of the line that was split.
    case.correct([(1, "It is full."), (3, "Call us.")])
    expect case.reviews().is_empty()
      and case.told_by_line() == [(2, "Run tidy. Bye."), (1, "Hi. Call us.")]
    case.correct([(2, "Run clean. Rest a while.")])
    expect case.asked() == ["2 edited: Run clean. Bye."]
  })
}

test "a stray's review replaces the one for a sentence that may have been moved and reworded" {
  with_server(() => {
    sent = "It is full. Then Run purge.\nWrite to us."
    case = replied([sent], sent)
    case.reword([(1, "It is full."), (2, "Run purge. Write to us.")])
    case.correct([(2, "Run tidy. Write to us.")])
    expect case.asked() == ["1 other_wording: It is full. Then Run tidy."]
  })
}

test "a letter or a digit that touches a sentence makes it another" {
  (sent, count) = each(("(make)", 1), ("gmake, make", 1), ("gmake", 0), ("make2", 0), ("émake", 0))
  with_server(() => {
    case = replied([full], "Hello Ann, it may help to try {sent} today.")
    case.correct([(1, "{full}\nmake")])
    case.correct([(2, "")])
    expect case.reviews().size == count
  })
}

// What an agent puts in front of a line.
table Lead | text: Str {
  nothing  | ""
  indent   | "    "
  bullet   | "- "
  number   | "2)"
  greeting | "Hello Ann, thanks for writing in today. "
  letter   | "é"
}

type Origins = List<Origin> where 1 <= it.size <= 3
type SentLines = List<Sent<(Lead, Origins)>> where 1 <= it.size <= 4

// A rewording may move a sentence to the start of another line. A correction then changes or
// deletes one, and the agent may send the first `merged` that they're offered.
data Round { move: (Origin, Position)?, fault: Origin, deletes: Bool, sends_merged: Bool }

fn Origin.position_in(self, passage: [List<Text>]) -> Size { @sentence % passage[@line].size }

// Only "é" is ever put right against a sentence's first letter.
fn says(wording: Str, sentence: Str) -> Bool {
  wording.count(sentence) > wording.count("é{sentence}")
}

fn Case.wordings(self, sent: [Text]) -> List<Text> {
  var wordings = copy sent
  for (line, now) in @told_by_line() { wordings[line - 1] = now }
  wordings
}

test "the very line that has a faulty sentence is corrected or shown, and not one without it" (
  advice: drawn.Passage,
  reply: SentLines,
  rounds: [Round; 4],
) {
  set_time_limit(120s)
  var passage = drawn.sentences_of(advice)
  drafted = passage.map(line => line.join(" "))
  sent = reply.map(line => match line {
    :kept(at) => drafted[at]
    :made_of((lead, origins)) =>
      lead.text + origins.map(it => passage[it.line][it.sentence]).join(" ")
  })

  with_server(() => {
    case = saved([drafted.join("\n")])
    response = case.reply(sent.join("\n"))
    kept = json.decode<List<Int>>(response.json_at("sources.0.kept")).map(line => line - 1)
    var ever_shown = Set<Int>(), lost_a_sentence = Set<Int>()
    for turn, Round { move, fault, deletes, sends_merged } in rounds {
      if move is some((from, to)) and from.line != to and passage[from.line].size > 1 {
        moved = passage[from.line].remove(from.position_in(passage))
        passage[to].insert(0, moved)
        case.reword([from.line, to].map(at => (at + 1, passage[at].join(" "))))
        lost_a_sentence.add(from.line)
      }

      (had, position) = (case.wordings(sent), fault.position_in(passage))
      wrong = passage[fault.line].remove(position)
      if not deletes or passage[fault.line].is_empty() {
        passage[fault.line].insert(position, "This is fix {turn}.")
      }

      (fixed, reason) = (passage[fault.line].join(" "), "Mistake {case.version()}")
      case.correct([(fault.line + 1, fixed)])
      (has, listed) = (case.wordings(sent), case.reviews())
      for at, wording in had {
        is_shown = listed.any(it => (it.line, it.reason) == (at + 1, reason))
        is_still_said = kept.any(other => {
          other != fault.line
            and drafted[other] == sent[at]
            and says(passage[other].join(" "), wrong)
        })

        if says(wording, wrong) {
          expect has[at] != wording or is_shown or wording == fixed or is_still_said
        }

        // The agent's own words, or those that a line lost, may be the faulty sentence reworded.
        is_plain = reply[at] is :kept(_) | :made_of((:nothing | :indent, _))
          and not ever_shown.has(at)
          and not lost_a_sentence.has(fault.line)

        if is_plain and not wording.contains(wrong) { expect not is_shown and has[at] == wording }
        if is_shown { ever_shown.add(at) }
      }

      if sends_merged and listed.first_where(it => it.merged is not none) is some(review) {
        case.answer(review, review.merged else panic("it was picked for having one"))
      }
    }
  })
}
