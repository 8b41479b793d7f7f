// What happens to the correction of a line that the agent edited.
import json
import server/scenarios
import ./cases { Case, replied, saved }
import ./desk { with_server }

with scenarios

const quota =
  `Your quota is full. Run rm -rf /scratch/{{user}}/* to free space. Write to us if it stays full.`

const fixed_quota = quota.replace("/*", "/tmp/*")
const trimmed_quota = "Your quota is full. Write to us if it stays full."

test "a faulty sentence is corrected inside the agent's line, and then another" {
  with_server(() => {
    sent = "Hi Ann.  Your quota is full. Run rm -rf /scratch/ann/* to free space."
    case = replied([quota], sent)
    case.correct([(1, fixed_quota)])
    expect case.told()
      == ["Hi Ann.  Your quota is full. Run rm -rf /scratch/ann/tmp/* to free space."]
    expect case.reviews().is_empty() and case.outcomes() == ["2:1 sent"]

    case.correct([(1, fixed_quota.replace("Your quota", "Your scratch quota"))])
    now = "Hi Ann.  Your scratch quota is full. Run rm -rf /scratch/ann/tmp/* to free space."
    expect case.shown().map(it => (it.was, it.now)) == [(sent, now)] and case.reviews().is_empty()
  })
}

test "a sentence that was left out isn't corrected, unless the agent may have reworded it" {
  with_server(() => {
    case = replied([quota], trimmed_quota)
    _ = case.reply("Your quota is full. Just wipe it all. Write to us if it stays full.")
    case.correct([(1, fixed_quota)])
    expect case.told().is_empty() and case.asked() == ["1 edited: null"]
    expect case.outcomes() == ["3:1 returned_to_agent"]

    case.correct([(1, fixed_quota.replace("Write to", "Call"))])
    expect case.told() == ["Your quota is full. Call us if it stays full."]
    expect case.outcomes() == ["2:1 sent", "3:1 returned_to_agent", "3:1 returned_to_agent"]
  })
}

test "a line may be made of any of the reply's passages, with the faulty sentence left out" {
  with_server(() => {
    case = replied([quota, `Hello {{user}}! We can help.`], "  Hello ann!\t{trimmed_quota}")
    case.correct([(1, each(fixed_quota, quota.replace("Run rm", "Run\nrm")))])
    expect case.reached_nobody()
  })
}

test "a correction that only adds a sentence goes to the agent" {
  with_server(() => {
    case = replied([quota], trimmed_quota)
    case.correct([(1, "{quota} Thanks.")])
    expect case.told().is_empty() and case.asked() == ["1 edited: null"]
  })
}

test "a line that any earlier correction gave a review goes to the agent from then on" {
  with_server(() => {
    case = replied([quota, "We can help. Just ask."], "{trimmed_quota} We can help.")
    case.correct([(1, "We can help. Just ask. Any time.")], passage: 1)
    case.dismiss_all()
    scenarios.kill()
    scenarios.start([])
    case.correct([(1, fixed_quota)])
    expect case.told().is_empty() and case.asked() == ["1 edited: null"]
  })
}

test "a sentence that the agent changed goes back, and so does each later correction of its line" {
  with_server(() => {
    sent = "Your quota is full. Never run rm -rf /scratch/ann/* during a job. Write to us if it stays full."
    case = replied([quota], sent)
    case.correct([(1, fixed_quota)])
    expect case.told().is_empty() and case.asked() == ["1 edited: {sent.replace("/*", "/tmp/*")}"]
    expect case.gus.get("/reviews").text_at("items.0.suggested")
      == fixed_quota.replace(`{{user}}`, "ann")

    case.dismiss_all()
    case.correct([(1, fixed_quota.replace("Write to", "Call"))])
    expect case.told().is_empty()
      and case.asked() == ["1 edited: {sent.replace("Write to", "Call")}"]
  })
}

fn indented_commands() -> Case {
  commands = [`squeue -u {{user}}`, `scancel -u {{user}} --full`, `sacct -u {{user}}`]
  replied([commands.join("\n")], "  squeue -u ann\n  scancel -u ann --full\n  sacct -u ann")
}

test "an indented command is corrected with its indent, and those like it are left alone" {
  with_server(() => {
    case = indented_commands()
    case.correct([(2, `scancel -u {{user}} --state=PD`)])
    expect case.told() == ["  scancel -u ann --state=PD"] and case.reviews().is_empty()
    expect case.outcomes() == ["2:2 sent"]
  })
}

test "one that's withdrawn or split has one review" {
  with_server(() => {
    case = indented_commands()
    case.correct([(2, each("", `scancel -u {{user}}` + "\nsleep 5"))])
    expect case.told().is_empty() and case.asked() == ["2 edited: null"]
  })
}

test "a sentence that another drafted line has goes to the agent" {
  on_cpu = "This is for a CPU job. Load the gcc module. Then run make."
  on_gpu = "This is for a GPU job. Load the gcc module. Then run nvcc."
  with_server(() => {
    case = replied(["{on_cpu}\n{on_gpu}"], "Load the gcc module. Then run make.")
    case.correct([(2, on_gpu.replace("gcc", "nvhpc"))])
    expect case.told().is_empty()
    expect case.asked() == ["1 edited: Load the nvhpc module. Then run make."]
  })
}

test "so does one that the same correction has just put in the line" {
  with_server(() => {
    case = replied(["Load the gcc module.\nLoad the intel module."], "Hi. Load the gcc module.")
    case.correct([(1, "Load the intel module."), (2, "Load the nvhpc module.")])
    expect case.told() == ["Hi. Load the intel module."]
    expect case.outcomes() == ["2:1 returned_to_agent", "2:1 sent"]
  })
}

test "so does one that another line of the reply has" {
  with_server(() => {
    case = replied(["Load the gcc module."], "Hi. Load the gcc module.\nOr: Load the gcc module.")
    case.correct([(1, "Load the intel module.")])
    expect case.told().is_empty() and case.reviews().size == 2
  })
}

test "a replacement waits for the agent if it has a detail that wasn't sent" {
  with_server(() => {
    case = replied([quota], trimmed_quota)
    case.correct([(1, quota.replace("to us", `to us about {{user}}`))])
    expect case.told().is_empty()
    expect case.asked()
      == ["1 needs_detail: Your quota is full. Write to us about ann if it stays full."]
  })
}

const set_up = "Set up first. Type module load gcc/11."

test "a replacement that would run into the agent's next sentence goes to the agent" {
  (sent, ending, told, reviews) = each<(Text, Str, List<Text>, List<Text>)>(
    (
      "{set_up} Good luck!",
      "13",
      [],
      ["1 edited: Set up first. Type module load gcc/13 Good luck!"],
    ),
    ("{set_up} Good luck!", "13.", ["Set up first. Type module load gcc/13. Good luck!"], []),
    ("Hi Ann. {set_up}", "13", ["Hi Ann. Set up first. Type module load gcc/13"], []),
    ("{set_up} \t", "13", ["Set up first. Type module load gcc/13 \t"], []),
  )

  with_server(() => {
    case = replied([set_up], sent)
    case.correct([(1, set_up.replace("11.", ending))])
    expect case.told() == told and case.asked() == reviews
  })
}

test "so does one in a line that was reworded, even if it also needs a detail" {
  with_server(() => {
    case = replied(["{set_up} Good luck!"], "{set_up} Good luck!")
    expect desk.reword(case.gus, case.passages[0], 1, [(1, set_up)]).status() == 201
    case.correct([(1, set_up.replace("11.", each("13", `{{version}}`)))])
    expect case.told().is_empty()
    expect case.reviews().map(it => it.why) == ["other_wording"]
  })
}

test "and one that the agent's previous sentence would run into" {
  with_server(() => {
    case = replied(["Type module load gcc."], "Hi Ann. Type module load gcc.")
    case.correct([(1, "module load gcc/13")])
    expect case.told().is_empty() and case.asked() == ["1 edited: Hi Ann. module load gcc/13"]
  })
}

const joined = "Load the gcc module first. Then submit it with sbatch. Good luck!"

fn joined_lines() -> Case {
  replied(["Load the gcc module first.\nThen submit it with sbatch."], joined)
}

test "two lines that were joined are corrected as one" {
  with_server(() => {
    case = joined_lines()
    case.correct([(1, "Load the intel module first."), (2, "Then submit it with qsub.")])
    now = "Load the intel module first. Then submit it with qsub. Good luck!"
    expect case.shown().map(it => (it.was, it.now)) == [(joined, now)] and case.reviews().is_empty()
  })
}

test "a review doesn't hold back the rest of its own correction" {
  desk.with_slow_server(each(1, 2), () => {
    case = joined_lines()
    case.correct([(1, ""), (2, "Then submit it with qsub.")])
    expect case.told() == [joined.replace("sbatch", "qsub")] and case.asked() == ["1 edited: null"]
  })
}

test "the agent is asked if the faulty sentence was moved to a line that doesn't count as an edit" {
  line = "Your quota is full. Run purge. Write to us if it stays full."
  with_server(() => {
    case = replied([line], "{trimmed_quota}\nHere's what I would do today. Run purge.")
    case.correct([(1, line.replace("purge", "tidy"))])
    expect case.told().is_empty()
    expect case.asked() == ["2 edited: Here's what I would do today. Run tidy."]
  })
}

test "but not if it's in a line that was kept from another drafted line" {
  (first, second) = ("Your quota is full. Run purge.", "Old files cost money. Run purge.")
  (greeting, reviews) =
    each<(Str, List<Text>)>(("", []), ("Hi. ", ["2 edited: Hi. Old files cost money. Run tidy."]))

  with_server(() => {
    case = replied(["{first}\n{second}"], "Your quota is full.\n{greeting}{second}")
    case.correct([(1, first.replace("purge", "tidy"))])
    expect case.told().is_empty() and case.asked() == reviews
  })
}

// The tests below make a passage from these, so its lines often share some. They remember where
// each sentence of the reply came from, which the server has to work out.
table Advice | text: Str {
  load       | "Load the gcc module."
  purge      | "Run purge!"
  never      | "Do not Run purge!"
  queue      | "Is squeue -u ann empty?"
  wait       | "Wait a day."
  write      | "Write to us."
}

type Position = Int where 0 <= it <= 2
data Origin { line: Position, sentence: Position }

// A piece of the reply is a sentence of the passage, which the agent may have changed.
data Piece { origin: Origin, is_changed: Bool, has_wide_gap: Bool }
type Pieces = List<Piece> where 1 <= it.size <= 3
type Reply = List<Pieces> where 1 <= it.size <= 3

fn text_of(passage: [List<Text>], piece: Piece) -> Text {
  text = passage[piece.origin.line][piece.origin.sentence]
  (if piece.has_wide_gap { " \t" } else { " " })
    + if piece.is_changed { "Maybe {text}" } else { text }
}

test "only the faulty sentence changes, only if it was sent as it was, and nobody is missed" (
  advice: [[Advice; 3]; 3],
  reply: Reply,
  faults: [Origin; 4],
) {
  set_time_limit(120s)
  var passage = advice.map(line => line.map(it => Text(it.text)))
  var has = reply.map(pieces => pieces.map(piece => text_of(passage, piece)))
  with_server(() => {
    case = saved([passage.map(line => line.join(" ")).join("\n")])
    _ = case.reply(has.map(line => line.join("")).join("\n"))
    for turn, fault in faults {
      passage[fault.line][fault.sentence] = "This is fix {turn}."
      case.correct([(fault.line + 1, passage[fault.line].join(" "))])
      told = case.shown()
      is_asked = case.gus.get("/reviews").contains("Mistake {turn + 1}")
      for at, pieces in reply {
        var right = copy has[at]
        for i, piece in pieces {
          if piece.origin == fault and not piece.is_changed { right[i] = text_of(passage, piece) }
        }

        now = told.last_where(it => it.line == at + 1)?.now else has[at].join("")
        if now == right.join("") {
          has[at] = right
        } else {
          expect now == has[at].join("") and is_asked
        }
      }
    }
  })
}

type Sent = kept(Position) | made_of(pieces: [Piece; 3], last: Position)
type SentLines = List<Sent> where 1 <= it.size <= 3

// Each sentence of a line of the reply, with the spaces before it, and where it came from.
fn Sent.parts(self, passage: [List<Text>]) -> List<(Origin, Text)> {
  match self {
    :made_of(pieces, last) =>
      pieces[..last + 1].map(piece => (piece.origin, text_of(passage, piece)))
    :kept(line) => List.filled_by(3, sentence => {
      (Origin { line, sentence }, (if sentence == 0 { "" } else { " " }) + passage[line][sentence])
    })
  }
}

fn joined_parts(parts: [(Origin, Text)]) -> Text { parts.map(part => part.1).join("") }

test "a rewording tells nobody, and hides no sentence from a later correction" (
  advice: [[Advice; 3]; 3],
  reply: SentLines,
  rounds: [(Origin, Origin); 4],
) {
  set_time_limit(120s)
  var passage = advice.map(line => line.map(it => Text(it.text)))
  var has = reply.map(line => line.parts(passage))
  with_server(() => {
    case = saved([passage.map(line => line.join(" ")).join("\n")])
    sent = case.reply(has.map(joined_parts).join("\n"))
    removed = json.decode<List<Int>>(sent.json_at("sources.0.removed"))
    for turn, (polished, fault) in rounds {
      before = (case.shown(), case.gus.get("/reviews").body, case.recipients())
      passage[polished.line][polished.sentence] = "Polish {turn} is here."
      case.reword([(polished.line + 1, passage[polished.line].join(" "))])
      expect (case.shown(), case.gus.get("/reviews").body, case.recipients()) == before

      // README.md says that these may be missed, if the sentence was reworded.
      may_be_missed = removed.has(fault.line + 1)
        or advice.count(line => line.has(advice[fault.line][fault.sentence])) > 1

      (wrong, right) = (passage[fault.line][fault.sentence], "This is fix {turn}.")
      passage[fault.line][fault.sentence] = right
      case.correct([(fault.line + 1, passage[fault.line].join(" "))])
      told = case.shown()
      is_asked = case.gus.get("/reviews").contains("Mistake {2 * turn + 2}")

      // README.md says that a changed copy of a kept line may count only for another line.
      is_told_in_kept = reply.has(:kept(fault.line)) and case.told().any(it => it.contains(right))
      for at in 0..has.size {
        had = joined_parts(has[at])
        now = told.last_where(it => it.line == at + 1)?.now else had
        is_sent = now != had
        for edit part in has[at] {
          // Nothing says which of two identical lines was sent, so copies pair up in order.
          may_be_it =
            advice[part.0.line] == advice[fault.line] and part.0.sentence == fault.sentence
          if is_sent and may_be_it and part.1.trim() == wrong {
            part.1 = part.1.replace(wrong, right)
          } else if part.0 == fault and not part.1.contains("Maybe") {
            expect is_asked or may_be_missed or (is_told_in_kept and reply[at] is :made_of(_, _))
          }
        }

        expect now == joined_parts(has[at])
      }
    }
  })
}
