// What happens to the correction of a line that the agent edited.
import server/scenarios
import ./cases { Case, replied, saved }
import ./desk { with_server }
import ./drawn { Origin, Piece }

with scenarios

const quota =
  `Your quota is full. Run rm -rf /scratch/{{user}}/* to free space. Write to us if it stays full.`

const fixed_quota = quota.replace("/*", "/tmp/*")
const trimmed_quota = "Your quota is full. Write to us if it stays full."

test "a faulty sentence is corrected inside the agent's line, and then another" {
  with_server(() => {
    sent = "Hi Ann.  Your quota is full. Run rm -rf /scratch/ann/* to free space."
    case = replied([quota], sent)
    case.correct([(1, fixed_quota)])
    expect case.told()
      == ["Hi Ann.  Your quota is full. Run rm -rf /scratch/ann/tmp/* to free space."]
    expect case.reviews().is_empty() and case.outcomes() == ["2:1 sent"]

    case.correct([(1, fixed_quota.replace("Your quota", "Your scratch quota"))])
    now = "Hi Ann.  Your scratch quota is full. Run rm -rf /scratch/ann/tmp/* to free space."
    expect case.shown().map(it => (it.was, it.now)) == [(sent, now)] and case.reviews().is_empty()
  })
}

test "a sentence that was left out isn't corrected, unless the agent may have reworded it" {
  with_server(() => {
    case = replied([quota], trimmed_quota)
    _ = case.reply("Your quota is full. Just wipe it all. Write to us if it stays full.")
    case.correct([(1, fixed_quota)])
    expect case.told().is_empty() and case.asked() == ["1 edited: null"]
    expect case.outcomes() == ["3:1 returned_to_agent"]

    case.correct([(1, fixed_quota.replace("Write to", "Call"))])
    expect case.told() == ["Your quota is full. Call us if it stays full."]
    expect case.outcomes() == ["2:1 sent", "3:1 returned_to_agent", "3:1 returned_to_agent"]
  })
}

test "a line may be made of any of the reply's passages, with the faulty sentence left out" {
  with_server(() => {
    case = replied([quota, `Hello {{user}}! We can help.`], "  Hello ann!\t{trimmed_quota}")
    case.correct([(1, each(fixed_quota, quota.replace("Run rm", "Run\nrm")))])
    expect case.reached_nobody()
  })
}

test "a correction that only adds a sentence goes to the agent" {
  with_server(() => {
    case = replied([quota], trimmed_quota)
    case.correct([(1, "{quota} Thanks.")])
    expect case.told().is_empty() and case.asked() == ["1 edited: null"]
  })
}

test "a line that any earlier correction gave a review goes to the agent from then on" {
  with_server(() => {
    case = replied([quota, "We can help. Just ask."], "{trimmed_quota} We can help.")
    case.correct([(1, "We can help. Just ask. Any time.")], passage: 1)
    case.dismiss_all()
    scenarios.kill()
    scenarios.start([])
    case.correct([(1, fixed_quota)])
    expect case.told().is_empty() and case.asked() == ["1 edited: null"]
  })
}

test "a sentence that the agent changed goes back, and so does each later correction of its line" {
  with_server(() => {
    sent = "Your quota is full. Never run rm -rf /scratch/ann/* during a job. Write to us if it stays full."
    case = replied([quota], sent)
    case.correct([(1, fixed_quota)])
    expect case.told().is_empty() and case.asked() == ["1 edited: {sent.replace("/*", "/tmp/*")}"]
    expect case.gus.get("/reviews").text_at("items.0.suggested")
      == fixed_quota.replace(`{{user}}`, "ann")

    case.dismiss_all()
    case.correct([(1, fixed_quota.replace("Write to", "Call"))])
    expect case.told().is_empty()
      and case.asked() == ["1 edited: {sent.replace("Write to", "Call")}"]
  })
}

fn indented_commands() -> Case {
  commands = [`squeue -u {{user}}`, `scancel -u {{user}} --full`, `sacct -u {{user}}`]
  replied([commands.join("\n")], "  squeue -u ann\n  scancel -u ann --full\n  sacct -u ann")
}

test "an indented command is corrected with its indent, and those like it are left alone" {
  with_server(() => {
    case = indented_commands()
    case.correct([(2, `scancel -u {{user}} --state=PD`)])
    expect case.told() == ["  scancel -u ann --state=PD"] and case.reviews().is_empty()
    expect case.outcomes() == ["2:2 sent"]
  })
}

test "an indented command that's withdrawn or split has one review" {
  with_server(() => {
    case = indented_commands()
    case.correct([(2, each("", `scancel -u {{user}}` + "\nsleep 5"))])
    expect case.told().is_empty() and case.asked() == ["2 edited: null"]
  })
}

test "a sentence that another drafted line has goes to the agent" {
  on_cpu = "This is for a CPU job. Load the gcc module. Then run make."
  on_gpu = "This is for a GPU job. Load the gcc module. Then run nvcc."
  with_server(() => {
    case = replied(["{on_cpu}\n{on_gpu}"], "Load the gcc module. Then run make.")
    case.correct([(2, on_gpu.replace("gcc", "nvhpc"))])
    expect case.told().is_empty()
    expect case.asked() == ["1 edited: Load the nvhpc module. Then run make."]
  })
}

test "a sentence that the same correction has just put in the line goes to the agent" {
  with_server(() => {
    case = replied(["Load the gcc module.\nLoad the intel module."], "Hi. Load the gcc module.")
    case.correct([(1, "Load the intel module."), (2, "Load the nvhpc module.")])
    expect case.told() == ["Hi. Load the intel module."]
    expect case.outcomes() == ["2:1 returned_to_agent", "2:1 sent"]
  })
}

test "a sentence that another line of the reply has goes to the agent" {
  with_server(() => {
    case = replied(["Load the gcc module."], "Hi. Load the gcc module.\nOr: Load the gcc module.")
    case.correct([(1, "Load the intel module.")])
    expect case.told().is_empty() and case.reviews().size == 2
  })
}

test "a replacement waits for the agent if it has a detail that wasn't sent" {
  with_server(() => {
    case = replied([quota], trimmed_quota)
    case.correct([(1, quota.replace("to us", `to us about {{user}}`))])
    expect case.told().is_empty()
    expect case.asked()
      == ["1 needs_detail: Your quota is full. Write to us about ann if it stays full."]
  })
}

const set_up = "Set up first. Type module load gcc/11."

test "a replacement that would run into the agent's next sentence goes to the agent" {
  (sent, ending, told, reviews) = each<(Text, Str, List<Text>, List<Text>)>(
    (
      "{set_up} Good luck!",
      "13",
      [],
      ["1 edited: Set up first. Type module load gcc/13 Good luck!"],
    ),
    ("{set_up} Good luck!", "13.", ["Set up first. Type module load gcc/13. Good luck!"], []),
    ("Hi Ann. {set_up}", "13", ["Hi Ann. Set up first. Type module load gcc/13"], []),
    ("{set_up} \t", "13", ["Set up first. Type module load gcc/13 \t"], []),
  )

  with_server(() => {
    case = replied([set_up], sent)
    case.correct([(1, set_up.replace("11.", ending))])
    expect case.told() == told and case.asked() == reviews
  })
}

test "a replacement that the agent's previous sentence would run into goes to the agent" {
  with_server(() => {
    case = replied(["Type module load gcc."], "Hi Ann. Type module load gcc.")
    case.correct([(1, "module load gcc/13")])
    expect case.told().is_empty() and case.asked() == ["1 edited: Hi Ann. module load gcc/13"]
  })
}

const joined = "Load the gcc module first. Then submit it with sbatch. Good luck!"

fn joined_lines() -> Case {
  replied(["Load the gcc module first.\nThen submit it with sbatch."], joined)
}

test "two lines that were joined are corrected as one" {
  with_server(() => {
    case = joined_lines()
    case.correct([(1, "Load the intel module first."), (2, "Then submit it with qsub.")])
    now = "Load the intel module first. Then submit it with qsub. Good luck!"
    expect case.shown().map(it => (it.was, it.now)) == [(joined, now)] and case.reviews().is_empty()
  })
}

test "a review doesn't hold back the rest of its own correction" {
  desk.with_slow_server(each(1, 2), () => {
    case = joined_lines()
    case.correct([(1, ""), (2, "Then submit it with qsub.")])
    expect case.told() == [joined.replace("sbatch", "qsub")] and case.asked() == ["1 edited: null"]
  })
}

type Pieces = List<Piece> where 1 <= it.size <= 3
type Reply = List<Pieces> where 1 <= it.size <= 3

test "only the faulty sentence changes, only if it was sent as it was, and nobody is missed" (
  advice: drawn.Passage,
  reply: Reply,
  faults: [Origin; 4],
) {
  set_time_limit(120s)
  var passage = drawn.sentences_of(advice)
  var has = reply.map(pieces => pieces.map(piece => piece.text(passage)))
  with_server(() => {
    case = saved([passage.map(line => line.join(" ")).join("\n")])
    _ = case.reply(has.map(line => line.join("")).join("\n"))
    for turn, fault in faults {
      passage[fault.line][fault.sentence] = "This is fix {turn}."
      case.correct([(fault.line + 1, passage[fault.line].join(" "))])
      told = case.shown()
      is_asked = case.gus.get("/reviews").contains("Mistake {turn + 1}")
      for at, pieces in reply {
        var right = copy has[at]
        for i, piece in pieces {
          if piece.origin == fault and not piece.is_changed { right[i] = piece.text(passage) }
        }

        now = told.last_where(it => it.line == at + 1)?.now else has[at].join("")
        if now == right.join("") {
          has[at] = right
        } else {
          expect now == has[at].join("") and is_asked
        }
      }
    }
  })
}
