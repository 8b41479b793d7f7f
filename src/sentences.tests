// What happens to the correction of a line that the agent edited.
import json { Json }
import server/scenarios { TestClient, wait }
import ./desk { corrections, new_agent, open_conversation, save_passage, sign_up, with_server }

with scenarios

const quota =
  `Your quota is full. Run rm -rf /scratch/{{user}}/* to free space. Write to us if it stays full.`

const fixed_quota = quota.replace("/*", "/tmp/*")
const trimmed_quota = "Your quota is full. Write to us if it stays full."

data Case { ann: TestClient, gus: TestClient, path: Text, passages: List<Text> }

// Gus sends Ann `sent`, which he made from `passages`.
fn replied(passages: [Str], sent: Str) -> Case {
  (ann, gus) = (sign_up("ann"), new_agent("gus"))
  saved = passages.map(text => save_passage(gus, [text]))
  case = Case { ann, gus, path: open_conversation(ann), passages: saved }
  case.reply(sent)
  case
}

fn Case.reply(self, sent: Str) {
  expect desk.reply(@gus, @path, @passages, [sent], [("user", "ann")]).status() == 201
}

// Corrects the passage at that position, and waits for that to go out.
fn Case.correct(self, lines: [(Int, Text)], passage: Size = 0) {
  version = @gus.get("/passages/{@passages[passage]}").int_at("version")
  expect desk.correct(@gus, @passages[passage], version, lines).status() == 201
  wait(5s)
}

fn Case.told(self) -> List<Text> { corrections(@ann, @path) }

data Listed is Json { id: Text, line: Int, why: Text, merged: Text? }

fn Case.reviews(self) -> List<Text> {
  desk.items<Listed>(@gus, "/reviews").map(it => "{it.line} {it.why}: {it.merged else "null"}")
}

fn Case.dismiss_all(self) {
  for listed in desk.items<Listed>(@gus, "/reviews") {
    expect @gus.delete("/reviews/{listed.id}").status() == 204
  }
}

data Recipient is Json { reply: Int, line: Int, outcome: Text }

fn Case.recipients(self) -> List<Text> {
  listed = desk.items<Recipient>(@gus, "/passages/{@passages[0]}/recipients")
  listed.map(it => "{it.reply}:{it.line} {it.outcome}").sorted()
}

test "a sentence that was left out isn't corrected, unless the agent may have reworded it" {
  with_server(() => {
    case = replied([quota], trimmed_quota)
    case.reply("Your quota is full. Just wipe it all. Write to us if it stays full.")
    case.correct([(1, fixed_quota)])
    expect case.told().is_empty() and case.reviews() == ["1 edited: null"]
    expect case.recipients() == ["3:1 returned_to_agent"]
  })
}

test "a line may be made of any of the reply's passages, with the faulty sentence left out" {
  with_server(() => {
    case = replied([quota, `Hello {{user}}! We can help.`], "  Hello ann!\t{trimmed_quota}")
    case.correct([(1, each(fixed_quota, quota.replace("Run rm", "Run\nrm")))])
    expect case.told().is_empty() and case.reviews().is_empty() and case.recipients().is_empty()
  })
}

test "a correction that only adds a sentence goes to the agent" {
  with_server(() => {
    case = replied([quota], trimmed_quota)
    case.correct([(1, "{quota} Thanks.")])
    expect case.told().is_empty() and case.reviews() == ["1 edited: null"]
  })
}

test "a line that any earlier correction gave a review goes to the agent from then on" {
  with_server(() => {
    case = replied([quota, "We can help. Just ask."], "{trimmed_quota} We can help.")
    case.correct([(1, "We can help. Just ask. Any time.")], passage: 1)
    case.dismiss_all()
    scenarios.kill()
    scenarios.start([])
    case.correct([(1, fixed_quota)])
    expect case.told().is_empty() and case.reviews() == ["1 edited: null"]
  })
}
