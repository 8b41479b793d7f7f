// What happens when an agent trims a passage's sentence down to its command.
import server/scenarios
import ./cases { corrected }
import ./desk { with_server }
import ./template { Details, Line }
import ./tracking { Source }

fn sentence(command: Str) -> Text {
  "To sort this out, log in to the cluster and run {command} before you submit anything else."
}

const cancel = sentence(`scancel -u {{user}} --full`)
const fixed_cancel = sentence(`scancel -u {{user}} --state=PD`)
const trimmed_cancel = "I would just try scancel -u ann --full for now, then tell me how it goes."

// The lines that a reply was said to have kept, edited and removed.
fn fates(response: scenarios.Reply) -> Text {
  ["kept", "edited", "removed"].map(fate => response.json_at("sources.0.{fate}")).join(" ")
}

test "a command in the agent's own sentence goes back to the agent" with scenarios {
  with_server(() => {
    sent = "Hi Ann, {trimmed_cancel}"
    case = cases.saved([cancel])
    expect fates(case.reply(sent)) == "[] [1] []"
    case.correct([(1, fixed_cancel)])
    now = sent.replace("--full", "--state=PD")
    expect case.asked() == ["1 edited: {now}"] and case.told().is_empty()
    expect case.outcomes() == ["2:1 returned_to_agent"] and case.recipients()[0].customer == "ann"

    review = case.reviews()[0]
    expect review.was == sent and review.suggested == sentence("scancel -u ann --state=PD")
    case.answer(review, now)
    expect case.told() == [now]
  })
}

test "a command that's mostly details is found alone on its line" with scenarios {
  with_server(() => {
    case = cases.saved([sentence(`cd /scratch/{{project}}/{{user}}`)])
    _ = case.reply("Hi Ann,\nPlease try:\ncd /scratch/ast-2027-042/ann.lee\nBest, Gus", [
      ("project", "ast-2027-042"),
      ("user", "ann.lee"),
    ])

    case.correct([(1, sentence(`cd /work/{{project}}/{{user}}`))])
    expect case.asked() == ["3 edited: cd /work/ast-2027-042/ann.lee"]
  })
}

test "a detail with just the word after it counts as its command" with scenarios {
  with_server(() => {
    sent = "It may be quicker if you connect as ann@login1 today."
    case = corrected(sentence(`ssh {{user}}@login1`), sent, [(1, sentence(`ssh {{user}}@login2`))])
    expect case.asked() == ["1 edited: {sent.replace("login1", "login2")}"]
  })
}

test "a greeting, or a longer name, isn't the command" with scenarios {
  sent = each("Hi ann, your job has finished.", "It seems that -u annabel is holding those nodes.")
  with_server(() => {
    case = cases.saved([cancel])
    expect fates(case.reply(sent)) == "[] [] [1]"
    case.correct([(1, fixed_cancel)])
    expect case.reached_nobody()
  })
}

test "a line that was kept isn't also the command of another" with scenarios {
  with_server(() => {
    case = cases.saved([`squeue -u {{user}}` + "\n{cancel}"])
    expect fates(case.reply("Hello,\nsqueue -u ann")) == "[1] [] [2]"
    case.correct([(2, fixed_cancel)])
    expect case.reached_nobody()
  })
}

test "a kept sentence is corrected at once, and its repeated command goes back" with scenarios {
  with_server(() => {
    sent = "{sentence("scancel -u ann --full")}\n{trimmed_cancel}"
    case = corrected(cancel, sent, [(1, fixed_cancel)])
    expect case.told() == [sentence("scancel -u ann --state=PD")]
    expect case.asked() == ["2 edited: {trimmed_cancel.replace("--full", "--state=PD")}"]
    expect case.outcomes() == ["2:1 sent", "2:2 returned_to_agent"]
    expect case.recipients().all(it => it.customer == "ann")
  })
}

// The tests below draw commands from these parts. Some of each begin or end with another.
table Word | text: Str {
  u        | "u"
  menu     | "menu"
  login1   | "login1"
  accented | "größe"
}

table Detail | text: Str {
  user       | "ann"
  other_user | "joann"
  project    | "ast-2027-042"
  home       | "/home/zoë/"
  count      | "4"
  pattern    | "*"
}

table Gap | text: Str {
  space   | " "
  option  | " --"
  at      | "@"
  quote   | "” “"
  dash    | "\u{a0}—"
  comma   | "，"
}

type Part = word(Word) | detail(Detail)

fn Part.saved(self) -> Text {
  match self {
    :word(word) => word.text
    :detail(detail) => `{{` + detail.name + `}}`
  }
}

fn Part.sent(self) -> Text {
  match self {
    :word(word) => word.text
    :detail(detail) => detail.text
  }
}

// It shares no word with `sentence`, so only the command can be recognized.
fn own_sentence(command: Str) -> Text { "I would just try {command} for now, then tell me." }

// Each line that's tracked, as its position in the passage and in the reply, and if it was edited.
fn traces(passage: [Text], reply: [Text]) -> List<(Int, Int, Bool)> {
  var details = Details()
  for detail in Detail.all { details[detail.name] = detail.text }
  source = Source { lines: passage.map(line => Line.parse(line)), details }
  found = tracking.track([source], reply.join("\n"))[0].traces
  found.map(trace => (Int(trace.span.start), trace.line - 1, trace.is_edited)).sorted()
}

// The parts of a command may touch, as in `--mem={{count}}G`.
type MoreParts = List<(Gap?, Part)> where it.size <= 3

test "nobody is missed who was sent a command with their detail beside one of its words" (
  before: MoreParts,
  pair: (Word, Gap?, Detail),
  after: MoreParts,
) {
  (word, between, detail) = pair
  var both: List<(Gap?, Part)> = [(between, :word(word)), (between, :detail(detail))]
  if each(false, true) { both.reverse() }
  parts = before + both + after
  saved = parts.map(((gap, part)) => (gap?.text else "") + part.saved()).join("")
  sent = parts.map(((gap, part)) => (gap?.text else "") + part.sent()).join("")
  expect traces([sentence(saved)], ["Hi,", each(sent, own_sentence(sent))]) == [(0, 1, true)]
}

data Command { first: Word, detail: Detail, second_detail: Detail?, last: Word }

fn Command.parts(self) -> List<Part> {
  var parts: List<Part> = [:word(@first), :detail(@detail)]
  if @second_detail is some(detail) { parts.push(:detail(detail)) }
  parts + [:word(@last)]
}

type Commands = List<Command> where 1 <= it.size <= 4
type Parts = List<Part> where it.size <= 5

// A line of the reply is some parts in the agent's own sentence.
type OwnLines = List<(Parts, Gap)> where it.size <= 4

// NOTES.md's rule, on parts that are already told apart. A `*` between two is punctuation.
fn has_a_pair(sent: [Part], command: Command) -> Bool {
  saved = command.parts()
  [saved[..2], saved[saved.size - 2..]].any(pair => {
    rest = sent.filter(part => pair.has(part) or part != :detail(:pattern))
    List.filled_by(rest.size, at => at).any(at => rest[at..].first_items(2) == pair)
  })
}

test "a line is an edit of just those commands that it shares a detail and its word with" (
  commands: Commands,
  own_lines: OwnLines,
  is_first_kept: Bool,
) {
  // Each sentence is numbered, so that no two are the same.
  passage = List.filled_by(commands.size, i => {
    "{i + 10}. {sentence(commands[i].parts().map(Part.saved).join(" -"))}"
  })

  var reply = List<Text>(), expected = List<(Int, Int, Bool)>()
  for at, (parts, gap) in own_lines {
    reply.push(own_sentence(parts.map(Part.sent).join(gap.text)))
    for i, command in commands {
      if has_a_pair(parts, command) { expected.push((i, at, true)) }
    }
  }

  if is_first_kept {
    expected.push((0, reply.size, false))
    reply.push("10. {sentence(commands[0].parts().map(Part.sent).join(" -"))}")
  }

  expect traces(passage, reply) == expected.sorted()
}
