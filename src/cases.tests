// The desk that most of the server's tests start from: Ann has asked a question, and the agent Gus
// has saved some passages to answer it with.
import json { Json }
import server/scenarios { Reply, TestClient, wait }
import ./desk { Correction, Source, new_agent, open_conversation, save_passage, sign_up }

// `path` is that of Ann's conversation, and `passages` has the passages' ids. A method's `passage`
// is a position in that list.
pub data Case { ann: TestClient, gus: TestClient, path: Text, passages: List<Text> }

pub fn saved(passages: [Str]) -> Case {
  (ann, gus) = (sign_up("ann"), new_agent("gus"))
  ids = passages.map(text => save_passage(gus, [text]))
  Case { ann, gus, path: open_conversation(ann), passages: ids }
}

// Gus has also sent Ann `sent`, which he made from `passages`.
pub fn replied(passages: [Str], sent: Str) -> Case {
  case = saved(passages)
  _ = case.reply(sent)
  case
}

// The passage has then been corrected.
pub fn corrected(passage: Str, sent: Str, fixes: [(Int, Text)]) -> Case {
  case = replied([passage], sent)
  case.correct(fixes)
  case
}

// Gus sends Ann `sent`, which he made from the latest version of each passage.
pub fn Case.reply(self, sent: Str, details: [(Text, Text)] = [("user", "ann")]) -> Reply {
  sources = List.filled_by(@passages.size, i => {
    Source { passage: @passages[i], version: @version(i), details: Map.of_pairs(details) }
  })

  response = desk.reply_from(@gus, @path, sources, sent)
  expect response.status() == 201
  response
}

pub fn Case.latest(self, passage: Size = 0) -> Reply { @gus.get("/passages/{@passages[passage]}") }

pub fn Case.version(self, passage: Size = 0) -> Int { @latest(passage).int_at("version") }

// Corrects a passage, and waits for that to go out.
pub fn Case.correct(self, lines: [(Int, Text)], passage: Size = 0) {
  expect desk.correct(@gus, @passages[passage], @version(passage), lines).status() == 201
  wait(5s)
}

// Rewords a passage, and waits for that to reach its replies.
pub fn Case.reword(self, lines: [(Int, Text)], passage: Size = 0) {
  version = @version(passage)
  response = desk.reword(@gus, @passages[passage], version, lines)
  expect response.status() == 201 and response.int_at("version") == version + 1
  wait(5s)
}

// The corrections that Ann sees.
pub fn Case.shown(self) -> List<Correction> { desk.shown(@ann, @path) }

// The new wording of each of those.
pub fn Case.told(self) -> List<Text> { desk.corrections(@ann, @path) }

pub data Review is Json {
  id: Text,
  line: Int,
  why: Text,
  reason: Text,
  faulty: Text,
  was: Text,
  suggested: Text,
  merged: Text?,
}

// Gus's own list.
pub fn Case.reviews(self) -> List<Review> { desk.items<Review>(@gus, "/reviews") }

// Each of those as its line, its `why` and its `merged`, as in "2 edited: make -j all".
pub fn Case.asked(self) -> List<Text> {
  @reviews().map(it => "{it.line} {it.why}: {it.merged else "null"}")
}

// Gus answers a review with that wording.
pub fn Case.answer(self, review: Review, now: Str) {
  expect desk.answer(@gus, review.id, review.was, now).status() == 201
}

pub fn Case.dismiss_all(self) {
  for review in @reviews() { expect @gus.delete("/reviews/{review.id}").status() == 204 }
}

pub data Recipient is Json {
  version: Int,
  customer: Text,
  conversation: Text,
  reply: Int,
  line: Int,
  outcome: Text,
}

// Those of the first passage.
pub fn Case.recipients(self) -> List<Recipient> {
  desk.items<Recipient>(@gus, "/passages/{@passages[0]}/recipients")
}

// Each of those as its reply, line and outcome, as in "2:1 sent". They're sorted.
pub fn Case.outcomes(self) -> List<Text> {
  @recipients().map(it => "{it.reply}:{it.line} {it.outcome}").sorted()
}

pub fn Case.reached_nobody(self) -> Bool {
  @told().is_empty() and @reviews().is_empty() and @recipients().is_empty()
}
