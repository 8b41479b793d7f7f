// A plain model of the help desk, which src/days.tests compares with the server. It's told what the
// agent did with each line, which the server has to work out from the text.
import json { Json }

pub type Customer = ann | bo
pub type Passage = building | running

// Chooses from a list, wrapping around at its end.
pub type Pick = Int where 0 <= it <= 5

pub type Treatment = keep | change | trim | remove
pub type Sources = one(Passage) | both

// The passages' lines take the treatments in turn.
pub data Draft {
  customer: Customer,
  sources: Sources,
  treatments: [Treatment; 5],
  is_reversed: Bool,
}

pub fn Draft.passages(self) -> List<Passage> {
  match @sources {
    :one(passage) => [passage]
    :both => Passage.all
  }
}

// Each passage is filled in with other details, so that using the wrong ones shows.
pub fn Draft.details(self, passage: Passage) -> List<(Text, Text)> {
  [("user", "{@customer.name}-{passage.name}")]
}

pub type Change = reword | go_back | split | withdraw

// Of two changes to one line, the first counts.
pub data Fix { passage: Passage, changes: [(Pick, Change); 2] }

// `sent_as` has the positions in `Model.sent` of this line, and of any that it was split from.
data Line { topic: Int, revision: Int = 0, earlier: Int? = none, sent_as: List<Int> = [] }

// No two topics share a word.
fn Line.command(self) -> Text { "tool{@topic} " + `{{user}}` }

fn Line.text(self) -> Text {
  "{@command()} rev{@topic}x{@revision} in{@topic} out{@topic}"
}

fn fill(text: Str, details: [(Text, Text)]) -> Text {
  var filled = Text(text)
  for (name, value) in details { filled = filled.replace(`{{` + name + `}}`, value) }
  filled
}

// A line of a reply.
pub data Place { customer: Customer, reply: Int, line: Int }

pub data Review { place: Place, why: Text, reason: Text, faulty: Text, was: Text, suggested: Text }

// A passage's line that went out.
data SentLine { place: Place, details: List<(Text, Text)>, is_edited: Bool, review: Review? = none }

// A correction in a conversation. `from` is none if it was sent automatically.
pub data Notice is Json { reply: Int, line: Int, was: Text, now: Text, reason: Text, from: Text? }

pub data Recipient is Json { version: Int, customer: Text, reply: Int, line: Int, outcome: Text }

data Saved { lines: List<Line>, version: Int = 1, recipients: List<Recipient> = [] }
data Inbox { read: List<Notice> = [], unread: List<Notice> = [] }

pub type Model {
  passages: List<Saved>,
  topics: Int,
  sent: List<SentLine> = [],
  wordings: Map<Place, Text> = Map(),
  inboxes: List<Inbox> = List.filled(Customer.all.size, Inbox {}),
}

pub fn Model.new() -> Model {
  topics: List<List<Int>> = [[1, 2, 3], [4, 5]]
  Model {
    passages: topics.map(each => Saved { lines: each.map(topic => Line { topic }) }),
    topics: 5,
  }
}

pub fn Model.lines(self, passage: Passage) -> List<Text> {
  @passages[Int(passage)].lines.map(Line.text)
}

pub fn Model.version(self, passage: Passage) -> Int { @passages[Int(passage)].version }

pub fn Model.recipients(self, passage: Passage) -> List<Recipient> {
  @passages[Int(passage)].recipients
}

pub fn Model.shown(self, customer: Customer) -> List<Notice> {
  @inboxes[Int(customer)].read + @inboxes[Int(customer)].unread
}

pub fn Model.reviews(self) -> List<Review> {
  @sent.filter_map(sent => sent.review.map(review => Review {
    ..review,
    was: @wordings[sent.place],
  }))
}

// Returns the lines of the reply, which will be the message with that number.
pub fn Model.send(edit self, draft: Draft, reply: Int) -> List<Text> {
  var drafted = List<(Passage, Int)>()
  for passage in draft.passages() {
    for i in 0..@lines(passage).size { drafted.push((passage, i)) }
  }

  if draft.is_reversed { drafted.reverse() }
  var lines: List<Text> = ["Hello {draft.customer.name},"]
  for turn, (passage, i) in drafted {
    (line, details) = (@passages[Int(passage)].lines[i], draft.details(passage))
    treatment = draft.treatments[turn % draft.treatments.size]
    text = fill(line.text(), details)
    match treatment {
      :keep => lines.push(text)
      :change => lines.push("{text} --mine")
      :trim => lines.push("Please try {fill(line.command(), details)} first.")
      :remove => continue
    }

    place = Place { customer: draft.customer, reply, line: lines.size }
    @passages[Int(passage)].lines[i].sent_as.push(@sent.size)
    @sent.push(SentLine { place, details, is_edited: treatment is not :keep })
  }

  for i, text in lines {
    @wordings[Place { customer: draft.customer, reply, line: i + 1 }] = text
  }

  lines
}

// Returns the number and the new text of each line that's corrected.
pub fn Model.correct(edit self, fix: Fix) -> List<(Int, Text)> {
  faulty = @passages[Int(fix.passage)]
  var lines = List<Line>(), wordings = List<(Int, Text)>()
  for i, line in faulty.lines {
    (_, change) = fix.changes.first_where(it => it.0 % faulty.lines.size == i) else {
      lines.push(line)
      continue
    }

    reworded = Line { ..line, revision: faulty.version, earlier: line.revision }
    @topics += 1
    replacement: List<Line> = match change {
      :reword => [reworded]
      :go_back => [Line { ..reworded, revision: line.earlier else reworded.revision }]
      :split => [line, Line { topic: @topics, sent_as: line.sent_as }]
      :withdraw => []
    }

    wordings.push((i + 1, replacement.map(Line.text).join("\n")))
    lines.extend(replacement)
  }

  @passages[Int(fix.passage)] = Saved { ..faulty, lines, version: faulty.version + 1 }
  for of in 0..@sent.size { @follow_up(of, fix.passage, faulty.lines) }
  wordings
}

// What the passage with these lines says in place of a line that went out.
fn Model.wording(self, of: Int, lines: [Line]) -> Text {
  fill(lines.filter(line => line.sent_as.has(of)).map(Line.text).join("\n"), @sent[of].details)
}

fn Model.follow_up(edit self, of: Int, passage: Passage, old_lines: [Line]) {
  Saved { lines, version, .. } = @passages[Int(passage)]
  SentLine { place, is_edited, review, .. } = copy @sent[of]
  (faulty, fixed, was) = (@wording(of, old_lines), @wording(of, lines), @wordings[place])
  if faulty == fixed { return }

  reason = "Mistake {version - 1}"
  @sent[of].review = none
  outcome = if was == fixed {
    "already_right"
  } else if is_edited {
    first_faulty = review?.faulty else faulty
    @sent[of].review = Review {
      place,
      why: "edited",
      reason,
      faulty: first_faulty,
      was,
      suggested: fixed,
    }

    "returned_to_agent"
  } else {
    @tell(place, fixed, reason, none)
    "sent"
  }

  Place { customer, reply, line } = place
  recipient = Recipient { version, customer: customer.name, reply, line, outcome }
  @passages[Int(passage)].recipients.push(recipient)
}

fn Model.tell(edit self, place: Place, now: Str, reason: Str, from: Text?) {
  Place { customer, reply, line } = place
  var was = @wordings[place]
  @wordings[place] = now
  edit unread = @inboxes[Int(customer)].unread
  if unread.find_where(shown => (shown.reply, shown.line) == (reply, line)) is some(at) {
    was = unread.remove(at).was
  }

  unread.push(Notice { reply, line, was, now, reason, from })
}

pub fn Model.read_all(edit self, customer: Customer) {
  @inboxes[Int(customer)] = Inbox { read: @shown(customer) }
}

// Closes the review at that position in `reviews()`, and sends the agent's wording if there is one.
pub fn Model.settle(edit self, position: Size, agent: Str, now: Text?) {
  review = @reviews()[position]
  open = List.filled_by(@sent.size, of => of).filter(of => @sent[of].review is not none)
  @sent[open[position]].review = none
  if now is some(wording) { @tell(review.place, wording, review.reason, agent) }
}
