// A plain model of the help desk, which src/days.tests compares with the server. It's told what the
// agent did with each line, which the server has to work out from the text.
import json { Json }

pub type Customer = ann | bo
pub type Passage = building | running

// Boss is the admin.
pub type Agent = gus | hal | boss

// Chooses from a list, wrapping around at its end.
pub type Pick = Int where 0 <= it <= 5

// `join` adds the line to the one above, which is then an edit of both, and `follow` does that
// without breaking its sentences. `wrap` breaks it inside a sentence and `part` between the two.
// `repeat` keeps it and says its command again, and `shorten` leaves only its second sentence.
// `lend` keeps it, and adds its second sentence to the passage's next line, which doesn't count for
// it. That line gets a greeting in place of its own treatment.
pub type Treatment =
  | keep
  | change
  | trim
  | join
  | wrap
  | repeat
  | remove
  | indent
  | greet
  | shorten
  | part
  | follow
  | lend

pub type Sources = one(Passage) | both

// The passages' lines take the treatments in turn.
pub data Plan {
  customer: Customer,
  agent: Agent,
  sources: Sources,
  treatments: [Treatment; 5],
  is_reversed: Bool,
  has_project: Bool,
}

pub fn Plan.passages(self) -> List<Passage> {
  match @sources {
    :one(passage) => [passage]
    :both => Passage.all
  }
}

// Each passage is filled in with other details, so that using the wrong ones shows.
pub fn Plan.details(self, passage: Passage) -> List<(Text, Text)> {
  user = ("user", "{@customer.name}-{passage.name}")
  project = ("project", "\"Ü{Int(@customer)}{Int(passage)}\" \\7")
  if @has_project { [user, project] } else { [user] }
}

pub type Change = reword | reword_tip | swap_detail | go_back | split | withdraw

// Of two changes to one line, the first counts.
pub data Fix { passage: Passage, changes: [(Pick, Change); 2] }

type Detail = user | project
data Wording { revision: Int = 0, tip: Int = 0, detail: Detail = :user }

// `sent_as` has the positions in `Model.sent` of this line, and of any that it was split from.
data Line {
  topic: Int,
  wording: Wording = Wording {},
  earlier: Wording? = none,
  sent_as: List<Int> = [],
}

// No two topics share a word.
fn Line.command(self) -> Text { "Tool{@topic} " + `{{` + @wording.detail.name + `}}` }

fn Line.tip(self) -> Text { "Note{@topic} tip{@topic}x{@wording.tip} out{@topic}." }

fn Line.ending(self) -> Text { " in{@topic}. {@tip()}" }

fn Line.text(self) -> Text { "{@command()} rev{@topic}x{@wording.revision}{@ending()}" }

fn Line.changed_to(self, wording: Wording) -> Line { Line { ..self, wording, earlier: @wording } }

fn fill(text: Str, details: [(Text, Text)]) -> Text {
  var filled = Text(text)
  for (name, value) in details { filled = filled.replace(`{{` + name + `}}`, value) }
  filled
}

// A line of a reply.
pub data Place { customer: Customer, reply: Int, line: Int }

pub data Review {
  place: Place,
  agent: Agent,
  why: Text,
  reason: Text,
  faulty: Text,
  was: Text,
  suggested: Text,
  merged: Text? = none,
}

// What's left of each list without the items that they share at their start, and then at their end.
// It also returns the shared item before those, and the one after.
fn set_aside(take old: List<Text>, take new: List<Text>) -> (List<Text>, List<Text>, Text?, Text?) {
  var before: Text? = none, after: Text? = none
  while not old.is_empty() and old.first() == new.first() {
    before = old.remove(0)
    _ = new.remove(0)
  }

  while not old.is_empty() and old.last() == new.last() {
    after = old.pop()
    _ = new.pop()
  }

  (old, new, before, after)
}

fn words(text: Str) -> List<Text> { text.split(' ').map(word => Text(word)) }

// The model's only sentences end in a full stop, and begin with A to Z.
fn sentences(text: Str) -> List<Text> {
  var found = List<Text>()
  for line in text.lines() {
    var previous = ""
    for word in line.words() {
      if previous.is_empty() or (previous.ends_with(".") and word[0] is 'A'..='Z') {
        found.push(word)
      } else {
        found[found.size - 1].add(" {word}")
      }

      previous = word
    }
  }

  found
}

// Where `text` has `part` with no letter or digit touching it. The model puts no letter outside of
// ASCII next to a word.
fn places_of(text: Str, part: Str) -> List<Size> {
  var found = List<Size>()
  for at in 0..text.size {
    end = at + part.size
    if text.slice(at, end) != some(part) { continue }
    neighbors = [text.get(at - 1), text.get(end)].filter_map(byte => byte)
    if not neighbors.any(b => b.is_letter() or b.is_digit()) { found.push(at) }
  }

  found
}

// The model's passages have single spaces.
fn merged(was: Str, faulty: Str, suggested: Str) -> Text? {
  if [faulty, suggested].any(text => text.is_empty() or text.has('\n')) { return none }
  (old, new, before, after) = set_aside(words(faulty), words(suggested))
  (wrong, right) = if not old.is_empty() and not new.is_empty() {
    (old.join(" "), new.join(" "))
  } else if before is some(word) {
    (([word] + old).join(" "), ([word] + new).join(" "))
  } else {
    ((old + [try after]).join(" "), (new + [try after]).join(" "))
  }

  found = places_of(was, wrong).map(at => was[..at] + right + was[at + wrong.size..])
  if found.size == 1 and found[0] != was { found[0] } else { none }
}

// A passage's line that went out, with the detail that it was filled in with, if any. `rewordings`
// has its wording before and after those since, with one item for each time between corrections.
// It has a `stray_since` if it only counts since the correction that made that version.
data SentLine {
  place: Place,
  agent: Agent,
  passage: Passage,
  details: List<(Text, Text)>,
  detail: Detail?,
  is_edited: Bool,
  review: Review? = none,
  rewordings: List<(Text, Text)> = [],
  stray_since: Int? = none,
}

// A correction in a conversation. `from` is none if it was sent automatically.
pub data Notice is Json { reply: Int, line: Int, was: Text, now: Text, reason: Text, from: Text? }

pub data Recipient is Json { version: Int, customer: Text, reply: Int, line: Int, outcome: Text }

data Saved { lines: List<Line>, version: Int = 1, recipients: List<Recipient> = [] }
data Inbox { read: List<Notice> = [], unread: List<Notice> = [] }

// `all_drafted` has the lines that were sent with only whole, drafted sentences, and `reviewed` has
// those that ever had a review.
pub type Model {
  passages: List<Saved>,
  topics: Int,
  replies: List<(Int, Plan)> = [],
  sent: List<SentLine> = [],
  originals: Map<Place, Text> = Map(),
  wordings: Map<Place, Text> = Map(),
  all_drafted: Set<Place> = Set(),
  reviewed: Set<Place> = Set(),
  inboxes: List<Inbox> = List.filled(Customer.all.size, Inbox {}),
  dismissed: List<Agent> = [],
}

pub fn Model.new() -> Model {
  with_project = Wording { detail: :project }
  building: List<Line> = [
    Line { topic: 1 },
    Line { topic: 2, wording: with_project },
    Line { topic: 3 },
  ]
  running: List<Line> = [Line { topic: 4 }, Line { topic: 5, wording: with_project }]
  Model { passages: [Saved { lines: building }, Saved { lines: running }], topics: 5 }
}

pub fn Model.lines(self, passage: Passage) -> List<Text> {
  @passages[Int(passage)].lines.map(Line.text)
}

pub fn Model.version(self, passage: Passage) -> Int { @passages[Int(passage)].version }

pub fn Model.recipients(self, passage: Passage) -> List<Recipient> {
  @passages[Int(passage)].recipients
}

pub fn Model.shown(self, customer: Customer) -> List<Notice> {
  @inboxes[Int(customer)].read + @inboxes[Int(customer)].unread
}

pub fn Model.reviews(self) -> List<Review> {
  @sent.filter_map(sent => sent.review.map(review => Review {
    ..review,
    was: @wordings[sent.place],
    merged: merged(@wordings[sent.place], review.faulty, review.suggested),
  }))
}

pub fn Model.is_agent(self, agent: Agent) -> Bool { not @dismissed.has(agent) }

pub fn Model.set_is_agent(edit self, agent: Agent, is_agent: Bool) {
  if is_agent { @dismissed.retain(other => other != agent) } else { @dismissed.push_unique(agent) }
}

// The admin does the work of anyone who has been dismissed.
pub fn Model.acting_for(self, agent: Agent) -> Agent {
  if @is_agent(agent) { agent } else { :boss }
}

pub fn Model.own_list(self, reader: Agent) -> List<Review> {
  @reviews().filter(review => @acting_for(review.agent) == reader)
}

// Returns the lines of the reply, which will be the message with that number.
pub fn Model.send(edit self, plan: Plan, reply: Int) -> List<Text> {
  var drafted = List<(Passage, Int)>()
  for passage in plan.passages() {
    for i in 0..@lines(passage).size { drafted.push((passage, i)) }
  }

  if plan.is_reversed { drafted.reverse() }
  var lines: List<Text> = ["Hello {plan.customer.name},"], may_join = true
  var drafted_sentences = List<Text>(), lent: (Passage, Text)? = none
  @replies.push((reply, Plan { ..plan, agent: @acting_for(plan.agent) }))
  for turn, (passage, i) in drafted {
    (line, details) = (@passages[Int(passage)].lines[i], plan.details(passage))
    (text, command) = (fill(line.text(), details), fill(line.command(), details))
    is_filled = command != line.command()
    drawn = plan.treatments[turn % plan.treatments.size]
    above = Place { customer: plan.customer, reply, line: lines.size }
    drafted_sentences.append(sentences(text))

    // Whole sentences of two passages aren't put in one line. What became of them would depend on
    // which correction came first, and a slow sweep doesn't keep two passages' in order.
    may_follow = may_join and @sent.all(sent => sent.place != above or sent.passage == passage)
    borrowed = if lent is some((from, tip)) and from == passage { " {tip}" } else { "" }
    treatment: Treatment = match drawn {
      _ if not borrowed.is_empty() => :greet
      :join if not may_join => :change
      :follow if not may_follow => :greet
      else => drawn
    }

    // README.md says that a command without its detail may be missed, so that isn't trimmed.
    trimmed = "Please try {if is_filled { command } else { text }} first."
    made: List<Text> = match treatment {
      :keep | :lend => [text]
      :change => ["{text} --mine"]
      :trim => [trimmed]
      :join => ["Do {lines.remove(lines.size - 1)} && {text} too"]
      :wrap => [text.trim_suffix(line.ending()), line.ending()]
      :repeat => [text, trimmed]
      :remove => []
      :indent => ["  {text}"]
      :greet => ["Hi. {text}{borrowed}"]
      :shorten => [line.tip()]
      :part => [text.trim_suffix(" {line.tip()}"), line.tip()]
      :follow => ["{lines.remove(lines.size - 1)} {text}"]
    }

    lent = if treatment is :lend { some((passage, line.tip())) } else { none }

    // It also says that a line which is like several may count for only the likeliest. That's so
    // for a second piece or copy that has no detail, once another line is joined to it.
    if not made.is_empty() {
      may_join = (made.size == 1 and treatment is not :greet | :follow | :lend)
        or (treatment is :repeat and is_filled)
    }

    for edit sent in @sent {
      if treatment is :join | :follow and sent.place == above { sent.is_edited = true }
    }

    for part in made {
      lines.push(part)
      @passages[Int(passage)].lines[i].sent_as.push(@sent.size)
      @sent.push(SentLine {
        place: Place { ..above, line: lines.size },
        agent: @acting_for(plan.agent),
        passage,
        details,
        detail: if is_filled { line.wording.detail } else { none },
        is_edited: part != text,
      })
    }
  }

  for i, text in lines {
    place = Place { customer: plan.customer, reply, line: i + 1 }
    @originals[place] = text
    @wordings[place] = text
    if sentences(text).all(sentence => drafted_sentences.has(sentence)) { @all_drafted.add(place) }
  }

  lines
}

// Saves the next version, and returns the number and the new text of each line that it changes.
fn Model.revise(edit self, fix: Fix) -> List<(Int, Text)> {
  faulty = @passages[Int(fix.passage)]
  var lines = List<Line>(), wordings = List<(Int, Text)>()
  for i, line in faulty.lines {
    (_, change) = fix.changes.first_where(it => it.0 % faulty.lines.size == i) else {
      lines.push(line)
      continue
    }

    reworded = Wording { ..line.wording, revision: faulty.version }
    other_detail: Detail = if line.wording.detail is :user { :project } else { :user }
    @topics += 1
    replacement: List<Line> = match change {
      :reword => [line.changed_to(reworded)]
      :reword_tip => [line.changed_to(Wording { ..line.wording, tip: faulty.version })]
      :swap_detail => [line.changed_to(Wording { ..line.wording, detail: other_detail })]
      :go_back => [line.changed_to(line.earlier else reworded)]
      :split => [line, Line { topic: @topics, sent_as: line.sent_as }]
      :withdraw => []
    }

    wordings.push((i + 1, replacement.map(Line.text).join("\n")))
    lines.extend(replacement)
  }

  @passages[Int(fix.passage)] = Saved { ..faulty, lines, version: faulty.version + 1 }
  wordings
}

// Makes each line of a reply that has a faulty sentence of the passage's line `i` count for it.
fn Model.find_strays(edit self, passage: Passage, i: Size, fixed: Str) {
  Saved { lines, version, .. } = copy @passages[Int(passage)]
  for (reply, plan) in copy @replies {
    if not plan.passages().has(passage) { continue }
    details = plan.details(passage)
    (faulty, _, _, _) =
      set_aside(sentences(fill(lines[i].text(), details)), sentences(fill(fixed, details)))
    for place, wording in copy @wordings {
      if (place.customer, place.reply) != (plan.customer, reply) { continue }
      if lines[i].sent_as.any(of => @sent[of].place == place) { continue }
      kept =
        @sent.find_where(it => it.place == place and not it.is_edited and it.stray_since is none)
      own = kept.map(of => @wording(of, @passages[Int(@sent[of].passage)].lines)) else ""
      if faulty.all(it => places_of(wording, it).is_empty() or not places_of(own, it).is_empty()) {
        continue
      }

      @passages[Int(passage)].lines[i].sent_as.push(@sent.size)
      @sent.push(SentLine {
        place,
        agent: plan.agent,
        passage,
        details,
        detail: none,
        is_edited: kept is none,
        stray_since: version + 1,
      })
    }
  }
}

pub fn Model.correct(edit self, fix: Fix) -> List<(Int, Text)> {
  var rehearsal = copy self
  for (line, fixed) in rehearsal.revise(fix) { @find_strays(fix.passage, line - 1, fixed) }
  old_lines = @passages[Int(fix.passage)].lines
  wordings = @revise(fix)
  for of in 0..@sent.size { @follow_up(of, fix.passage, old_lines) }
  for review in @reviews() { @reviewed.add(review.place) }
  wordings
}

// A rewording can't split or withdraw a line, so it changes one of its sentences instead.
pub fn Model.reword(edit self, take fix: Fix) -> List<(Int, Text)> {
  for edit change in fix.changes {
    if change.1 is :split { change.1 = :reword }
    if change.1 is :withdraw { change.1 = :reword_tip }
  }

  old_lines = @passages[Int(fix.passage)].lines
  wordings = @revise(fix)
  for of in 0..@sent.size {
    (was, now) = (@wording(of, old_lines), @wording(of, @passages[Int(fix.passage)].lines))
    if was == now { continue }
    (first, _) = @sent[of].rewordings.pop() else (was, was)
    @sent[of].rewordings.push((first, now))
  }

  wordings
}

// What the passage with these lines says in place of a line that went out.
fn Model.wording(self, of: Int, lines: [Line]) -> Text {
  fill(lines.filter(line => line.sent_as.has(of)).map(Line.text).join("\n"), @sent[of].details)
}

// Whether the detail went out in a kept line of the same reply and passage.
fn Model.was_kept(self, of: Int, detail: Detail) -> Bool {
  SentLine { place, passage, .. } = @sent[of]
  @sent.any(other => {
    not other.is_edited
      and other.detail == some(detail)
      and (other.place.customer, other.place.reply, other.passage)
        == (place.customer, place.reply, passage)
  })
}

type Decision = tell(Text) | ask(Text) | leave

// `lines` are the passage's new ones.
fn Model.decide_kept(self, of: Int, faulty: Str, lines: [Line]) -> Decision {
  if @wordings[@sent[of].place] != faulty { return :ask("other_wording") }
  has_details = lines.all(line => not line.sent_as.has(of) or @was_kept(of, line.wording.detail))
  if has_details { :tell(@wording(of, lines)) } else { :ask("needs_detail") }
}

fn only_in(text: Str, other: Str) -> List<Text> {
  sentences(text).filter(sentence => not sentences(other).has(sentence))
}

// Whether a faulty sentence came from a rewording, and the customer has one that was reworded away.
fn SentLine.has_old_words(self, faulty: [Text], wording: Str) -> Bool {
  @rewordings.any(((was, now)) => only_in(now, was).any(sentence => faulty.has(sentence)))
    and @rewordings.any(
      ((was, now)) => only_in(was, now).any(sentence => wording.contains(sentence))
    )
}

// No two of the model's drafted lines share a sentence, and none is indented.
fn Model.decide_edited(self, of: Int, faulty: Str, fixed: Str) -> Decision {
  SentLine { place, details, is_edited, stray_since, .. } = @sent[of]
  why = if is_edited { "edited" } else { "other_wording" }
  was = @wordings[place]
  (old, new, _, _) = set_aside(sentences(faulty), sentences(fixed))
  if old.is_empty() or @reviewed.has(place) or stray_since is not none { return :ask(why) }
  has_faulty = old.any(sentence => was.contains(sentence)) or @sent[of].has_old_words(old, was)
  if @all_drafted.has(place) and not has_faulty { return :leave }

  (wrong, right) = (old.join(" "), new.join(" "))
  is_in_another = @originals.any((other, text) => {
    other != place and Place { ..other, line: place.line } == place and text.contains(wrong)
  })

  is_clear = "|{sentences(was).join("|")}|".contains("|{old.join("|")}|")
    and "|{sentences(was.replace(wrong, right)).join("|")}|".contains("|{new.join("|")}|")
    and was.count(wrong) == 1
    and faulty.count(wrong) == 1
    and not (is_in_another or faulty.has('\n') or fixed.has('\n') or right.is_empty())

  if not is_clear { return :ask(why) }
  has_details = Detail.all.all(detail => {
    blank = `{{` + detail.name + `}}`
    value = fill(blank, details)
    not right.contains(value) or @was_kept(of, detail) or (value != blank and wrong.contains(value))
  })

  if has_details { :tell(was.replace(wrong, right)) } else { :ask("needs_detail") }
}

fn Model.follow_up(edit self, of: Int, passage: Passage, old_lines: [Line]) {
  Saved { lines, version, .. } = @passages[Int(passage)]
  SentLine { place, agent, is_edited, review, rewordings, stray_since, .. } = copy @sent[of]
  (faulty, fixed, was) = (@wording(of, old_lines), @wording(of, lines), @wordings[place])
  if faulty == fixed { return }
  if not rewordings.is_empty() { @sent[of].rewordings.push((fixed, fixed)) }

  reason = "Mistake {version - 1}"
  @sent[of].review = none
  decision = if is_edited or not rewordings.is_empty() or stray_since is not none {
    @decide_edited(of, faulty, fixed)
  } else {
    @decide_kept(of, faulty, lines)
  }

  outcome = match decision {
    _ if was == fixed and stray_since != some(version) => "already_right"
    :leave => return
    :tell(now) => {
      @tell(place, now, reason, none)
      "sent"
    }
    :ask(why) => {
      first_faulty = review?.faulty else faulty
      @sent[of].review = Review {
        place,
        agent,
        why,
        reason,
        faulty: first_faulty,
        was,
        suggested: fixed,
      }

      "returned_to_agent"
    }
  }

  Place { customer, reply, line } = place
  recipient = Recipient { version, customer: customer.name, reply, line, outcome }
  @passages[Int(passage)].recipients.push(recipient)
}

fn Model.tell(edit self, place: Place, now: Str, reason: Str, from: Text?) {
  Place { customer, reply, line } = place
  var was = @wordings[place]
  @wordings[place] = now
  edit unread = @inboxes[Int(customer)].unread
  if unread.find_where(shown => (shown.reply, shown.line) == (reply, line)) is some(at) {
    was = unread.remove(at).was
  }

  unread.push(Notice { reply, line, was, now, reason, from })
}

// `seen` has the unread corrections that the customer has now read.
pub fn Model.read(edit self, customer: Customer, seen: [Notice]) {
  edit inbox = @inboxes[Int(customer)]
  inbox.read.extend(inbox.unread.filter(notice => seen.has(notice)))
  inbox.unread.retain(notice => not seen.has(notice))
}

// Closes the review at that position in `reviews()`, and sends the agent's wording if there is one.
pub fn Model.settle(edit self, position: Size, agent: Str, now: Text?) {
  review = @reviews()[position]
  open = List.filled_by(@sent.size, of => of).filter(of => @sent[of].review is not none)
  @sent[open[position]].review = none
  if now is some(wording) { @tell(review.place, wording, review.reason, agent) }
}
