// The stored data, and the rules that every change to it follows.
import error
import server/saved_state { Tx }
import server/store
import ./correction_rules
import ./template { Line }
import ./tracking { Span, Tracking }
import ./usage_rules
import ./verdict { Doubt }

// A member, with the name that they had at the time.
pub data Person { id: Text, name: Text }

// Customers have role 0. The admin is an agent who also appoints the others.
pub const agent_role = 1
pub const admin_role = 2

pub type Title = Text where 1 <= it.size <= 300
pub type Reason = Text where 1 <= it.size <= 2_000
pub type MessageText = Text where 1 <= it.size <= 20_000

pub data Conversation {
  customer: Person,
  subject: Title,
  updated: Moment,
  last_message: Int = 0,    // Messages are numbered from 1.
  last_from_desk: Int = 0,  // the last message that the customer didn't write
  read_through: Int = 0,    // the last message that the customer has marked as read
}

pub data ConversationIndexes {
  customer: store.Index<(Text, Moment)>,
  updated: store.Index<Moment>,
  opened_by: store.Index<Text>,
}

pub ConversationIndexes is store.Indexes<Text, Conversation> {
  fn add_keys(edit self, _id: Text, conversation: Conversation) {
    @customer.add((conversation.customer.id, conversation.updated))
    @updated.add(conversation.updated)
    @opened_by.add_amount(conversation.customer.id, conversation.subject.size)
  }
}

pub data Message { at: Moment, body: Body }
pub type Body = question(Question) | reply(AgentReply) | correction(Correction)
pub data Question { customer: Person, text: MessageText }
pub data AgentReply { agent: Person, text: MessageText }

// New wording for a line of an earlier reply. `now` may have several lines, and is empty if the
// line is withdrawn. `agent` is none if the correction was sent automatically. `replaces` is the
// number of an unread correction to the same line, which is then kept but no longer shown.
pub data Correction {
  reply: Int,
  line: Int,
  was: Text,
  now: Text,
  reason: Reason,
  agent: Person?,
  replaces: Int? = none,
}

// A line of a reply, counted from 1.
pub data Place { conversation: Text, reply: Int, line: Int }
pub Place is Ordered

pub fn Correction.place(self, conversation: Str) -> Place {
  Place { conversation, reply: @reply, line: @line }
}

// A conversation's id and a message's number in it.
pub type MessageKey = (Text, Int)

pub data MessageIndexes {
  asked_by: store.Index<Text>,
  corrects: store.Index<Place>,
  replaces: store.Index<MessageKey>,
}

pub MessageIndexes is store.Indexes<MessageKey, Message> {
  fn add_keys(edit self, key: MessageKey, message: Message) {
    match message.body {
      :question(question) => @asked_by.add_amount(question.customer.id, question.text.size)
      :reply(_) => {}
      :correction(correction) => {
        @corrects.add(correction.place(key.0))
        if correction.replaces is some(number) { @replaces.add((key.0, number)) }
      }
    }
  }
}

// Its versions are numbered from 1 to `latest`. It has a `sweep_at` while its corrections are on
// their way, and a `resume_at` while they have reached only some of a usage's traces.
pub data Passage {
  title: Title,
  latest: Int,
  sweep_at: Moment? = none,
  resume_at: TraceKey? = none,
}

pub data PassageIndexes { sweep: store.Due }

pub PassageIndexes is store.Indexes<Text, Passage> {
  fn add_keys(edit self, _id: Text, passage: Passage) { @sweep.add(passage.sweep_at) }
}

// A version has a `fix` if a correction made it. Any other but the first is a rewording, which has
// each line in the same place as the version before.
pub data Version { author: Person, at: Moment, lines: List<Line>, fix: Fix? = none }

// Why a version was made, in words for customers, and the `starts` from `revision.revise`.
pub data Fix { reason: Reason, starts: List<Size> }

// One use of a passage in a reply. Its traces' spans are lines of that `version`. `drafted_from` is
// the version that it began at, which older replies didn't record.
pub data Usage {
  passage: Text,
  version: Int,
  agent: Person,
  tracking: Tracking,
  drafted_from: Int? = none,
}

// The reply's MessageKey, and the passage's position among its sources.
pub type UsageKey = (Text, Int, Int)

pub data UsageIndexes { version: store.Index<(Text, Int)> }

pub UsageIndexes is store.Indexes<UsageKey, Usage> {
  fn add_keys(edit self, _key: UsageKey, usage: Usage) {
    @version.add((usage.passage, usage.version))
  }
}

// A UsageKey, and a trace's position in that usage. It's stored as one flat tuple, so use the
// functions below to build it and take it apart.
pub type TraceKey = (Text, Int, Int, Int)

pub fn trace_key(usage: UsageKey, position: Int) -> TraceKey {
  claim usage_of(result) == usage and position_of(result) == position

  (conversation, reply, source) = usage
  (conversation, reply, source, position)
}

pub fn usage_of(trace: TraceKey) -> UsageKey {
  (conversation, reply, source, _) = trace
  (conversation, reply, source)
}

pub fn position_of(trace: TraceKey) -> Int {
  (_, _, _, position) = trace
  position
}

// The line with that number in the usage's reply.
pub fn place_in(usage: UsageKey, line: Int) -> Place {
  (conversation, reply, _) = usage
  Place { conversation, reply, line }
}

// Some lines of one version of a passage.
pub data Excerpt { version: Int, span: Span }

// A correction that waits for an agent.
pub data Review {
  trace: TraceKey,
  place: Place,
  agent: Person,
  reason: Reason,
  doubt: Doubt,
  faulty: Excerpt,
  fixed: Excerpt,
  at: Moment,
}

pub data ReviewIndexes { trace: store.Index<TraceKey>, agent: store.Index<(Text, Moment)> }

pub ReviewIndexes is store.Indexes<Text, Review> {
  fn add_keys(edit self, _id: Text, review: Review) {
    @trace.add_unique(review.trace)
    @agent.add((review.agent.id, review.at))
  }
}

// A line that a correction reached. Its key is the passage, the new version and an id.
pub data Recipient { place: Place, outcome: Outcome }
pub type Outcome = sent | returned_to_agent | already_right

pub type RecipientKey = (Text, Int, Text)
pub data RecipientIndexes { reviewed: store.Index<Place> }

pub RecipientIndexes is store.Indexes<RecipientKey, Recipient> {
  fn add_keys(edit self, _key: RecipientKey, recipient: Recipient) {
    if recipient.outcome is :returned_to_agent { @reviewed.add(recipient.place) }
  }
}

pub type State {
  pub conversations: store.Table<Text, Conversation, store.InMemory, ConversationIndexes> =
    store.Table(),
  pub messages: store.Table<MessageKey, Message, store.InMemory, MessageIndexes> = store.Table(),
  pub passages: store.Table<Text, Passage, store.InMemory, PassageIndexes> = store.Table(),
  pub versions: store.Table<(Text, Int), Version> = store.Table(),
  pub usages: store.Table<UsageKey, Usage, store.InMemory, UsageIndexes> = store.Table(),
  pub reviews: store.Table<Text, Review, store.InMemory, ReviewIndexes> = store.Table(),
  pub recipients: store.Table<RecipientKey, Recipient, store.InMemory, RecipientIndexes> =
    store.Table(),
}

pub State is store.Tables { recipients as "findings" }

pub const database = saved_state.Database<State>.new()

pub fn State.conversation(self, id: Str) -> Conversation {
  @conversations.get(id) else panic("the id came from the store, and no conversation is removed")
}

pub fn State.message(self, id: Str, number: Int) -> Message {
  @messages.get((id, number))
    else panic("the number came from the store, and no message is removed")
}

pub fn State.is_shown(self, key: MessageKey) -> Bool {
  @messages.count_by(it => it.replaces, key) == 0
}

pub fn State.version(self, passage: Str, number: Int) -> Version {
  @versions.get((passage, number)) else panic("a passage has every version up to its latest")
}

pub fn State.usage(self, key: UsageKey) -> Usage {
  @usages.get(key) else panic("the key came from the store, and no usage is removed")
}

// Fails with 404 if there's no such passage, and with 409 if `version` isn't its latest.
pub fn State.check_is_latest(self, passage: Str, version: Int) {
  if error.found(@passages.get(passage)).latest != version {
    fail error.conflict("That isn't the passage's latest version.", code: "passage_changed")
  }
}

// Adds a message at the end of a conversation, and returns its number.
pub fn State.append(edit self, id: Str, take message: Message) -> Int {
  var conversation = @conversation(id)
  number = conversation.last_message + 1
  conversation.last_message = number
  conversation.updated = message.at
  if message.body is not :question(_) { conversation.last_from_desk = number }
  @conversations.put(id, conversation)
  @messages.insert((id, number), message)
  number
}

// These limit what one customer can store.
const max_questions = 5_000
const max_bytes_written = 5_000_000

// The size of all the subjects and texts that a customer has written.
fn State.bytes_written_by(self, customer: Str) -> Int {
  @conversations.sum_by(it => it.opened_by, customer)
    + @messages.sum_by(it => it.asked_by, customer)
}

pub State is saved_state.Stored {
  keeps_members = true

  fn rules(before: State, after: State, edit tx: Tx) {
    // A new table won't compile until it's listed here.
    State { conversations, messages, passages, versions, usages, reviews, recipients: _ } = after

    stays_with_customer = conversations.all_changes(before.conversations, (_, was, now) => {
      now?.customer.id == some(was?.customer.id else tx.user_id)
    })

    kept_stays_with_customer =
      tx.keeps_rule("a conversation stays with the customer who opened it", stays_with_customer)
    proved require kept_stays_with_customer

    read_by_customer = conversations.all_changes(before.conversations, (_, was, now) => {
      was?.read_through == now?.read_through or now?.customer.id == some(tx.user_id)
    })

    kept_read_by_customer =
      tx.keeps_rule("only its customer marks a conversation as read", read_by_customer)
    proved require kept_read_by_customer

    messages_are_fixed = messages.all_old_rows(before.messages, _ => false)
    kept_messages_are_fixed = tx.keeps_rule("a message never changes", messages_are_fixed)
    proved require kept_messages_are_fixed

    true_senders = messages.all_changes(before.messages, ((id, _), _, now) => match now?.body {
      some(:question(question)) => question.customer.id == tx.user_id
        and conversations.get(id)?.customer.id == some(tx.user_id)
      some(:reply(reply)) => reply.agent.id == tx.user_id and tx.role >= agent_role
      some(:correction(correction)) => correction.agent is none
        or (correction.agent?.id == some(tx.user_id) and tx.role >= agent_role)
      none => true
    })

    kept_true_senders =
      tx.keeps_rule("a message comes from its sender, who may write there", true_senders)
    proved require kept_true_senders

    latest_is_shown = messages.all_changes(before.messages, ((id, _), _, now) => {
      some(:correction(correction)) = now?.body else return true
      read_through = conversations.get(id)?.read_through else return false
      of_line = messages.all_with_key(it => it.corrects, correction.place(id))
      unread = of_line.after((id, read_through)).keys()
      unread.all(key => after.is_shown(key) == (unread.last() == some(key)))
        and (correction.replaces is none or unread.any(key => correction.replaces == some(key.1)))
    })

    tx.guard_rule("only the latest of a line's unread corrections is shown", latest_is_shown)

    versions_are_fixed = versions.all_changes(before.versions, (_, was, _) => {
      was is none and tx.role >= agent_role
    })

    kept_versions_are_fixed =
      tx.keeps_rule("only an agent adds a version, and it never changes", versions_are_fixed)
    proved require kept_versions_are_fixed

    lines_stay = versions.all_changes(before.versions, ((id, number), _, now) => {
      version = now else return true
      number == 1
        or version.fix is not none
        or versions.get((id, number - 1))?.lines.size == some(version.lines.size)
    })

    tx.guard_rule("a rewording has as many lines as the version before", lines_stay)

    usages_are_true = usages.all_changes(before.usages, (key, was, now) => {
      was is not none
        or (now is some(usage) and usage_rules.is_true_to_reply(before, after, key, usage))
    })

    tx.guard_rule("a usage is of the latest version, and true to its reply", usages_are_true)

    usages_move_on = usages.all_changes(before.usages, (_, was, now) => {
      usage = was else return true
      now is some(next) and usage_rules.moves_on(after, usage, next)
    })

    tx.guard_rule("a usage only moves on to the next version", usages_move_on)

    never_goes_back = passages.all_changes(before.passages, (_, was, now) => {
      usage_rules.keeps_its_place(before, after, was, now)
    })

    tx.guard_rule("the sweep resumes where it stopped", never_goes_back)

    all_are_swept = passages.all_changes(before.passages, (id, _, now) => {
      now is some(passage) and usage_rules.is_swept(after, id, passage)
    })

    tx.guard_rule("a passage is swept until every usage has caught up", all_are_swept)

    due = correction_rules.all_due(before, after)
    told = correction_rules.all_told(before, after)
    tx.guard_rule(
      "an automatic correction replaces just what was faulty, with its reply's own details",
      correction_rules.are_due(told, due),
    )

    answers_review = messages.all_changes(before.messages, ((id, _), _, now) => {
      some(:correction(correction)) = now?.body else return true
      correction.agent is none
        or correction_rules.closes_review(before, after, correction.place(id))
    })

    kept_answers_review =
      tx.keeps_rule("an agent's correction answers a review of that line", answers_review)
    proved require kept_answers_review

    quotes_known = told.all(it => correction_rules.starts_from_known(after, it))
    tx.guard_rule("a correction quotes the wording that its customer knows", quotes_known)

    reviews_are_due = reviews.all_changes(before.reviews, (_, _, now) => {
      review = now else return true
      due.get(review.trace) is some(line) and correction_rules.asks_about(review, line)
    })

    tx.guard_rule("a review is of a line that was sent and corrected", reviews_are_due)

    reviews_stay =
      reviews.all_old_rows(before.reviews, review => tx.role >= agent_role or due.has(review.trace))
    tx.guard_rule("only an agent or a later correction closes a review", reviews_stay)

    nobody_is_missed = correction_rules.are_settled(before, after, due, told)
    tx.guard_rule("each corrected line reaches its customer or their agent", nobody_is_missed)

    tx.guard_rule(
      "a customer writes at most 5,000 messages",
      messages.count_by(it => it.asked_by, tx.user_id) <= max_questions,
      message: "You have written too many messages.",
    )

    // Older data may be over the limit, and its customer can still make changes that add nothing.
    written = after.bytes_written_by(tx.user_id)
    tx.guard_rule(
      "a customer writes at most 5,000,000 bytes",
      written <= max_bytes_written or written <= before.bytes_written_by(tx.user_id),
      message: "That would take you over the limit on how much you can write.",
    )
  }
}
