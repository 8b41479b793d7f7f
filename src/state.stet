// The stored data. `State.rules` names the modules with the rules that every change to it follows.
import error
import server/saved_state { Tx }
import server/store
import ./conversation_rules
import ./correction_rules
import ./template { Line }
import ./tracking { Span, Tracking }
import ./usage_rules
import ./verdict { Doubt }
import ./version_rules

// A member, with the name that they had at the time.
pub data Person { id: Text, name: Text }

// Customers have role 0. The admin is an agent who also appoints the others.
pub const agent_role = 1
pub const admin_role = 2

pub type Title = Text where 1 <= it.size <= 300
pub type Reason = Text where 1 <= it.size <= 2_000
pub type MessageText = Text where 1 <= it.size <= 20_000

pub data Conversation {
  customer: Person,
  subject: Title,
  updated: Moment,
  last_message: Int = 0,    // Messages are numbered from 1.
  last_from_desk: Int = 0,  // the last message that the customer didn't write
  read_through: Int = 0,    // the last message that the customer has marked as read
}

pub data ConversationIndexes {
  customer: store.Index<(Text, Moment)>,
  updated: store.Index<Moment>,
  opened_by: store.Index<Text>,
}

pub ConversationIndexes is store.Indexes<Text, Conversation> {
  fn add_keys(edit self, _id: Text, conversation: Conversation) {
    @customer.add((conversation.customer.id, conversation.updated))
    @updated.add(conversation.updated)
    @opened_by.add_amount(conversation.customer.id, conversation.subject.size)
  }
}

pub data Message { at: Moment, body: Body }
pub type Body = question(Question) | reply(AgentReply) | correction(Correction)
pub data Question { customer: Person, text: MessageText }
pub data AgentReply { agent: Person, text: MessageText }

// New wording for a line of an earlier reply. `now` may have several lines, and is empty if the
// line is withdrawn. `agent` is none if the correction was sent automatically. `replaces` is the
// number of an unread correction to the same line, which is then kept but no longer shown.
pub data Correction {
  reply: Int,
  line: Int,
  was: Text,
  now: Text,
  reason: Reason,
  agent: Person?,
  replaces: Int? = none,
}

// A line of a reply, counted from 1.
pub data Place { conversation: Text, reply: Int, line: Int }
pub Place is Ordered

pub fn Correction.place(self, conversation: Str) -> Place {
  Place { conversation, reply: @reply, line: @line }
}

// A conversation's id and a message's number in it.
pub type MessageKey = (Text, Int)

pub data MessageIndexes {
  asked_by: store.Index<Text>,
  corrects: store.Index<Place>,
  replaces: store.Index<MessageKey>,
}

pub MessageIndexes is store.Indexes<MessageKey, Message> {
  fn add_keys(edit self, key: MessageKey, message: Message) {
    match message.body {
      :question(question) => @asked_by.add_amount(question.customer.id, question.text.size)
      :reply(_) => {}
      :correction(correction) => {
        @corrects.add(correction.place(key.0))
        if correction.replaces is some(number) { @replaces.add((key.0, number)) }
      }
    }
  }
}

// Its versions are numbered from 1 to `latest`. It has a `sweep_at` while its corrections are on
// their way, and a `resume_at` while they have reached only some of a usage's traces.
pub data Passage {
  title: Title,
  latest: Int,
  sweep_at: Moment? = none,
  resume_at: TraceKey? = none,
}

pub data PassageIndexes { sweep: store.Due }

pub PassageIndexes is store.Indexes<Text, Passage> {
  fn add_keys(edit self, _id: Text, passage: Passage) { @sweep.add(passage.sweep_at) }
}

// A version has a `fix` if a correction made it. Any other but the first is a rewording, which has
// each line in the same place as the version before.
pub data Version { author: Person, at: Moment, lines: List<Line>, fix: Fix? = none }

// Why a version was made, in words for customers, and the `starts` from `revision.revise`.
pub data Fix { reason: Reason, starts: List<Size> }

// One use of a passage in a reply. Its traces' spans are lines of that `version`. `drafted_from` is
// the version that it began at, which older replies didn't record.
pub data Usage {
  passage: Text,
  version: Int,
  agent: Person,
  tracking: Tracking,
  drafted_from: Int? = none,
}

// The reply's MessageKey, and the passage's position among its sources.
pub type UsageKey = (Text, Int, Int)

pub data UsageIndexes { version: store.Index<(Text, Int)> }

pub UsageIndexes is store.Indexes<UsageKey, Usage> {
  fn add_keys(edit self, _key: UsageKey, usage: Usage) {
    @version.add((usage.passage, usage.version))
  }
}

// A UsageKey, and a trace's position in that usage. It's stored as one flat tuple, so use the
// functions below to build it and take it apart.
pub type TraceKey = (Text, Int, Int, Int)

pub fn trace_key(usage: UsageKey, position: Int) -> TraceKey {
  claim usage_of(result) == usage and position_of(result) == position

  (conversation, reply, source) = usage
  (conversation, reply, source, position)
}

pub fn usage_of(trace: TraceKey) -> UsageKey {
  (conversation, reply, source, _) = trace
  (conversation, reply, source)
}

pub fn position_of(trace: TraceKey) -> Int {
  (_, _, _, position) = trace
  position
}

// The line with that number in the usage's reply.
pub fn place_in(usage: UsageKey, line: Int) -> Place {
  (conversation, reply, _) = usage
  Place { conversation, reply, line }
}

// Some lines of one version of a passage.
pub data Excerpt { version: Int, span: Span }

// A correction that waits for an agent.
pub data Review {
  trace: TraceKey,
  place: Place,
  agent: Person,
  reason: Reason,
  doubt: Doubt,
  faulty: Excerpt,
  fixed: Excerpt,
  at: Moment,
}

pub data ReviewIndexes { trace: store.Index<TraceKey>, agent: store.Index<(Text, Moment)> }

pub ReviewIndexes is store.Indexes<Text, Review> {
  fn add_keys(edit self, _id: Text, review: Review) {
    @trace.add_unique(review.trace)
    @agent.add((review.agent.id, review.at))
  }
}

// A line that a correction reached. Its key is the passage, the new version and an id.
pub data Recipient { place: Place, outcome: Outcome }
pub type Outcome = sent | returned_to_agent | already_right

pub type RecipientKey = (Text, Int, Text)
pub data RecipientIndexes { reviewed: store.Index<Place> }

pub RecipientIndexes is store.Indexes<RecipientKey, Recipient> {
  fn add_keys(edit self, _key: RecipientKey, recipient: Recipient) {
    if recipient.outcome is :returned_to_agent { @reviewed.add(recipient.place) }
  }
}

pub type State {
  pub conversations: store.Table<Text, Conversation, store.InMemory, ConversationIndexes> =
    store.Table(),
  pub messages: store.Table<MessageKey, Message, store.InMemory, MessageIndexes> = store.Table(),
  pub passages: store.Table<Text, Passage, store.InMemory, PassageIndexes> = store.Table(),
  pub versions: store.Table<(Text, Int), Version> = store.Table(),
  pub usages: store.Table<UsageKey, Usage, store.InMemory, UsageIndexes> = store.Table(),
  pub reviews: store.Table<Text, Review, store.InMemory, ReviewIndexes> = store.Table(),
  pub recipients: store.Table<RecipientKey, Recipient, store.InMemory, RecipientIndexes> =
    store.Table(),
}

pub State is store.Tables { recipients as "findings" }

pub const database = saved_state.Database<State>.new()

pub fn State.conversation(self, id: Str) -> Conversation {
  @conversations.get(id) else panic("the id came from the store, and no conversation is removed")
}

pub fn State.message(self, id: Str, number: Int) -> Message {
  @messages.get((id, number))
    else panic("the number came from the store, and no message is removed")
}

pub fn State.is_shown(self, key: MessageKey) -> Bool {
  @messages.count_by(it => it.replaces, key) == 0
}

pub fn State.version(self, passage: Str, number: Int) -> Version {
  @versions.get((passage, number)) else panic("a passage has every version up to its latest")
}

pub fn State.usage(self, key: UsageKey) -> Usage {
  @usages.get(key) else panic("the key came from the store, and no usage is removed")
}

// Fails with 404 if there's no such passage, and with 409 if `version` isn't its latest.
pub fn State.check_is_latest(self, passage: Str, version: Int) {
  if error.found(@passages.get(passage)).latest != version {
    fail error.conflict("That isn't the passage's latest version.", code: "passage_changed")
  }
}

// Adds a message at the end of a conversation, and returns its number.
pub fn State.append(edit self, id: Str, take message: Message) -> Int {
  var conversation = @conversation(id)
  number = conversation.last_message + 1
  conversation.last_message = number
  conversation.updated = message.at
  if message.body is not :question(_) { conversation.last_from_desk = number }
  @conversations.put(id, conversation)
  @messages.insert((id, number), message)
  number
}

pub State is saved_state.Stored {
  keeps_members = true

  // Each rule is in the module of its subject. None of them calls the code that it checks.
  fn rules(before: State, after: State, edit tx: Tx) {
    // A new table won't compile until it's listed here, so that it isn't left without rules.
    State {
      conversations: _,
      messages: _,
      passages: _,
      versions: _,
      usages: _,
      reviews: _,
      recipients: _,
    } = after

    conversation_rules.check_conversations(before, after, edit tx)
    conversation_rules.check_messages(before, after, edit tx)
    conversation_rules.check_limits(before, after, edit tx)
    version_rules.check_versions(before, after, edit tx)
    usage_rules.check_usages(before, after, edit tx)
    usage_rules.check_sweep(before, after, edit tx)
    correction_rules.check_answers(before, after, edit tx)
    correction_rules.check_corrections(before, after, edit tx)

    // A function passes its callees' `proved require` lines on to its own callers only if it has
    // one too. So this is what has the rules above proved of each route and job.
    proved require true
  }
}
