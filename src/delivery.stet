// Puts a correction into a conversation.
import ./state { Correction, Message, Person, Place, Reason, State }

// The latest correction to a line, and its number in the conversation.
fn latest_correction(state: State, place: Place) -> (Int, Correction)? {
  latest = state.messages.all_with_key(it => it.corrects, place).reversed().limit(1).to_list()
  ((_, number), message) = try latest.first()
  :correction(correction) = message.body else panic("only corrections are in this index")
  (number, correction)
}

// The wording that the customer was last given for a line, whether or not they've read it.
pub fn current_wording(state: State, place: Place) -> Text {
  if latest_correction(state, place) is some((_, correction)) { return correction.now }
  text_of(state, place.conversation, place.reply).lines()[place.line - 1]
}

// The same for each line of a reply.
pub fn current_wordings(state: State, conversation: Str, reply: Int) -> List<Text> {
  text = text_of(state, conversation, reply)
  sent = text.lines()
  List.filled_by(sent.size, at => {
    latest = latest_correction(state, Place { conversation, reply, line: at + 1 })
    if latest is some((_, correction)) { correction.now } else { Text(sent[at]) }
  })
}

fn text_of(state: State, conversation: Str, number: Int) -> Text {
  :reply(reply) = state.message(conversation, number).body else panic("a place is in a reply")
  reply.text
}

// An unread correction is replaced, and the new one starts from the wording that the customer
// knows.
fn merge(take new: Correction, previous: (Int, Correction)?, read_through: Int) -> Correction {
  claim result.now == (old new).now
  claim if previous is some((number, earlier)) and number > read_through {
    result.replaces == some(number) and result.was == earlier.was
  } else {
    result == old new
  }

  (number, earlier) = previous else return new
  if number <= read_through {
    new
  } else {
    Correction { ..new, was: earlier.was, replaces: number }
  }
}

// Returns the new message's number. `agent` is none if nobody had to look at the correction.
pub fn deliver(
  edit state: State,
  place: Place,
  wording: Str,
  reason: Reason,
  agent: Person?,
  at: Moment,
) -> Int {
  was = current_wording(state, place)
  new = Correction { reply: place.reply, line: place.line, was, now: wording, reason, agent }
  read_through = state.conversation(place.conversation).read_through
  correction = merge(new, latest_correction(state, place), read_through)
  state.append(place.conversation, Message { at, body: :correction(correction) })
}
