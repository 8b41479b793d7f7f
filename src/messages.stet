// A conversation's messages, as its readers see them.
import json { Json }
import server/http { Created, Reply, Response }
import ./paging { Listing, Wanted }
import ./state { Correction, Message, State }

pub type MessageView = question(TextView) | reply(TextView) | correction(CorrectionView)
pub MessageView is Json { tag = :member("type") }

pub data TextView { number: Int, at: Moment, from: Text, text: Text }

pub data CorrectionView {
  number: Int,
  at: Moment,
  from: Text?,
  reply: Int,
  line: Int,
  was: Text,
  now: Text,
  reason: Text,
}

fn view_of(number: Int, message: Message) -> MessageView {
  at = message.at
  match message.body {
    :question(asked) =>
      :question(TextView { number, at, from: asked.customer.name, text: asked.text })
    :reply(reply) => :reply(TextView { number, at, from: reply.agent.name, text: reply.text })
    :correction(Correction { reply, line, was, now, reason, agent, .. }) =>
      :correction(CorrectionView { number, at, from: agent?.name, reply, line, was, now, reason })
  }
}

pub fn page(state: State, conversation: Str, wanted: Wanted) -> Listing<MessageView> {
  // Each item is a message of that conversation, and not one that was replaced.
  claim every item in result.items {
    any number: Int {
      state.messages.row((conversation, number)) is some(message)
        and item == view_of(number, message)
        and state.is_shown((conversation, number))
    }
  }

  rows = state.messages.all().under(conversation)
  paging.listing(rows.page(wanted.from, wanted.limit, (key, message) => {
    if state.is_shown(key) { some(view_of(key.1, message)) } else { none }
  }))
}

// The response to a request that added a message.
pub fn created(state: State, conversation: Str, number: Int) -> Response {
  Created(view_of(number, state.message(conversation, number))).respond()
}
