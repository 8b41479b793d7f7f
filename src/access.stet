// Who may do what.
import error
import server/saved_state { Tx }
import ./state { Conversation, Person, State }

// The member who is making a change.
pub fn author(tx: Tx) -> Person {
  member = tx.members.get(tx.user_id) else panic("a signed-in caller is a member")
  Person { id: tx.user_id, name: member.name }
}

// Someone else's conversation gets 404, as if it didn't exist.
pub fn own_conversation(state: State, member: Str, id: Str) -> Conversation {
  claim succeeds == (state.conversations.row(id)?.customer.id == some(member))

  conversation = error.found(state.conversations.get(id))
  if conversation.customer.id != member { fail error.not_found() }
  conversation
}
