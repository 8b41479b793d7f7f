// Who may do what.
import error
import server/http { MaybeStaff }
import server/saved_state { Tx }
import ./state { Conversation, Person, State }

// The member who is making a change.
pub fn author(tx: Tx) -> Person {
  member = tx.members.get(tx.user_id) else panic("a signed-in caller is a member")
  Person { id: tx.user_id, name: member.name }
}

// Someone else's conversation gets 404, as if it didn't exist.
pub fn own_conversation(state: State, member: Str, id: Str) -> Conversation {
  claim succeeds == (state.conversations.row(id)?.customer.id == some(member))

  conversation = error.found(state.conversations.get(id))
  if conversation.customer.id != member { fail error.not_found() }
  conversation
}

// Agents read every conversation, and a customer reads their own.
pub fn check_may_read(state: State, caller: MaybeStaff<Text>, id: Str) {
  claim succeeds
    == (state.conversations.row(id) is some(conversation)
      and (caller.staff is not none or conversation.customer.id == caller.caller.id))

  if caller.staff is none {
    _ = own_conversation(state, caller.caller.id, id)
  } else if not state.conversations.has(id) {
    fail error.not_found()
  }
}

// The customer whose conversations the caller may list, or none if they may list everyone's.
pub fn only_customer(caller: MaybeStaff<Text>) -> Str? {
  if caller.staff is none { caller.caller.id } else { none }
}
