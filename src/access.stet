// Who may do what.
import error
import server/http { MaybeStaff, Request, Response, SignedIn, Staff }
import server/members { Members }
import server/saved_state { Tx }
import ./messages { MessageView }
import ./paging { Listing, Wanted }
import ./state { admin_role, agent_role, database, Conversation, Person, Review, State }

// The member who is making a change.
pub fn author(tx: Tx) -> Person {
  member = tx.members.get(tx.user_id) else panic("a signed-in caller is a member")
  Person { id: tx.user_id, name: member.name }
}

spec fn is_customer_of(state: State, member: Str, id: Str) -> Bool {
  state.conversations.row(id)?.customer.id == some(member)
}

// Someone else's conversation gets 404, as if it didn't exist.
fn own_conversation(state: State, member: Str, id: Str) -> Conversation {
  claim succeeds == is_customer_of(state, member, id)

  conversation = error.found(state.conversations.get(id))
  if conversation.customer.id != member { fail error.not_found() }
  conversation
}

// Agents read every conversation, and a customer reads their own.
fn check_may_read(state: State, caller: MaybeStaff<Text>, id: Str) {
  claim succeeds
    == (state.conversations.row(id) is some(conversation)
      and (caller.staff is not none or conversation.customer.id == caller.caller.id))

  if caller.staff is none {
    _ = own_conversation(state, caller.caller.id, id)
  } else if not state.conversations.has(id) {
    fail error.not_found()
  }
}

// An agent's list has everyone's conversations, with the most recently active first.
fn conversations_in(
  state: State,
  caller: MaybeStaff<Text>,
  wanted: Wanted,
) -> Listing<(Text, Conversation)> {
  claim every item in result.items {
    caller.staff is not none or item.1.customer.id == caller.caller.id
  }

  paging.listing(
    if caller.staff is none {
      rows = state.conversations.all_by(it => it.customer).under(caller.caller.id).reversed()

      // A proof doesn't know which rows are on a page of an index.
      rows.page(wanted.from, wanted.limit, (id, row) => {
        if row.customer.id == caller.caller.id { some((id, row)) } else { none }
      })
    } else {
      rows = state.conversations.all_by(it => it.updated).reversed()
      rows.page(wanted.from, wanted.limit, (id, row) => (id, row))
    }
  )
}

pub fn is_admin(caller: Staff<Text>) -> Bool { caller.role >= admin_role }

// An agent's own list has the reviews of their replies. The admin's also has those of anyone who
// isn't an agent now.
pub fn is_in_own_list(caller: Staff<Text>, review: Review, everyone: Members) -> Bool {
  review.agent.id == caller.id or (is_admin(caller) and not is_agent(everyone, review.agent))
}

fn is_agent(everyone: Members, person: Person) -> Bool {
  everyone.get(person.id) is some(member) and member.role >= agent_role
}

// A customer's route reaches the stored data through the functions below (see src/main.stet).

pub fn list_conversations(
  request: Request,
  caller: MaybeStaff<Text>,
  wanted: Wanted,
) -> Listing<(Text, Conversation)> {
  claim if succeeds {
    every item in result.items {
      caller.staff is not none or item.1.customer.id == caller.caller.id
    }
  }

  database.read(request, state => conversations_in(state, caller, wanted))
}

pub fn list_messages(
  request: Request,
  caller: MaybeStaff<Text>,
  id: Str,
  wanted: Wanted,
) -> Listing<MessageView> {
  claim before messages.page(state, shown, _) {
    caller.staff is not none or is_customer_of(state, caller.caller.id, shown)
  }

  claim if succeeds {
    any messages.page(_, _, _) returned page { page == result }
  }

  database.read(request, state => {
    check_may_read(state, caller, id)
    messages.page(state, id, wanted)
  })
}

pub data Own { id: Text, conversation: Conversation }

// Makes a change only if the conversation `id` is the caller's own.
pub inline fn write_in_own(
  request: Request,
  caller: SignedIn<Text>,
  id: Str,
  change: fn(edit State, Tx, Own) -> Response fails error.Error,
) -> Response {
  database.write(request, caller, (state, tx) => {
    claim if succeeds { is_customer_of(old state, tx.user_id, id) }

    conversation = own_conversation(state, tx.user_id, id)
    change(edit state, tx, Own { id, conversation })
  })
}
