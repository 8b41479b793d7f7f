// The routes for customers' conversations with the help desk.
import error
import json { Json }
import server/http { Created, MaybeStaff, Reply, Request, Response, SignedIn }
import server/verbs { Verbs }
import ./access
import ./messages { MessageView }
import ./paging { Listing, Wanted }
import ./state { database, Conversation, Message, MessageText, Question, Title }

pub fn add_routes(edit router: http.Router<Text>) {
  router.write("POST /conversations", open)
  router.read("GET /conversations", list)
  router.write("POST /conversations/:id/messages", ask)
  router.read("GET /conversations/:id/messages", list_messages)
  router.write("POST /conversations/:id/read", mark_read)
}

data ConversationView is Json {
  id: Text,
  customer: Text,
  subject: Text,
  updated: Moment,
  has_unread: Bool,
}

fn view_of(id: Str, conversation: Conversation) -> ConversationView {
  Conversation { customer, subject, updated, .. } = conversation
  has_unread = conversation.last_from_desk > conversation.read_through
  ConversationView { id, customer: customer.name, subject, updated, has_unread }
}

data NewConversation is Json { subject: Title, text: MessageText }

fn open(caller: SignedIn<Text>, request: Request, new: NewConversation) -> Response {
  database.write(request, caller, (state, tx) => {
    (id, customer) = (tx.new_id(), access.author(tx))
    conversation = Conversation { customer, subject: new.subject, updated: tx.now }
    state.conversations.insert(id, conversation)
    question = Question { customer, text: new.text }
    _ = state.append(id, Message { at: tx.now, body: :question(question) })
    Created(view_of(id, conversation)).respond()
  })
}

// The most recently active come first.
fn list(caller: MaybeStaff<Text>, request: Request, wanted: Wanted) -> Listing<ConversationView> {
  Listing { items, next } = access.list_conversations(request, caller, wanted)
  Listing { items: items.map(((id, conversation)) => view_of(id, conversation)), next }
}

data NewQuestion is Json { text: MessageText }

fn ask(caller: SignedIn<Text>, request: Request, id: Str, new: NewQuestion) -> Response {
  access.write_in_own(request, caller, id, (state, tx, own) => {
    question = Question { customer: own.conversation.customer, text: new.text }
    number = state.append(own.id, Message { at: tx.now, body: :question(question) })
    messages.created(state, own.id, number)
  })
}

fn list_messages(
  caller: MaybeStaff<Text>,
  request: Request,
  id: Str,
  wanted: Wanted,
) -> Listing<MessageView> {
  access.list_messages(request, caller, id, wanted)
}

// The client names the last message that it showed, so that one which came since stays unread.
data Read is Json { through: Size }

fn mark_read(caller: SignedIn<Text>, request: Request, id: Str, seen: Read) -> Response {
  access.write_in_own(request, caller, id, (state, _, own) => {
    if seen.through > own.conversation.last_message {
      fail error.bad_request("There is no message with that number.", code: "no_such_message")
    }

    read_through = max(own.conversation.read_through, seen.through)
    state.conversations.put(own.id, Conversation { ..own.conversation, read_through })
    http.empty(204)
  })
}
