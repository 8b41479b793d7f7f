// The routes for customers' conversations with the help desk.
import json { Json }
import server/http { Created, Reply, Request, Response, SignedIn }
import server/verbs { Verbs }
import ./access
import ./messages { MessageView }
import ./paging { Listing, Wanted }
import ./state { database, Conversation, Message, MessageText, Question, Title }

pub fn add_routes(edit router: http.Router<Text>) {
  router.write("POST /conversations", open)
  router.read("GET /conversations", list)
  router.write("POST /conversations/:id/messages", ask)
  router.read("GET /conversations/:id/messages", list_messages)
}

data ConversationView is Json { id: Text, customer: Text, subject: Text, updated: Moment }

fn view_of(id: Str, conversation: Conversation) -> ConversationView {
  Conversation { customer, subject, updated, .. } = conversation
  ConversationView { id, customer: customer.name, subject, updated }
}

data NewConversation is Json { subject: Title, text: MessageText }

fn open(caller: SignedIn<Text>, request: Request, new: NewConversation) -> Response {
  database.write(request, caller, (state, tx) => {
    (id, customer) = (tx.new_id(), access.author(tx))
    conversation = Conversation { customer, subject: new.subject, updated: tx.now }
    state.conversations.insert(id, conversation)
    question = Question { customer, text: new.text }
    _ = state.append(id, Message { at: tx.now, body: :question(question) })
    Created(view_of(id, conversation)).respond()
  })
}

// The most recently active come first.
fn list(caller: SignedIn<Text>, request: Request, wanted: Wanted) -> Listing<ConversationView> {
  database.read(request, state => {
    rows = state.conversations.all_by(it => it.customer).under(caller.id).reversed()
    paging.listing(rows.page(wanted.from, wanted.limit, (id, row) => view_of(id, row)))
  })
}

data NewQuestion is Json { text: MessageText }

fn ask(caller: SignedIn<Text>, request: Request, id: Str, new: NewQuestion) -> Response {
  database.write(request, caller, (state, tx) => {
    conversation = access.own_conversation(state, tx.user_id, id)
    question = Question { customer: conversation.customer, text: new.text }
    number = state.append(id, Message { at: tx.now, body: :question(question) })
    messages.created(state, id, number)
  })
}

fn list_messages(
  caller: SignedIn<Text>,
  request: Request,
  id: Str,
  wanted: Wanted,
) -> Listing<MessageView> {
  database.read(request, state => {
    _ = access.own_conversation(state, caller.id, id)
    messages.page(state, id, wanted)
  })
}
