// The routes for customers' conversations with the help desk.
import json { Json }
import server/http { Created, Reply, Request, Response, SignedIn }
import server/verbs { Verbs }
import ./access
import ./state { database, Conversation, Title }

pub fn add_routes(edit router: http.Router<Text>) { router.write("POST /conversations", open) }

data ConversationView is Json { id: Text, customer: Text, subject: Text }

fn view_of(id: Str, conversation: Conversation) -> ConversationView {
  ConversationView { id, customer: conversation.customer.name, subject: conversation.subject }
}

data NewConversation is Json { subject: Title }

fn open(caller: SignedIn<Text>, request: Request, new: NewConversation) -> Response {
  database.write(request, caller, (state, tx) => {
    id = tx.new_id()
    conversation = Conversation { customer: access.author(tx), subject: new.subject }
    state.conversations.insert(id, conversation)
    Created(view_of(id, conversation)).respond()
  })
}
