// The route by which agents answer customers.
import error
import json { Json }
import server/http { Request, Response, Staff }
import server/verbs { Verbs }
import ./access
import ./messages
import ./state { database, AgentReply, Message, MessageText }

pub fn add_routes(edit router: http.Router<Text>) {
  router.write("POST /conversations/:id/replies", send)
}

data NewReply is Json { text: MessageText }

fn send(caller: Staff<Text>, request: Request, id: Str, new: NewReply) -> Response {
  database.write(request, caller, (state, tx) => {
    if not state.conversations.has(id) { fail error.not_found() }
    reply = AgentReply { agent: access.author(tx), text: new.text }
    number = state.append(id, Message { at: tx.now, body: :reply(reply) })
    messages.created(state, id, number)
  })
}
