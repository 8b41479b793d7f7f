// The route that lists who received a passage's mistakes.
import error
import json { Json }
import server/http { Request, Staff }
import server/verbs { Verbs }
import ./paging { Listing, Wanted }
import ./state { database, Outcome, Place }

pub fn add_routes(edit router: http.Router<Text>) {
  router.read("GET /passages/:id/recipients", list)
}

// `version` is the one that corrected the line.
data RecipientView is Json {
  version: Int,
  customer: Text,
  conversation: Text,
  reply: Int,
  line: Int,
  outcome: Outcome,
}

// The latest correction comes first.
fn list(_: Staff<Text>, request: Request, id: Str, wanted: Wanted) -> Listing<RecipientView> {
  database.read(request, state => {
    if not state.passages.has(id) { fail error.not_found() }
    rows = state.recipients.all().under(id).reversed()
    paging.listing(rows.page(wanted.from, wanted.limit, ((_, version, _), recipient) => {
      Place { conversation, reply, line } = recipient.place
      customer = state.conversation(conversation).customer.name
      RecipientView { version, customer, conversation, reply, line, outcome: recipient.outcome }
    }))
  })
}
