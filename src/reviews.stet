// The routes for corrections that went back to an agent. Any agent may settle one, so that none is
// stuck with someone who is away or has left.
import error
import json { Json }
import server/http { Request, Response, Staff }
import server/verbs { Verbs }
import ./access
import ./delivery
import ./merging
import ./messages
import ./paging { Listing, Wanted }
import ./state { database, usage_of, Excerpt, Place, Reason, Review, State, Usage }
import ./template
import ./verdict { Doubt }

pub fn add_routes(edit router: http.Router<Text>) {
  router.read("GET /reviews", list)
  router.write("POST /reviews/:id/send", send)
  router.write("DELETE /reviews/:id", dismiss)
}

data ReviewView {
  id: Text,
  agent: Text,
  conversation: Text,
  reply: Int,
  line: Int,
  passage: Text,
  reason: Text,
  why: Doubt,
  faulty: Text,
  was: Text,
  suggested: Text,
  merged: Text?,
}

ReviewView is Json { writes_null = true }

fn fill(state: State, usage: Usage, excerpt: Excerpt) -> Text {
  lines = state.version(usage.passage, excerpt.version).lines
  template.fill(excerpt.span.of(lines), usage.tracking.details)
}

fn view_of(state: State, id: Str, review: Review) -> ReviewView {
  usage = state.usage(usage_of(review.trace))
  Place { conversation, reply, line } = review.place
  (faulty, suggested) = (fill(state, usage, review.faulty), fill(state, usage, review.fixed))
  was = delivery.current_wording(state, review.place)
  ReviewView {
    id,
    agent: review.agent.name,
    conversation,
    reply,
    line,
    passage: usage.passage,
    reason: review.reason,
    why: review.doubt,
    faulty,
    was,
    suggested,
    merged: merging.merged(was, faulty, suggested),
  }
}

data Whose is http.Query { all: Bool = false }

fn list(
  caller: Staff<Text>,
  request: Request,
  whose: Whose,
  wanted: Wanted,
) -> Listing<ReviewView> {
  everyone = database.members()
  database.read(request, state => {
    by_agent = state.reviews.all_by(it => it.agent)
    rows = if whose.all or access.is_admin(caller) { by_agent } else { by_agent.under(caller.id) }
    paging.listing(rows.page(wanted.from, wanted.limit, (id, review) => {
      is_listed = whose.all or access.is_in_own_list(caller, review, everyone)
      if is_listed { some(view_of(state, id, review)) } else { none }
    }))
  })
}

// There's room for the largest passage, with the largest detail in every blank.
type Wording = Text where it.size <= 60_000

// `was` repeats the review's. Two reviews can be about one line, and the answer to the second
// mustn't undo the first unseen.
data Answer is Json { was: Text, now: Wording, reason: Reason? }

fn send(caller: Staff<Text>, request: Request, id: Str, answer: Answer) -> Response {
  database.write(request, caller, (state, tx) => {
    Review { place, reason, .. } = error.found(state.reviews.get(id))
    if answer.was != delivery.current_wording(state, place) {
      fail error.conflict("The customer has other wording for that line.", code: "line_changed")
    }

    if answer.now == answer.was {
      fail error.bad_request("The customer already has that wording.", code: "unchanged_line")
    }

    state.reviews.remove(id)
    agent = access.author(tx)
    number =
      delivery.deliver(edit state, place, answer.now, answer.reason else reason, agent, tx.now)
    messages.created(state, place.conversation, number)
  })
}

fn dismiss(caller: Staff<Text>, request: Request, id: Str) -> Response {
  database.write(request, caller, (state, _) => {
    if not state.reviews.has(id) { fail error.not_found() }
    state.reviews.remove(id)
    http.empty(204)
  })
}
