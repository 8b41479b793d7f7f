// The route by which agents answer customers.
import error
import json { Json }
import server/http { Created, Reply, Request, Response, Staff }
import server/verbs { Verbs }
import ./access
import ./state { database, AgentReply, Message, MessageText, State, Usage }
import ./template { Details }
import ./tracking { Source, Tracking }

pub fn add_routes(edit router: http.Router<Text>) {
  router.write("POST /conversations/:id/replies", send)
}

data NamedSource { passage: Text, version: Int, details: Details = Details() }
type NamedSources = List<NamedSource> where it.size <= 10

// Each line may need a review for each passage line that it's an edit of.
type ReplyText = MessageText where it.lines().size <= 1_000, "must have at most 1,000 lines"

// `sources` has no default, since a reply that forgot it would never be corrected.
data NewReply is Json { text: ReplyText, sources: NamedSources }

// The numbers of a passage's lines, by what became of them. One that was copied may be both kept
// and edited.
data SourceView { passage: Text, kept: List<Int>, edited: List<Int>, removed: List<Int> }
data SentView is Json { number: Int, sources: List<SourceView> }

fn view_of(passage: Str, source: Source, tracked: Tracking) -> SourceView {
  var view = SourceView { passage, kept: [], edited: [], removed: [] }
  for i, line in source.lines {
    traces = tracked.traces.filter(trace => trace.span.start == i)
    if traces.any(trace => not trace.is_edited) { view.kept.push(i + 1) }
    if traces.any(trace => trace.is_edited) { view.edited.push(i + 1) }
    if traces.is_empty() and not line.source().is_blank() { view.removed.push(i + 1) }
  }

  view
}

fn look_up(state: State, named: NamedSource) -> Source {
  version = state.versions.get((named.passage, named.version))
    else fail error.bad_request("A source has no such passage or version.", code: "no_such_passage")

  Source { lines: version.lines, details: named.details }
}

fn send(caller: Staff<Text>, request: Request, id: Str, new: NewReply) -> Response {
  // A version never changes, so the alignment needn't hold up other writers.
  sources = database.read(request, state => new.sources.map(named => look_up(state, named)))
  trackings = request.compute(() => tracking.track(sources, new.text))
  views = request.compute(() => {
    List.filled_by(sources.size, i => view_of(new.sources[i].passage, sources[i], trackings[i]))
  })

  database.write(request, caller, (state, tx) => {
    if not state.conversations.has(id) { fail error.not_found() }
    agent = access.author(tx)
    reply = AgentReply { agent, text: new.text }
    number = state.append(id, Message { at: tx.now, body: :reply(reply) })

    for i, NamedSource { passage, version, .. } in new.sources {
      // An older version has a known mistake, and its correction may have gone out already.
      state.check_is_latest(passage, version)
      state.usages.insert((id, number, i), Usage {
        passage,
        version,
        agent,
        tracking: trackings[i],
        drafted_from: version,
      })
    }

    Created(SentView { number, sources: views }).respond()
  })
}
