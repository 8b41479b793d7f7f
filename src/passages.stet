// The routes for saved passages. Only agents see them.
import error
import json { Json }
import server/http { Created, Reply, Request, Response, Staff }
import server/saved_state { Tx }
import server/verbs { Verbs }
import ./access
import ./paging { Listing, Wanted }
import ./revision { Revised }
import ./state { database, Fix, Passage, Reason, State, Title, Version }
import ./template { DetailName, Details, Line }

pub fn add_routes(edit router: http.Router<Text>) {
  router.write("POST /passages", save)
  router.read("GET /passages", list)
  router.read("GET /passages/:id", show)
  router.read("POST /passages/:id/draft", draft)
  router.write("POST /passages/:id/corrections", correct)
  router.write("POST /passages/:id/rewordings", reword)
}

const max_bytes = 10_000
const max_lines = 200
const max_blanks = 100

type PassageText = Text where it.size <= max_bytes

fn parse(text: Str) -> List<Line> { text.lines().map(line => Line.parse(line)) }

fn check_size(lines: [Line]) {
  fits = lines.size <= max_lines
    and lines.sum(line => line.blanks().size) <= max_blanks
    and template.fill(lines, Details()).size <= max_bytes

  if not fits {
    fail error.bad_request(
      "A passage has at most 10,000 bytes, 200 lines and 100 blanks.",
      code: "passage_too_large",
    )
  }
}

data LineView { line: Int, text: Text }

data PassageView is Json {
  id: Text,
  title: Text,
  version: Int,
  author: Text,
  at: Moment,
  lines: List<LineView>,
  details: List<DetailName>,
  is_correcting: Bool,
}

fn view_of(state: State, id: Str) -> PassageView {
  passage = error.found(state.passages.get(id))
  version = state.version(id, passage.latest)
  lines = version.lines
  PassageView {
    id,
    title: passage.title,
    version: passage.latest,
    author: version.author.name,
    at: version.at,
    lines: List.filled_by(lines.size, i => LineView { line: i + 1, text: lines[i].source() }),
    details: template.missing(lines, Details()),
    is_correcting: passage.sweep_at is not none,
  }
}

data NewPassage is Json { title: Title, text: PassageText }

fn save(caller: Staff<Text>, request: Request, new: NewPassage) -> Response {
  if new.text.is_blank() {
    fail error.bad_request("A passage needs some text.", code: "no_text")
  }

  lines = parse(new.text)
  check_size(lines)
  database.write(request, caller, (state, tx) => {
    id = tx.new_id()
    state.passages.insert(id, Passage { title: new.title, latest: 1 })
    state.versions.insert((id, 1), Version { author: access.author(tx), at: tx.now, lines })
    Created(view_of(state, id)).respond()
  })
}

data PassageSummary is Json { id: Text, title: Text, version: Int }

fn list(_: Staff<Text>, request: Request, wanted: Wanted) -> Listing<PassageSummary> {
  database.read(request, state => {
    paging.listing(state.passages.all().page(wanted.from, wanted.limit, (id, passage) => {
      PassageSummary { id, title: passage.title, version: passage.latest }
    }))
  })
}

fn show(_: Staff<Text>, request: Request, id: Str) -> PassageView {
  database.read(request, state => view_of(state, id))
}

data DraftFor is Json { details: Details = Details() }
data FilledView is Json { version: Int, text: Text, missing: List<DetailName> }

// Fills in the latest version, for the agent to edit and send. It saves nothing.
fn draft(_: Staff<Text>, request: Request, id: Str, wanted: DraftFor) -> FilledView {
  database.read(request, state => {
    version = error.found(state.passages.get(id)).latest
    lines = state.version(id, version).lines
    FilledView {
      version,
      text: template.fill(lines, wanted.details),
      missing: template.missing(lines, wanted.details),
    }
  })
}

// `text` may have several lines, or be empty to withdraw the line.
data NewWording { line: Int, text: PassageText }
type NewWordings = List<NewWording> where 1 <= it.size <= max_lines
data NewFix is Json { version: Int, reason: Reason, lines: NewWordings }

fn replacements_in(lines: [Line], wordings: [NewWording]) -> Map<Int, List<Line>> {
  var replacements = Map<Int, List<Line>>()
  for NewWording { line, text } in wordings {
    if not (1 <= line <= lines.size) or lines[line - 1].source().is_blank() {
      fail error.bad_request("The passage has no text on such a line.", code: "no_such_line")
    }

    if replacements.has(line - 1) {
      fail error.bad_request("A line is corrected twice.", code: "repeated_line")
    }

    wording = if text.is_blank() { List<Line>() } else { parse(text) }
    if wording == [lines[line - 1]] {
      fail error.bad_request("A line already has that wording.", code: "unchanged_line")
    }

    replacements[line - 1] = wording
  }

  replacements
}

// Returns the latest version's lines with the new wordings, or else refuses them.
fn revise(state: State, id: Str, version: Int, wordings: [NewWording]) -> Revised {
  state.check_is_latest(id, version)
  lines = state.version(id, version).lines
  revised = revision.revise(lines, replacements_in(lines, wordings))
  check_size(revised.lines)
  revised
}

// Saves a passage's next version, which the sweep then takes to the replies that used it.
fn publish(edit state: State, tx: Tx, id: Str, latest: Int, take lines: List<Line>, fix: Fix?) {
  state.versions.insert((id, latest), Version { author: access.author(tx), at: tx.now, lines, fix })
  _ = state.passages.update(id, passage => {
    passage.latest = latest
    passage.sweep_at = tx.now
  })
}

fn correct(caller: Staff<Text>, request: Request, id: Str, new: NewFix) -> Response {
  database.write(request, caller, (state, tx) => {
    revised = revise(state, id, new.version, new.lines)
    fix = Fix { reason: new.reason, starts: revised.starts }
    publish(edit state, tx, id, new.version + 1, revised.lines, fix)
    Created(view_of(state, id)).respond()
  })
}

data NewRewording is Json { version: Int, lines: NewWordings }

fn reword(caller: Staff<Text>, request: Request, id: Str, new: NewRewording) -> Response {
  database.write(request, caller, (state, tx) => {
    // It saves just the passage and a version that's no correction.
    claim identical(state, State {
      ..old state,
      passages: state.passages,
      versions: state.versions,
    })

    claim every key: (Text, Int) {
      (old state).versions.row(key) is not none or state.versions.row(key)?.fix is none
    }

    revised = revise(state, id, new.version, new.lines)
    if new.lines.any(it => it.text.is_blank() or it.text.lines().size != 1) {
      fail error.bad_request("A rewording is one line that isn't blank.", code: "not_one_line")
    }

    publish(edit state, tx, id, new.version + 1, revised.lines, fix: none)
    Created(view_of(state, id)).respond()
  })
}
