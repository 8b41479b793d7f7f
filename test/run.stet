// Runs the built server on its largest inputs, and kills it in the middle of a large correction.
import error
import exec
import json { Json }
import settings
import tasks
import web

data Joined is Json { token: Text }
data Saved is Json { id: Text }
data Sent is Json { number: Int }
data Progress is Json { is_correcting: Bool }
data Item is Json { number: Int = 0, now: Text? }
data Page is Json { items: List<Item>, next: Text? }
data Source is Json { passage: Text, version: Int = 1, details: Map<Text, Text> }
data Wording is Json { line: Int, text: Text }

const password = "a long password"

// Starts the server, and waits until it says that it's ready.
fn start() -> exec.Child {
  program = settings.program("PROGRAM") else panic("PROGRAM isn't set")
  options = exec.Start {
    output: :pipe,
    error: :inherit,
    settings: [
      exec.EnvVar { name: "ADMIN_NAME", value: "boss" },
      exec.EnvVar { name: "ADMIN_PASSWORD", value: password },
    ],
    overrides: exec.any_environment(),
  }

  :started(server) = exec.start(program, options) else panic("the server didn't start")
  if Exec.stream(server, :output)?.next() is none { panic("the server didn't start") }
  server
}

fn enter(path: Url, name: Str) -> web.Client {
  url = settings.url("URL") else panic("URL isn't set")
  var api = web.Client { site: web.site(url) }
  login = json.object().put("name", name).put("password", password).finish()
  token = api.post_json<Joined>(path, login).token
  api.auth = web.bearer_from_secret(copy token, url)
  api
}

fn open(customer: web.Client) -> Text {
  body = json.object().put("subject", "s".repeat(300)).put("text", "q".repeat(20_000))
  customer.post_json<Saved>("/conversations", body.finish()).id
}

fn save(agent: web.Client, text: Str) -> Text {
  body = json.object().put("title", "Jobs").put("text", text)
  agent.post_json<Saved>("/passages", body.finish()).id
}

fn reply(agent: web.Client, conversation: Str, text: Str, sources: List<Source>) {
  body = json.object().put("text", text).put("sources", sources)
  _ = agent.post_json<Sent>("/conversations/{conversation}/replies", body.finish())
}

fn correct(agent: web.Client, passage: Str, lines: List<Wording>, version: Int = 1) {
  body = json.object().put("version", version).put("reason", "r".repeat(2_000)).put("lines", lines)
  _ = agent.post_json<Saved>("/passages/{passage}/corrections", body.finish())
}

fn reword(agent: web.Client, passage: Str, lines: List<Wording>, version: Int) {
  body = json.object().put("version", version).put("lines", lines)
  _ = agent.post_json<Saved>("/passages/{passage}/rewordings", body.finish())
}

fn wait_for_corrections(agent: web.Client, passage: Str) {
  for _ in 0..600 {
    if not agent.get_json<Progress>("/passages/{passage}").is_correcting { return }
    _ = tasks.sleep(100ms)
  }

  panic("the corrections didn't finish")
}

fn all_items(page_from: fn(Str) -> Page fails error.Error) -> List<Item> {
  var items = List<Item>(), from = ""
  loop {
    page = page_from(from)
    items.extend(page.items)
    from = page.next else return items
  }
}

fn messages(customer: web.Client, id: Str) -> List<Item> {
  all_items(from => customer.get_json<Page>("/conversations/{id}/messages?limit=200&from={from}"))
}

fn count_recipients(agent: web.Client, passage: Str) -> Size {
  found = all_items(from => {
    agent.get_json<Page>("/passages/{passage}/recipients?limit=200&from={from}")
  })

  found.size
}

// The most lines, blanks and bytes in a passage, with the largest detail in every blank.
fn largest_passage(agent: web.Client, customer: web.Client) {
  lines = List.filled_by(200, i => "step {i} {if i < 100 { `{{a}}` } else { "" }}".pad_end(48, '.'))
  (passage, conversation) = (save(agent, lines.join("\n")), open(customer))
  detail = "d".repeat(500)
  sent = lines[80..].map(line => line.replace(`{{a}}`, detail))
  reply(agent, conversation, sent.join("\n"), [
    Source { passage, details: Map.of_pairs([("a", detail)]) },
  ])
  correct(agent, passage, List.filled_by(200, i => Wording { line: i + 1, text: lines[i] + "!" }))
  wait_for_corrections(agent, passage)
  if messages(customer, conversation).filter_map(item => item.now) != sent.map(line => line + "!") {
    panic("the largest passage wasn't corrected exactly")
  }
}

// The most sources and reply lines, where every line resembles every other.
fn hardest_alignment(agent: web.Client, customer: web.Client) {
  passage = save(agent, "a b\n".repeat(200))
  sources = List.filled(10, Source { passage, details: Map() })
  reply(agent, open(customer), "a a a a a a a a a a\n".repeat(1_000), sources)
  correct(agent, passage, List.filled_by(200, i => Wording { line: i + 1, text: "a c" }))
  wait_for_corrections(agent, passage)

  // Every passage line goes to the first reply line, and the other 999 are taken for copies.
  if all_items(from => agent.get_json<Page>("/reviews?limit=200&from={from}")).size != 2_999 {
    panic("not every edited line went back to the agent")
  }
}

// Every line of the reply has a detail and its word from each of the passage's 100 lines.
fn most_edits(agent: web.Client, customer: web.Client, sources: Size, corrected: Size) {
  passage = save(agent, List.filled_by(100, i => "step{i} is to run -u " + `{{a}}`).join("\n"))
  source = Source { passage, details: Map.of_pairs([("a", "ann")]) }
  reply(agent, open(customer), "now try -u ann\n".repeat(1_000), List.filled(sources, source))
  correct(agent, passage, List.filled_by(corrected, i => Wording { line: i + 1, text: "wait" }))
  wait_for_corrections(agent, passage)
  if count_recipients(agent, passage) != sources * corrected * 1_000 {
    panic("a trimmed command was lost or repeated")
  }
}

// Every line of the reply is a copy of each of the passage's 200 lines, in each of the sources.
fn most_copies(agent: web.Client, customer: web.Client) {
  passage = save(agent, "make\n".repeat(200))
  sources = List.filled(10, Source { passage, details: Map() })
  reply(agent, open(customer), "make\n".repeat(1_000), sources)
  correct(agent, passage, [Wording { line: 200, text: "wait" }])
  wait_for_corrections(agent, passage)
  if count_recipients(agent, passage) != 10_000 { panic("a copy was lost or repeated") }
}

// The longest details, each of which nearly matches at every place in the reply.
fn longest_search(agent: web.Client, customer: web.Client) {
  passage = save(agent, (`u {{a}} v` + "\n").repeat(100))
  source = Source { passage, details: Map.of_pairs([("a", "-".repeat(499) + "+")]) }
  reply(agent, open(customer), "u" + "-".repeat(19_999), List.filled(10, source))
}

// Nine passages each make a sentence of one line as long as they can. The tenth has the most lines,
// all joined in that one, so that their corrections are far more than one change may save.
fn longest_wording(agent: web.Client, customer: web.Client) {
  (detail, conversation) = ("d".repeat(500), open(customer))
  parts = List.filled_by(9, i => "Part p{i} q{i} r{i}.")
  steps = List.filled_by(200, i => "Step {i} is w{i} x{i} y{i}.")
  texts = List.filled_by(9, i => "Hold{i} " + `{{a}}` + "\n{parts[i]}") + [steps.join("\n")]
  passages = texts.map(text => save(agent, text))
  sources = passages.map(passage => Source { passage, details: Map.of_pairs([("a", detail)]) })
  sent = List.filled_by(9, i => "Hold{i} {detail}") + [(parts + steps).join(" ")]
  reply(agent, conversation, sent.join("\n"), sources)

  longest = "Long {`{{a}}`.repeat(99)}{"e".repeat(9_400)}."
  for passage in passages[..9] {
    correct(agent, passage, [Wording { line: 2, text: longest }])
    wait_for_corrections(agent, passage)
  }

  fixed = steps.map(step => step.replace("is", "was"))
  correct(agent, passages[9], List.filled_by(200, i => Wording { line: i + 1, text: fixed[i] }))
  wait_for_corrections(agent, passages[9])
  expected = (List.filled(9, longest.replace(`{{a}}`, detail)) + fixed).join(" ")
  if messages(customer, conversation).filter_map(item => item.now) != [expected] {
    panic("the longest wording wasn't corrected exactly")
  }
}

// A line with the most sentences, none of which is in any of the 1,000 lines that are edits of it.
fn most_sentences(agent: web.Client, customer: web.Client) {
  middle = `{{a}} `.repeat(100) + "Bb. ".repeat(2_300)
  (passage, conversation) = (save(agent, "Go. {middle}End. Keep it so."), open(customer))
  source = Source { passage, details: Map.of_pairs([("a", "Aa. ".repeat(125))]) }
  reply(agent, conversation, "Keep it so.\n".repeat(1_000), [source])
  for version, last in ["Keep it so.", "Keep it safe."] {
    correct(agent, passage, [Wording { line: 1, text: "Stay. {middle}Fin. {last}" }], version + 1)
    wait_for_corrections(agent, passage)
    if count_recipients(agent, passage) != 1_000 * version { panic("the wrong lines were reached") }
  }
}

// Every line of the largest passage is reworded, in a reply with the most traces.
fn largest_rewording(agent: web.Client, customer: web.Client) {
  (passage, conversation) = (save(agent, "make\n".repeat(200)), open(customer))
  reply(
    agent,
    conversation,
    "make\n".repeat(1_000),
    List.filled(10, Source { passage, details: Map() }),
  )
  lines = List.filled_by(200, i => "step {i} {if i < 100 { `{{a}}` } else { "" }}".pad_end(49, '.'))
  reword(agent, passage, List.filled_by(200, i => Wording { line: i + 1, text: lines[i] }), 1)
  wait_for_corrections(agent, passage)
  if messages(customer, conversation).size != 2 or count_recipients(agent, passage) != 0 {
    panic("somebody was told of a rewording")
  }
}

// A line with the most sentences has them all reworded many times, and is then corrected.
fn most_rewordings(agent: web.Client, customer: web.Client) {
  (passage, conversation) = (save(agent, many_sentences(0, "End.")), open(customer))
  detail = List.filled_by(80, i => "A{i}.").join(" ").pad_end(500, '.')
  source = Source { passage, details: Map.of_pairs([("a", detail)]) }
  reply(agent, conversation, "Keep it so.\n".repeat(1_000), [source])
  for version in 1..=many_rewordings {
    reword(agent, passage, [Wording { line: 1, text: many_sentences(version, "Fin.") }], version)
  }

  fixed = many_sentences(many_rewordings, "Stop.")
  correct(agent, passage, [Wording { line: 1, text: fixed }], many_rewordings + 1)
  wait_for_corrections(agent, passage)
  if count_recipients(agent, passage) != 0 { panic("a sentence that wasn't sent was corrected") }
}

const many_rewordings = 20

fn many_sentences(version: Int, last: Str) -> Text {
  middle = List.filled_by(1_000, i => "B{version}x{i}.").join(" ")
  "Keep it so. {`{{a}} `.repeat(100)}{middle} {last}"
}

// Each of the passage's 200 lines was removed, and has a sentence that every line of the reply has.
fn most_strays(agent: web.Client, customer: web.Client, corrected: Size) {
  lines = List.filled_by(200, i => "A{i} b{i} c{i} d{i} e{i} f{i}. Go.")
  passage = save(agent, lines.join("\n"))
  sources = List.filled(10, Source { passage, details: Map() })
  reply(agent, open(customer), "now we all Go.\n".repeat(1_000), sources)
  correct(agent, passage, List.filled_by(corrected, i => {
    Wording { line: i + 1, text: lines[i].replace("Go.", "Stop.") }
  }))

  wait_for_corrections(agent, passage)
  if count_recipients(agent, passage) != corrected * 1_000 { panic("a stray was lost or repeated") }
}

// The most bytes of different faulty sentences, one of which is in each line of the reply.
fn longest_faulty_part(agent: web.Client, customer: web.Client) {
  long = List.filled_by(100, i => "K{i}" + `{{a}}.`)
  passage = save(agent, (long + List.filled_by(1_300, i => "B{i}.")).join(" "))
  detail =
    List.filled_by(250, i => "{Char.of(u32(0x100 + i)) else panic("it's a letter")}").join("")
  source = Source { passage, details: Map.of_pairs([("a", detail)]) }
  reply(agent, open(customer), "so do try B1299.\n".repeat(1_000), [source])
  correct(agent, passage, [Wording { line: 1, text: "" }])
  wait_for_corrections(agent, passage)
  if count_recipients(agent, passage) != 1_000 { panic("one of many sentences was missed") }
}

// The admin's list passes over another agent's 100,000 reviews, unless that agent is dismissed.
fn most_reviews(admin: web.Client, customer: web.Client) {
  gus = enter("/join", "gus")
  _ = admin.request("/agents/gus", web.Request { method: "PUT" })
  most_edits(gus, customer, sources: 1, corrected: 100)
  for (method, expected) in [("DELETE", 200), ("PUT", 0)] {
    _ = admin.request("/agents/gus", web.Request { method })
    listed = admin.get_json<Page>("/reviews?limit=200").items
    if listed.size != expected { panic("the admin's list is wrong after a {method}") }
  }
}

// Each conversation has 20,300 bytes, so 246 of them fit in a customer's 5,000,000.
fn most_written() {
  customer = enter("/join", "bo")
  for _ in 0..246 { _ = open(customer) }
  _ = open(customer) catch error.Error(e) {
    if e.code == "409" { return } else { fail e }
  }

  panic("a customer wrote more than their limit")
}

const many_replies = 3_000

fn main() {
  var server = start()
  (agent, customer) = (enter("/login", "boss"), enter("/join", "ann"))
  most_reviews(agent, customer)
  largest_passage(agent, customer)
  hardest_alignment(agent, customer)
  most_edits(agent, customer, sources: 10, corrected: 1)
  most_edits(agent, customer, sources: 1, corrected: 50)
  most_copies(agent, customer)
  longest_search(agent, customer)
  longest_wording(agent, customer)
  most_sentences(agent, customer)
  largest_rewording(agent, customer)
  most_rewordings(agent, customer)
  longest_faulty_part(agent, customer)
  most_strays(agent, customer, corrected: 50)
  most_written()

  (passage, conversation) = (save(agent, `sbatch --mem=4 {{job}}`), open(customer))
  for i in 0..many_replies {
    source = Source { passage, details: Map.of_pairs([("job", "job{i}")]) }
    reply(agent, conversation, "sbatch --mem=4 job{i}", [source])
  }

  correct(agent, passage, [Wording { line: 1, text: `sbatch --mem=4G {{job}}` }])
  _ = tasks.sleep(20ms)
  _ = exec.stop(server, :kill, 0s)
  server = start()
  wait_for_corrections(agent, passage)

  shown = messages(customer, conversation)
  expected = List.filled_by(many_replies, i => "sbatch --mem=4G job{i}")
  if shown.filter_map(item => item.now) != expected { panic("a correction is wrong or lost") }
  if shown.last()?.number != some(1 + 2 * many_replies) { panic("a correction was sent twice") }
  if exec.stop(server, :term, 10s) is not :exited(0) { panic("the server didn't stop cleanly") }
}
