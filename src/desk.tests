// The steps that the server's tests share. They run the real server on a simulated network, disk
// and clock.
import json
import server/scenarios { Reply, TestClient, anonymous, as_user }
import ./main as server
import ./sweep

const admin: [Str] = ["ADMIN_NAME=boss", "ADMIN_PASSWORD=boss password"]

pub fn with_server(scene: fn()) { scenarios.run(server.main, settings: admin, scene) }

// Its sweep corrects that many lines each second, so a test can act while corrections go out.
pub fn with_slow_server(lines: sweep.Count, scene: fn()) {
  step = "STEP_LINES={lines}"
  scenarios.run(main, settings: admin + [step[..]], scene)
}

// A restart only begins afresh in a function with this name.
fn main() {
  lines = Env.get("STEP_LINES")?.to_int() else panic("with_slow_server sets it")
  server.serve(sweep.Pace { usages: 4, lines, pause: 1s })
}

fn enter(path: Str, name: Str) -> TestClient {
  as_user(name).with_login(anonymous().post(path, "name={name}&password={name}+password", :form))
}

pub fn sign_up(name: Str) -> TestClient { enter("/join", name) }

pub fn log_in(name: Str) -> TestClient { enter("/login", name) }

pub fn new_agent(name: Str) -> TestClient {
  agent = sign_up(name)
  expect log_in("boss").put("/agents/{name}", "").status() == 204
  agent
}

// Returns the new conversation's path.
pub fn open_conversation(customer: TestClient) -> Text {
  body = json.object().put("subject", "Help for {customer.name}").put("text", "My job won't start.")
  "/conversations/{customer.post("/conversations", body.finish()).text_at("id")}"
}

// Returns the new passage's id.
pub fn save_passage(agent: TestClient, lines: [Str]) -> Text {
  body = json.object().put("title", "Running jobs").put("text", lines.join("\n"))
  agent.post("/passages", body.finish()).text_at("id")
}

pub data Source is json.Json { passage: Text, version: Int, details: Map<Text, Text> }

// Sends `lines` as a reply that was made from that version of each of `passages`.
pub fn reply(
  agent: TestClient,
  path: Str,
  passages: [Text],
  lines: [Str],
  details: [(Text, Text)] = [],
  version: Int = 1,
) -> Reply {
  sources = passages.map(passage => Source { passage, version, details: Map.of_pairs(details) })
  reply_from(agent, path, sources, lines.join("\n"))
}

pub fn reply_from(agent: TestClient, path: Str, sources: List<Source>, text: Str) -> Reply {
  agent.post("{path}/replies", json.object().put("text", text).put("sources", sources).finish())
}

data Wording is json.Json { line: Int, text: Text }

// Replaces lines of that version of a passage.
pub fn correct(agent: TestClient, passage: Str, version: Int, lines: [(Int, Text)]) -> Reply {
  wordings = lines.map(((line, text)) => Wording { line, text })
  body = json.object().put("version", version).put("reason", "Mistake {version}")
  agent.post("/passages/{passage}/corrections", body.put("lines", wordings).finish())
}

pub fn reword(agent: TestClient, passage: Str, version: Int, lines: [(Int, Text)]) -> Reply {
  wordings = lines.map(((line, text)) => Wording { line, text })
  body = json.object().put("version", version).put("lines", wordings)
  agent.post("/passages/{passage}/rewordings", body.finish())
}

pub fn answer(agent: TestClient, review: Str, was: Str, now: Str) -> Reply {
  agent.post("/reviews/{review}/send", json.object().put("was", was).put("now", now).finish())
}

// `from` is none if it was sent automatically.
pub data Correction is json.Json {
  reply: Int,
  line: Int,
  was: Text,
  now: Text,
  reason: Text,
  from: Text?,
}

// Any message.
pub data Typed is json.Json { type: Text }

// The corrections that a conversation shows.
pub fn shown(reader: TestClient, path: Str) -> List<Correction> {
  messages = items<json.RawJson>(reader, "{path}/messages")
  messages.filter(it => it.decode<Typed>().type == "correction").map(it => it.decode<Correction>())
}

// The new wording of each of those.
pub fn corrections(reader: TestClient, path: Str) -> List<Text> {
  shown(reader, path).map(it => it.now)
}

// All of a list's items, from each of its pages.
pub fn items<T: json.Json + Owned>(reader: TestClient, path: Str, limit: Int = 200) -> List<T> {
  var found = List<T>(), from = ""
  loop {
    page = json.parse(reader.get("{path}?limit={limit}&from={from}").body)
    found.append(page.at("items").decode<List<T>>())
    from = page.at("next").opt_text() else return found
  }
}
