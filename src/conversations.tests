import json
import tasks
import server/scenarios { TestClient, anonymous, kill, start, wait }
import ./desk { new_agent, open_conversation, sign_up, with_server }

with scenarios

test "a customer's messages are kept in order, through a crash" {
  with_server(() => {
    ann = sign_up("ann")
    path = open_conversation(ann)
    expect ann.post("{path}/messages", `{"text":"Any news?"}`).int_at("number") == 2

    kill()
    start([])
    first = ann.get("{path}/messages?limit=1")
    expect first.text_at("items.0.type") == "question" and first.text_at("items.0.from") == "ann"
    second = ann.get("{path}/messages?from={first.text_at("next")}")
    expect second.text_at("items.0.text") == "Any news?" and second.json_at("next") == "null"
  })
}

test "a customer's conversations are listed with the latest active first" {
  with_server(() => {
    ann = sign_up("ann")
    (older, _) = (open_conversation(ann), open_conversation(ann))
    wait(1m)
    _ = ann.post("{older}/messages", `{"text":"Any news?"}`)
    listed = ann.get("/conversations")
    expect listed.int_at("items.size") == 2 and older.ends_with(listed.text_at("items.0.id"))
  })
}

test "another customer can't find, read or write in a conversation" {
  with_server(() => {
    (path, bo) = (open_conversation(sign_up("ann")), sign_up("bo"))
    expect bo.get("/conversations").int_at("items.size") == 0
    expect bo.get("{path}/messages").status() == 404
    expect bo.post("{path}/messages", `{"text":"Hello"}`).status() == 404
    expect anonymous().get("{path}/messages").status() == 401
  })
}

test "a reply is unread until the customer marks it" {
  with_server(() => {
    (ann, gus) = (sign_up("ann"), new_agent("gus"))
    path = open_conversation(ann)
    expect gus.get("/conversations").text_at("items.0.customer") == "ann"
    expect ann.get("/conversations").json_at("items.0.has_unread") == "false"
    expect desk.reply(gus, path, [], ["Try again."]).status() == 201
    expect ann.get("{path}/messages").text_at("items.1.from") == "gus"

    expect gus.get("/conversations/nothing/messages").status() == 404
    expect gus.post("{path}/read", `{"through":2}`).status() == 404
    expect ann.post("{path}/read", `{"through":3}`).status() == 400
    expect ann.get("/conversations").json_at("items.0.has_unread") == "true"

    // A late request doesn't make anything unread again.
    expect ann.post("{path}/read", `{"through":2}`).status() == 204
    expect ann.post("{path}/read", `{"through":1}`).status() == 204
    expect ann.get("/conversations").json_at("items.0.has_unread") == "false"
  })
}

// These two return the response's status.
fn open_with(customer: TestClient, subject: Str, text: Str) -> Int {
  body = json.object().put("subject", subject).put("text", text).finish()
  customer.post("/conversations", body).status()
}

fn write_bytes(customer: TestClient, path: Str, size: Size) -> Int {
  customer.post("{path}/messages", json.object().put("text", "x".repeat(size)).finish()).status()
}

// Returns the path of a new conversation, which leaves its customer 19,998 bytes.
fn nearly_fill(customer: TestClient) -> Text {
  expect open_with(customer, "s", "q") == 201
  path = "/conversations/{customer.get("/conversations").text_at("items.0.id")}"
  for _ in 0..249 { expect write_bytes(customer, path, 20_000) == 201 }
  path
}

test "a customer writes at most 5,000,000 bytes, and still gets corrections" {
  set_time_limit(120s)
  with_server(() => {
    (ann, bo, gus) = (sign_up("ann"), sign_up("bo"), new_agent("gus"))
    path = nearly_fill(ann)
    expect write_bytes(ann, path, 20_000) == 409
    expect write_bytes(ann, path, 19_998) == 201
    expect write_bytes(ann, path, 1) == 409 and open_with(ann, "s", "q") == 409

    kill()
    start([])
    expect write_bytes(ann, path, 1) == 409 and open_with(ann, "s", "q") == 409
    expect ann.get("/conversations").int_at("items.size") == 1

    passage = desk.save_passage(gus, ["make"])
    expect desk.reply(gus, path, [passage], ["make"]).int_at("number") == 252
    _ = desk.correct(gus, passage, 1, [(1, "make all")])
    wait(5s)
    expect desk.corrections(ann, path) == ["make all"]
    expect ann.post("{path}/read", `{"through":253}`).status() == 204
    expect open_with(bo, "s", "q") == 201
  })
}

test "writes at the same time can't pass the limit together" {
  set_time_limit(120s)
  with_server(() => {
    ann = sign_up("ann")
    path = nearly_fill(ann)
    statuses = tasks.map_index(4, i => {
      if i % 2 == 0 {
        write_bytes(ann, path, 9_000)
      } else {
        open_with(ann, "s", "q".repeat(8_999))
      }
    })

    expect statuses.sorted() == [201, 201, 409, 409]
  })
}
