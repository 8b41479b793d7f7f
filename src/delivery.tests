import server/scenarios { wait }
import ./desk { corrections, new_agent, open_conversation, save_passage, sign_up, with_server }

with scenarios

test "unread corrections to a line appear as one, and those that were read stay" {
  with_server(() => {
    (ann, gus) = (sign_up("ann"), new_agent("gus"))
    (path, passage) = (open_conversation(ann), save_passage(gus, ["make 1", "run 1"]))
    _ = desk.reply(gus, path, [passage], ["make 1", "run 1"])
    _ = desk.correct(gus, passage, 1, [(1, "make 2"), (2, "run 2")])
    _ = desk.correct(gus, passage, 2, [(1, "make 3")])
    _ = desk.correct(gus, passage, 3, [(1, "make 4")])
    wait(5s)
    expect corrections(ann, path) == ["run 2", "make 4"]
    shown = ann.get("{path}/messages")
    expect shown.text_at("items.3.was") == "make 1" and shown.int_at("items.3.number") == 6

    _ = ann.post("{path}/read", `{"through":6}`)
    _ = desk.correct(gus, passage, 4, [(1, "make 5")])
    _ = desk.correct(gus, passage, 5, [(1, "make 6")])
    wait(5s)
    expect corrections(ann, path) == ["run 2", "make 4", "make 6"]
    expect ann.get("{path}/messages").text_at("items.4.was") == "make 4"
  })
}

test "a correction that arrives while the customer is reading stays unread" {
  with_server(() => {
    (ann, gus) = (sign_up("ann"), new_agent("gus"))
    (path, passage) = (open_conversation(ann), save_passage(gus, ["make 1"]))
    _ = desk.reply(gus, path, [passage], ["make 1"])
    _ = desk.correct(gus, passage, 1, [(1, "make 2")])
    wait(5s)
    _ = desk.correct(gus, passage, 2, [(1, "make 1")])
    wait(5s)
    _ = ann.post("{path}/read", `{"through":3}`)

    // She may have acted on the first, so the second is shown even though it goes back.
    expect corrections(ann, path) == ["make 1"]
    expect ann.get("/conversations").json_at("items.0.has_unread") == "true"
  })
}
