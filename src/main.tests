import server/access_test { Customer }
import server/request_search
import server/scenarios { anonymous, wait }
import server/two_worlds
import ./desk { log_in, new_agent, open_conversation, save_passage, sign_up, with_server }

// These tests find each route by themselves, starting from what this sends.
fn set_up_customer(name: Str) -> Customer {
  (owner, spare) = (sign_up(name), log_in(name))
  agent = new_agent(if name == access_test.names[0] { "gus" } else { "hal" })
  passage = save_passage(agent, [`cd /home/{{user}}`, "make"])
  path = open_conversation(owner)
  _ = agent.post("/passages/{passage}/draft", `{"details":{"user":"someone","project":"astro"}}`)
  _ = desk.reply(agent, path, [passage], ["cd /home/{name}", "make -j"], [("user", name)])
  _ = desk.correct(agent, passage, 1, [(1, `cd /work/{{user}}`), (2, "make all")])
  wait(1s)
  _ = desk.answer(agent, agent.get("/reviews").text_at("items.0.id"), "make -j", "make -j all")
  _ = desk.correct(agent, passage, 2, [(2, "make install")])
  wait(1s)
  _ = agent.delete("/reviews/{agent.get("/reviews").text_at("items.0.id")}")
  _ = desk.correct(agent, passage, 3, [(2, "make check")])
  _ = desk.reword(agent, passage, 4, [(1, `cd /work/{{user}}/`)])
  wait(1s)
  _ = owner.post("{path}/read", `{"through":1}`)
  Customer {
    people: [owner],
    staff: [log_in("boss"), agent],
    staff_only: ["/agents/*", "/passages/*", "/reviews/*", "/conversations/:id/replies"],
    leavers: [(spare, spare.new_request("POST", "/logout", ""))],
  }
}

test "each route keeps customers apart" with scenarios {
  set_time_limit(5m)
  access_test.run(with_server, set_up_customer)
}

test "no sequence of requests breaks a rule" (seed: request_search.Seed) with scenarios {
  set_time_limit(5m)
  request_search.run(with_server, seed, set_up_customer)
}

// Bo was sent the same passage, and has a correction and a review of his own.
test "another customer can't tell what's in a conversation" with scenarios {
  set_time_limit(5m)
  two_worlds.run(with_server, worlds => {
    (ann, bo, gus) = (sign_up("ann"), sign_up("bo"), new_agent("gus"))
    passage = save_passage(gus, [`cd /home/{{user}}`, "make"])
    (for_ann, for_bo) = (open_conversation(ann), open_conversation(bo))
    _ = desk.reply(gus, for_bo, [passage], ["cd /home/bo", "make -j"], [("user", "bo")])
    _ = worlds.secretly_either(
      owner: ann,
      outsiders: [bo, anonymous()],
      () => desk.reply(gus, for_ann, [passage], ["cd /home/alpha", "make"], [("user", "alpha")]),
      () => desk.reply(gus, for_ann, [passage], ["cd /home/omega", "make"], [("user", "omega")]),
    )

    _ = desk.correct(gus, passage, 1, [(1, `cd /work/{{user}}`), (2, "make all")])
    wait(5s)
  })
}

test "another customer can't tell that a message was added to a conversation" with scenarios {
  set_time_limit(5m)
  two_worlds.run(with_server, worlds => {
    (ann, bo) = (sign_up("ann"), sign_up("bo"))
    (path, _) = (open_conversation(ann), open_conversation(bo))
    _ = worlds.secretly(
      owner: ann,
      outsiders: [bo, anonymous()],
      () => ann.post("{path}/messages", `{"text":"My password is in the log."}`),
    )

    _ = bo.post("{path}/read", `{"through":2}`)
  })
}
