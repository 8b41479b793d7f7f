import server/scenarios
import ./cases
import ./desk { new_agent, open_conversation, save_passage, sign_up, with_server }

with scenarios

test "a reply is aligned with each passage that it combines" {
  with_server(() => {
    (ann, gus) = (sign_up("ann"), new_agent("gus"))
    build = save_passage(gus, [`cd /home/{{user}}`, "", "module load gcc", "make all"])
    run = save_passage(gus, ["sbatch job.sh"])
    path = open_conversation(ann)
    lines = ["Hi Ann,", "cd /home/ann", "make -j8 all", "sbatch job.sh"]
    sent = desk.reply(gus, path, [build, run], lines, [("user", "ann")])

    expect sent.json_at("sources.0.kept") == "[1]" and sent.json_at("sources.1.kept") == "[1]"
    expect sent.json_at("sources.0.removed") == "[3]" and sent.json_at("sources.0.edited") == "[4]"
    expect ann.get("{path}/messages").text_at("items.1.text") == lines.join("\n")
  })
}

test "a reply that is too long, or has an unknown source or none stated, isn't sent" {
  with_server(() => {
    (ann, gus) = (sign_up("ann"), new_agent("gus"))
    path = open_conversation(ann)
    expect desk.reply(gus, path, ["nothing"], ["make"]).status() == 400
    expect gus.post("{path}/replies", `{"text":"make"}`).status() == 400
    expect desk.reply(gus, path, [], List.filled(1_001, "a")).status() == 400
    expect desk.reply(gus, "/conversations/nothing", [], ["make"]).status() == 404
    expect ann.get("{path}/messages").int_at("items.size") == 1
  })
}

test "a reply that was drafted before a correction isn't sent" {
  with_server(() => {
    (ann, gus) = (sign_up("ann"), new_agent("gus"))
    (path, passage) = (open_conversation(ann), save_passage(gus, ["make"]))
    _ = desk.correct(gus, passage, 1, [(1, "make all")])
    expect desk.reply(gus, path, [passage], ["make"]).text_at("error") == "passage_changed"
    expect ann.get("{path}/messages").int_at("items.size") == 1
    expect desk.reply(gus, path, [passage], ["make all"], version: 2).status() == 201
  })
}

test "a reply that repeats its idempotency key is sent and corrected once, even after a restart" {
  with_server(() => {
    case = cases.saved(["make"])
    keyed = case.gus.with_header("idempotency-key", "first-reply")
    for restarts in [false, false, true] {
      if restarts {
        scenarios.kill()
        scenarios.start([])
      }

      sent = desk.reply(keyed, case.path, case.passages, ["make"])
      expect sent.status() == 201 and sent.int_at("number") == 2
    }

    case.correct([(1, "make all")])
    expect desk.items<desk.Typed>(case.ann, "{case.path}/messages").map(it => it.type)
      == ["question", "reply", "correction"]
  })
}

test "a reply with CR LF has its lines kept, and is corrected without any CR" {
  with_server(() => {
    case = cases.saved([`cd /home/{{user}}` + "\nmake"])
    text = "Hi Ann,\r\ncd /home/ann\r\nmake\r\n"
    expect case.reply(text).json_at("sources.0.kept") == "[1,2]"
    case.correct([(1, `cd /work/{{user}}`)])
    expect case.shown().map(it => (it.line, it.was, it.now))
      == [(2, "cd /home/ann", "cd /work/ann")]
    expect case.ann.get("{case.path}/messages").text_at("items.1.text") == text
  })
}
