import server/scenarios
import ./desk { new_agent, open_conversation, save_passage, sign_up, with_server }

with scenarios

test "a reply is aligned with each passage that it combines" {
  with_server(() => {
    (ann, gus) = (sign_up("ann"), new_agent("gus"))
    build = save_passage(gus, [`cd /home/{{user}}`, "", "module load gcc", "make all"])
    run = save_passage(gus, ["sbatch job.sh"])
    path = open_conversation(ann)
    lines = ["Hi Ann,", "cd /home/ann", "make -j8 all", "sbatch job.sh"]
    sent = desk.reply(gus, path, [build, run], lines, [("user", "ann")])

    expect sent.json_at("sources.0.kept") == "[1]" and sent.json_at("sources.1.kept") == "[1]"
    expect sent.json_at("sources.0.removed") == "[3]" and sent.json_at("sources.0.edited") == "[4]"
    expect ann.get("{path}/messages").text_at("items.1.text") == lines.join("\n")
  })
}

test "a reply that is too long, or has an unknown source or none stated, isn't sent" {
  with_server(() => {
    (ann, gus) = (sign_up("ann"), new_agent("gus"))
    path = open_conversation(ann)
    expect desk.reply(gus, path, ["nothing"], ["make"]).status() == 400
    expect gus.post("{path}/replies", `{"text":"make"}`).status() == 400
    expect desk.reply(gus, path, [], List.filled(1_001, "a")).status() == 400
    expect desk.reply(gus, "/conversations/nothing", [], ["make"]).status() == 404
    expect ann.get("{path}/messages").int_at("items.size") == 1
  })
}

test "a reply that was drafted before a correction isn't sent" {
  with_server(() => {
    (ann, gus) = (sign_up("ann"), new_agent("gus"))
    (path, passage) = (open_conversation(ann), save_passage(gus, ["make"]))
    _ = desk.correct(gus, passage, 1, [(1, "make all")])
    expect desk.reply(gus, path, [passage], ["make"]).text_at("error") == "passage_changed"
    expect ann.get("{path}/messages").int_at("items.size") == 1
    expect desk.reply(gus, path, [passage], ["make all"], version: 2).status() == 201
  })
}
