import server/scenarios { wait }
import ./cases
import ./desk { new_agent, open_conversation, save_passage, sign_up, with_server }

test "agents see who received a mistake, and what was done for each" with scenarios {
  with_server(() => {
    gus = new_agent("gus")
    passage = save_passage(gus, ["sinfo", "sbatch --mem=4"])
    sent = [
      ("ann", "sbatch --mem=4"),
      ("bo", "sbatch --mem=8"),
      ("cy", "sbatch --mem=4G"),
      ("di", "sinfo"),
    ]

    for (name, text) in sent {
      _ = desk.reply(gus, open_conversation(sign_up(name)), [passage], [text])
    }

    _ = desk.correct(gus, passage, 1, [(2, "sbatch --mem=4G")])
    wait(5s)

    listed = gus.get("/passages/{passage}/recipients")
    found = List.filled_by(listed.int_at("items.size"), i => {
      "{listed.text_at("items.{i}.customer")} {listed.text_at("items.{i}.outcome")}"
    })

    expect found.sorted() == ["ann sent", "bo returned_to_agent", "cy already_right"]
    expect gus.get("/passages/nothing/recipients").status() == 404
  })
}

test "the latest correction's recipients come first, in pages of 1 to 200" with scenarios {
  with_server(() => {
    case = cases.replied(["make 1"], "make 1")
    for text in ["make 2", "make 3", "make 4"] { case.correct([(1, text)]) }
    expect case.recipients().map(it => it.version) == [4, 3, 2]

    path = "/passages/{case.passages[0]}/recipients"
    expect [0, 1, 200, 201].map(limit => case.gus.get("{path}?limit={limit}").status())
      == [400, 200, 200, 400]
  })
}
