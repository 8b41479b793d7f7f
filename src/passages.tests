import server/scenarios
import ./desk { new_agent, save_passage, with_server }

with scenarios

test "an agent saves a passage, and drafts a reply from it" {
  with_server(() => {
    gus = new_agent("gus")
    id = save_passage(gus, [`Hi {{user}},`, `sbatch -A {{project}} job.sh`])
    expect gus.get("/passages").text_at("items.0.id") == id

    shown = gus.get("/passages/{id}")
    expect shown.json_at("lines.0") == `{"line":1,"text":"Hi {{user}},"}`
    expect shown.json_at("details") == `["user","project"]`

    drafted = gus.post("/passages/{id}/draft", `{"details":{"user":"Ann"}}`)
    expect drafted.text_at("text") == "Hi Ann,\n" + `sbatch -A {{project}} job.sh`
    expect drafted.json_at("missing") == `["project"]`
    expect gus.post("/passages/{id}/draft", `{"details":{"user":"A\nB"}}`).status() == 400
    expect gus.get("/passages/nothing").status() == 404
  })
}

test "a passage that's empty or too large is refused" {
  with_server(() => {
    gus = new_agent("gus")
    cases: List<(Text, Int)> = [
      (" \n", 400),
      ("a".repeat(10_000), 201),
      ("a".repeat(10_001), 400),
      ("a\n".repeat(200), 201),
      ("a\n".repeat(201), 400),
      (`{{a}}`.repeat(100), 201),
      (`{{a}}`.repeat(101), 400),
    ]

    for (text, status) in cases {
      body = json.object().put("title", "Jobs").put("text", text).finish()
      expect gus.post("/passages", body).status() == status
    }
  })
}
