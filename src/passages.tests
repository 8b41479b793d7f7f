import tasks
import server/scenarios
import ./desk { new_agent, save_passage, with_server }

with scenarios

test "an agent saves a passage, and drafts a reply from it" {
  with_server(() => {
    gus = new_agent("gus")
    id = save_passage(gus, [`Hi {{user}},`, `sbatch -A {{project}} job.sh`])
    expect gus.get("/passages").text_at("items.0.id") == id

    shown = gus.get("/passages/{id}")
    expect shown.json_at("lines.0") == `{"line":1,"text":"Hi {{user}},"}`
    expect shown.json_at("details") == `["user","project"]`

    drafted = gus.post("/passages/{id}/draft", `{"details":{"user":"Ann"}}`)
    expect drafted.text_at("text") == "Hi Ann,\n" + `sbatch -A {{project}} job.sh`
    expect drafted.json_at("missing") == `["project"]`
    expect gus.post("/passages/{id}/draft", `{"details":{"user":"A\nB"}}`).status() == 400
    expect gus.get("/passages/nothing").status() == 404
  })
}

test "a passage that's empty or too large is refused" {
  with_server(() => {
    gus = new_agent("gus")
    cases: List<(Text, Int)> = [
      (" \n", 400),
      ("a".repeat(10_000), 201),
      ("a".repeat(10_001), 400),
      ("a\n".repeat(200), 201),
      ("a\n".repeat(201), 400),
      (`{{a}}`.repeat(100), 201),
      (`{{a}}`.repeat(101), 400),
    ]

    for (text, status) in cases {
      body = json.object().put("title", "Jobs").put("text", text).finish()
      expect gus.post("/passages", body).status() == status
    }
  })
}

test "a correction makes a new version" {
  with_server(() => {
    gus = new_agent("gus")
    id = save_passage(gus, ["make", "rm -r src", "sbatch job.sh"])
    expect desk.correct(gus, id, 1, [(2, ""), (1, "module load gcc\nmake")]).int_at("version") == 2
    drafted = gus.post("/passages/{id}/draft", `{}`)
    expect drafted.text_at("text") == "module load gcc\nmake\nsbatch job.sh"
  })
}

test "a correction or a rewording has to change lines that the passage has, within its size" {
  with_server(() => {
    gus = new_agent("gus")
    id = save_passage(gus, ["make", "", "sbatch job.sh"])
    cases: List<(List<(Int, Text)>, Text)> = [
      ([(0, "a")], "no_such_line"),
      ([(2, "a")], "no_such_line"),
      ([(4, "a")], "no_such_line"),
      ([(1, "a"), (1, "b")], "repeated_line"),
      ([(1, "make")], "unchanged_line"),
      ([(1, "a\n".repeat(199))], "passage_too_large"),
    ]

    for (lines, code) in cases {
      refused = desk.correct(gus, id, 1, lines)
      expect refused.text_at("error") == code
      expect desk.reword(gus, id, 1, lines).body == refused.body
    }

    expect gus.get("/passages/{id}").int_at("version") == 1
  })
}

test "of two agents who correct the same version at once, one is told that it changed" {
  with_server(() => {
    agents = [new_agent("gus"), new_agent("hal")]
    id = save_passage(agents[0], ["make"])
    statuses = simulate(only: [], () => tasks.map_index(2, i => {
      desk.correct(agents[i], id, 1, [(1, "make -j{i}")]).status()
    }))

    expect statuses.sorted() == [201, 409]
  })
}

test "of a rewording and a correction that are made at once, one is told that it changed" {
  with_server(() => {
    (gus, hal) = (new_agent("gus"), new_agent("hal"))
    id = save_passage(gus, ["make"])
    statuses = simulate(only: [], () => tasks.map_index(2, i => match i {
      0 => desk.reword(gus, id, 1, [(1, "make .")]).status()
      else => desk.correct(hal, id, 1, [(1, "make all")]).status()
    }))

    expect statuses.sorted() == [201, 409]
  })
}
