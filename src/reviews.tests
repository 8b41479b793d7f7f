import json { Json }
import tasks
import server/scenarios { TestClient, kill, start, wait }
import ./cases { Case, corrected }
import ./desk { corrections, new_agent, with_server }

with scenarios

fn first_review(agent: TestClient) -> Text { agent.get("/reviews").text_at("items.0.id") }

test "a correction that overlaps an edit goes back to the agent who made it" {
  with_server(() => {
    Case { ann, gus, path, .. } =
      corrected(`cd /home/{{user}}`, "cd /home/ann/run", [(1, `cd /work/{{user}}`)])

    hal = new_agent("hal")
    expect corrections(ann, path).is_empty()
    expect hal.get("/reviews").int_at("items.size") == 0
    expect hal.get("/reviews?all=true").text_at("items.0.agent") == "gus"

    listed = gus.get("/reviews")
    expect ["why", "faulty", "was", "suggested"].map(field => listed.text_at("items.0.{field}"))
      == ["edited", "cd /home/ann", "cd /home/ann/run", "cd /work/ann"]

    id = first_review(gus)
    expect desk.answer(gus, id, "cd /home/ann/run", "cd /home/ann/run").status() == 400
    expect desk.answer(gus, id, "cd /home/ann/run", "cd /work/ann/run").text_at("from") == "gus"
    expect corrections(ann, path) == ["cd /work/ann/run"]
    expect gus.get("/reviews").int_at("items.size") == 0
  })
}

test "a review offers the merged line, which the agent can send" {
  with_server(() => {
    (line, sent) =
      (`To clear old files, run purge {{user}} on a login node.`, `Try "purge ann" today.`)
    Case { ann, gus, path, .. } = corrected(line, sent, [(1, line.replace("purge", "purge --old"))])

    merged = gus.get("/reviews").text_at("items.0.merged")
    expect merged == `Try "purge --old ann" today.` and corrections(ann, path).is_empty()
    expect desk.answer(gus, first_review(gus), sent, merged).status() == 201
    expect corrections(ann, path) == [merged]
  })
}

test "the merged line is null if the agent changed the faulty word" {
  with_server(() => {
    Case { gus, .. } =
      corrected("sbatch --mem=4 job.sh", "sbatch --mem=48 job.sh", [(1, "sbatch --mem=4G job.sh")])
    expect gus.get("/reviews").json_at("items.0.merged") == "null"
  })
}

test "a later correction replaces an open review, and a dismissed one sends nothing" {
  with_server(() => {
    Case { ann, gus, path, passages } = corrected("make 1", "make 1 -j", [(1, "make 2")])
    outdated = first_review(gus)
    _ = desk.correct(gus, passages[0], 2, [(1, "make 3")])
    wait(5s)
    listed = gus.get("/reviews")
    expect listed.int_at("items.size") == 1 and listed.text_at("items.0.suggested") == "make 3"
    expect listed.text_at("items.0.faulty") == "make 1"
    expect desk.answer(gus, outdated, "make 1 -j", "make 2 -j").status() == 404

    expect gus.delete("/reviews/{first_review(gus)}").status() == 204
    expect gus.get("/reviews").int_at("items.size") == 0 and corrections(ann, path).is_empty()
  })
}

test "a correction that needs a new detail waits for the agent, until it's taken back" {
  with_server(() => {
    Case { ann, gus, path, passages } = corrected("quota", "quota", [(1, `quota {{project}}`)])
    expect gus.get("/reviews").text_at("items.0.why") == "needs_detail"
    _ = desk.correct(gus, passages[0], 2, [(1, "quota")])
    wait(5s)
    expect gus.get("/reviews").int_at("items.size") == 0 and corrections(ann, path).is_empty()
  })
}

test "when two lines were joined, one answer can't undo the other unseen" {
  with_server(() => {
    Case { ann, gus, path, .. } = corrected("cd a\nmake", "cd a; make", [(1, "cd b"), (2, "gmake")])
    listed = gus.get("/reviews")
    wordings = ["cd b; make", "cd a; gmake"]
    statuses = simulate(only: [], () => tasks.map_index(2, i => {
      desk.answer(gus, listed.text_at("items.{i}.id"), "cd a; make", wordings[i]).status()
    }))

    expect statuses.sorted() == [201, 409]
    expect gus.get("/reviews").text_at("items.0.merged") == "cd b; gmake"
    was = gus.get("/reviews").text_at("items.0.was")
    expect desk.answer(gus, first_review(gus), was, "cd b; gmake").status() == 201
    expect corrections(ann, path) == ["cd b; gmake"]
  })
}

test "a kept line is corrected at once, and the agent is asked about their copy of it" {
  with_server(() => {
    sent = "sbatch --mem=4 a.sh\nsbatch --mem=4 b.sh"
    Case { ann, gus, path, .. } =
      corrected("sbatch --mem=4 a.sh", sent, [(1, "sbatch --mem=4G a.sh")])
    expect corrections(ann, path) == ["sbatch --mem=4G a.sh"]
    expect gus.get("/reviews").text_at("items.0.was") == "sbatch --mem=4 b.sh"
  })
}

data Listed is Json { agent: Text, line: Int }

// Who wrote the reply, and which line it is, for each review in the reader's own list.
fn own_list(reader: TestClient, limit: Int = 200) -> List<Text> {
  desk.items<Listed>(reader, "/reviews", limit).map(it => "{it.agent} {it.line}")
}

test "a dismissed agent's reviews go to the admin, until they're appointed again" {
  with_server(() => {
    lines = "sbatch --mem=4 job.sh\nmodule load gcc"
    sent = "sbatch --mem=4 run.sh\nmodule load gcc cuda"
    Case { ann, gus, path, passages } = corrected(lines, sent, [(1, "sbatch --mem=4G job.sh")])
    (boss, hal) = (desk.log_in("boss"), new_agent("hal"))
    expect own_list(boss).is_empty()
    expect boss.delete("/agents/gus").status() == 204
    _ = desk.correct(hal, passages[0], 2, [(2, "module load gcc/13")])
    wait(5s)
    expect own_list(boss) == ["gus 1", "gus 2"] and own_list(boss, limit: 1) == ["gus 1", "gus 2"]

    kill()
    start([])
    expect own_list(boss) == ["gus 1", "gus 2"] and own_list(hal).is_empty()

    fixed = "sbatch --mem=4G run.sh"
    expect desk.answer(boss, first_review(boss), "sbatch --mem=4 run.sh", fixed).status() == 201
    expect corrections(ann, path) == [fixed]
    expect boss.put("/agents/gus", "").status() == 204
    expect own_list(gus) == ["gus 2"] and own_list(boss).is_empty()
  })
}

test "an agent can answer a review by withdrawing the line, with a reason of their own" {
  with_server(() => {
    sent = "sbatch --mem=4 run.sh"
    case = cases.replied(["sbatch --mem=4 job.sh"], sent)
    fix =
      `{"version":1,"reason":"Wrong unit.","lines":[{"line":1,"text":"sbatch --mem=4G job.sh"}]}`
    expect case.gus.post("/passages/{case.passages[0]}/corrections", fix).status() == 201
    wait(5s)

    reason = "Don't run this."
    answer = json.object().put("was", sent).put("now", "").put("reason", reason).finish()
    expect case.gus.post("/reviews/{first_review(case.gus)}/send", answer).status() == 201
    expect case.shown()
      == [desk.Correction { reply: 2, line: 1, was: sent, now: "", reason, from: "gus" }]
    expect case.reviews().is_empty()
  })
}
