// What happens when a line is in a reply, or in its passages, more than once.
import server/scenarios { TestClient, wait }
import ./desk {
  Source, corrections, new_agent, open_conversation, save_passage, sign_up, with_server,
}

// The number in its reply of each line that's waiting for the agent.
fn asked_about(agent: TestClient) -> List<Int> {
  listed = agent.get("/reviews")
  List.filled_by(listed.int_at("items.size"), i => listed.int_at("items.{i}.line")).sorted()
}

test "one job's steps aren't corrected with another's details" with scenarios {
  with_server(() => {
    (ann, gus) = (sign_up("ann"), new_agent("gus"))
    passage = save_passage(gus, ["module purge", "module load gcc", `sbatch {{job}}`])
    path = open_conversation(ann)
    jobs: List<Text> = ["a.sh", "b.sh"]
    sources = jobs.map(job => Source { passage, version: 1, details: Map.of_pairs([("job", job)]) })
    steps = jobs.reversed().map(job => "module purge\nmodule load gcc\nsbatch {job}")
    _ = desk.reply_from(gus, path, sources, steps.join("\n"))
    _ = desk.correct(gus, passage, 1, [(1, `module purge; check {{job}}`)])
    wait(5s)
    expect corrections(ann, path).is_empty() and Set.of(asked_about(gus)) == Set.of([1, 4])
  })
}

test "a removed line isn't corrected because its twin was sent twice" with scenarios {
  with_server(() => {
    (ann, gus) = (sign_up("ann"), new_agent("gus"))
    for_gpu: [Str] = ["For a GPU:", "module purge", "make"]
    passages = [
      save_passage(gus, ["On the login nodes:", "module purge", "make"]),
      save_passage(gus, for_gpu),
    ]

    path = open_conversation(ann)
    _ = desk.reply(gus, path, passages, for_gpu + for_gpu)
    _ = desk.correct(gus, passages[0], 1, [(3, "nice make")])
    wait(5s)
    expect corrections(ann, path).is_empty()
  })
}
