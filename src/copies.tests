// What happens when a line is in a reply, or in its passages, more than once.
import server/scenarios
import ./cases { Case, corrected, replied }
import ./desk { Source, with_server }
import ./template { Details, Line }
import ./tracking

// The number in its reply of each line that's waiting for the agent.
fn Case.lines_asked(self) -> List<Int> { @reviews().map(it => it.line).sorted() }

test "one job's steps aren't corrected with another's details" with scenarios {
  with_server(() => {
    case = cases.saved(["module purge\nmodule load gcc\n" + `sbatch {{job}}`])
    jobs: List<Text> = ["a.sh", "b.sh"]
    sources = jobs.map(job => Source {
      passage: case.passages[0],
      version: 1,
      details: Map.of_pairs([("job", job)]),
    })

    steps = jobs.reversed().map(job => "module purge\nmodule load gcc\nsbatch {job}")
    _ = desk.reply_from(case.gus, case.path, sources, steps.join("\n"))
    case.correct([(1, `module purge; check {{job}}`)])
    expect case.told().is_empty() and Set.of(case.lines_asked()) == Set.of([1, 4])
  })
}

test "a removed line isn't corrected because its twin was sent twice" with scenarios {
  with_server(() => {
    for_gpu = "For a GPU:\nmodule purge\nmake"
    case = replied(["On the login nodes:\nmodule purge\nmake", for_gpu], "{for_gpu}\n{for_gpu}")
    case.correct([(3, "nice make")])
    expect case.told().is_empty()
  })
}

// Sends `sent`, which was made from `lines`, and then corrects the passage's line with that number.
fn asked_after(lines: [Str], sent: [Str], faulty: Int) -> List<Int> {
  corrected(lines.join("\n"), sent.join("\n"), [(faulty, "Something better")]).lines_asked()
}

test "the agent is asked about each copy of a command that a sentence also has" with scenarios {
  with_server(() => {
    lines: [Str] = ["Never run make clean as root.", "make clean"]
    expect asked_after(lines, lines + ["Then, in the other folder:", "make clean"], 2) == [2, 4]
  })
}

test "the agent is asked about an exact copy, and not just a line that's like it" with scenarios {
  with_server(() => {
    lines: [Str] = ["cd a", "make clean", "cd b", "make clean"]
    expect asked_after(lines, ["cd a", "cd b", "make clean -n", "Then:", "make clean"], 4) == [3, 5]
  })
}

test "a removed line doesn't hide the agent's copy of a kept one" with scenarios {
  with_server(() => {
    lines: [Str] = ["sbatch --mem=4 a.sh", "sbatch --help"]
    expect asked_after(lines, ["sbatch --mem=4 a.sh", "sbatch --mem=4 b.sh"], 1) == [2]
  })
}

const hello: [Str] = ["Thanks for writing."]
const build: [Str] = ["module load gcc", "make"]
const on_cpu: [Str] = ["For a CPU job:", "module load gcc", "make"]
const on_gpu: [Str] = ["For a GPU job:", "module load gcc", "make"]
const bye: [Str] = ["Write again if it fails."]

// The lines that the customer was told to change, and those that the agent is asked about.
data Reached { told: List<Int>, asked: List<Int> }

// Sends `sent`, which was made from `named`, and then corrects line 2 of the passage `faulty`.
fn reached(named: [[Str]], sent: [Str], faulty: [Str], wording: Text) -> Reached {
  texts = named.map(lines => lines.join("\n"))
  case = replied(texts.map(text => text[..]), sent.join("\n"))
  case.correct([(2, wording)], named.find(faulty) else panic("it's one of those named"))
  Reached { told: case.shown().map(it => it.line), asked: case.lines_asked() }
}

test "a passage that was swapped or removed isn't taken for another with a new heading"
    with scenarios {
  (first, second) =
    each(("GPU first:", "Or on a CPU:"), ("For your first CPU job:", "And for the second:"))

  with_server(() => {
    sent = hello + [first] + build + [second] + build + bye
    expect reached([hello, on_cpu, on_gpu, bye], sent, on_gpu, "module load nvhpc")
      == Reached { told: [], asked: [3, 6] }
  })
}

test "the agent's own lines don't stop a repeated line from being corrected" with scenarios {
  with_server(() => {
    sent = ["Hi Ann,"] + on_cpu + ["That's the first."] + on_gpu
    expect reached([on_cpu, on_gpu], sent, on_gpu, "module load nvhpc")
      == Reached { told: [7], asked: [] }
  })
}

test "a change to the next passage's heading sends a repeated line to the agent" with scenarios {
  with_server(() => {
    sent = on_cpu + ["For your GPU job:"] + build
    expect reached([on_cpu, on_gpu], sent, on_cpu, "module load gcc/13")
      == Reached { told: [], asked: [2, 5] }
  })
}

// The tests below make replies from three passages. Each has a line of its own among common ones,
// and the tests remember where each line that's sent came from.
type Common = purge | load | make
type FewCommon = List<Common> where it.size <= 2
data Saved { above: FewCommon, below: FewCommon }
type Name = cpu | gpu | bigmem

fn Saved.lines(self, name: Name) -> List<Text> {
  @above.map(it => Text(it.name)) + ["sbatch -p {name.name}"] + @below.map(it => Text(it.name))
}

type Pick = Int where 0 <= it <= 2
type Names = List<Name> where 1 <= it.size <= 3
type Picks = List<Pick> where it.size <= 4

test "a line is kept only where it went, however passages are moved, dropped or repeated" (
  saved: [Saved; 3],
  named: Names,
  picks: Picks,
  has_remarks: Bool,
) {
  sources = named.map(name => tracking.Source {
    lines: saved[Int(name)].lines(name).map(text => Line.parse(text)),
    details: Details(),
  })

  sent = each(named, named.reversed(), picks.map(pick => named[pick % named.size]))
  var reply = List<Text>(), origins = List<(Name, Int)?>()
  for name in sent {
    for i, text in saved[Int(name)].lines(name) {
      reply.push(text)
      origins.push((name, i))
    }

    if has_remarks {
      reply.push("Let me know.")
      origins.push(none)
    }
  }

  for s, tracked in tracking.track(sources, reply.join("\n")) {
    kept = tracked.traces.filter(trace => not trace.is_edited)
    for trace in kept {
      expect origins[trace.line - 1] == some((named[s], Int(trace.span.start)))
    }

    // There's no doubt about passages that were sent as they were drafted.
    if sent == named and Set.of(named).size == named.size {
      expect kept.size == sources[s].lines.size
    }
  }
}

type Treatment = keep | reword | remove

// Each passage is named once, since otherwise it has no line that tells it from the others.
test "a line is kept only where it went, whatever is done to the lines that tell passages apart" (
  saved: [Saved; 3],
  treatments: [Treatment; 3],
  picks: Picks,
) {
  sources = Name.all.map(name => tracking.Source {
    lines: saved[Int(name)].lines(name).map(text => Line.parse(text)),
    details: Details(),
  })

  var reply = List<Text>(), origins = List<(Int, Int)>()
  for s in each<List<Int>>([0, 1, 2], [0, 2, 1], [1, 0, 2], picks.map(pick => Int(pick))) {
    for i, text in saved[s].lines(Name.all[s]) {
      treatment: Treatment = if i == saved[s].above.size { treatments[s] } else { :keep }
      if treatment is :remove { continue }
      reply.push(if treatment is :reword { "{text} -t 10" } else { text })
      origins.push((s, i))
    }
  }

  for s, tracked in tracking.track(sources, reply.join("\n")) {
    for trace in tracked.traces.filter(it => not it.is_edited) {
      expect origins[trace.line - 1] == (s, Int(trace.span.start))
    }
  }
}

type Word = sbatch | mem | time | gpu | job | help
type Command = List<Word> where 1 <= it.size <= 5
type Commands = List<Command> where 1 <= it.size <= 4

fn text_of(command: [Word]) -> Text { command.map(word => word.name).join(" ") }

// How many words the two have in common, or 0 if they aren't alike by NOTES.md's rule.
fn likeness_of(drafted: [Word], sent: [Word]) -> Int {
  (own, theirs) = (Set.of(drafted), Set.of(sent))
  shared = own.intersection(theirs).size
  runs = List.filled_by(max(drafted.size - 2, 0), i => text_of(drafted[i..i + 3]))
  has_a_run = runs.any(run => text_of(sent).contains(run))
  if 2 * shared >= own.size or 2 * shared > theirs.size or has_a_run { shared } else { 0 }
}

test "a line that wasn't kept counts for the one that it's most like, and for none that it's unlike" (
  drafted: Commands,
  own_lines: Commands,
  kept_count: Pick,
) {
  sent = drafted.first_items(kept_count) + own_lines
  lines = drafted.map(command => Line.parse(text_of(command)))
  source = tracking.Source { lines, details: Details() }
  traces = tracking.track([source], sent.map(command => text_of(command)).join("\n"))[0].traces
  for at, command in sent {
    here = traces.filter(trace => trace.line == at + 1)
    if here.any(trace => not trace.is_edited) { continue }
    counted = here.map(trace => likeness_of(drafted[trace.span.start], command))
    likeliest = drafted.map(line => likeness_of(line, command)).max() else 0
    expect (counted.max() else 0) == likeliest and not counted.has(0)
  }
}
