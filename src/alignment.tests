// Lines are separated by "|". Each one's fate is shown as =N if it was kept as the reply's line N,
// as ~N if it was edited into that line, and as - if it was removed.
fn fates(passage: Str, reply: Str) -> Text {
  var details = Details()
  details["user"] = "ann"
  draft = passage.split('|').map(text => SourceLine(Line.parse(text), details))
  shown = align(draft, reply.split('|').list()).map(fate => {
    kept = fate.kept.map(at => "={at + 1}") else ""
    places = kept + fate.edits.map(at => "~{at + 1}").join("")
    if places.is_empty() { "-" } else { places }
  })

  shown.join(" ")
}

test "lines are followed through trimming, moving and the agent's own words" {
  expect fates(`cd /home/{{user}}||make|sbatch job.sh`, "Hello|cd /home/ann|sbatch job.sh")
    == "=2 - - =3"

  expect fates("sinfo|squeue|sacct", "sacct|sinfo|squeue") == "=2 =3 =1"
  expect fates("make", "") == "-"
}

test "a removed line isn't mistaken for one that was sent" {
  expect fates("sbatch -p cpu job.sh|sbatch -p gpu job.sh", "sbatch -p gpu job.sh") == "- =1"
  expect fates(`ls /home/{{user}}`, "Hi ann,") == "-"
  expect fates("sbatch --mem=4 job.sh", "Your job is in the queue.") == "-"
}

test "any change to a line is an edit" {
  expect fates(
    "sbatch --mem=4 job.sh",
    each(
      "sbatch --mem=4 -t 10 job.sh",
      "  sbatch --mem=4 job.sh",
      "SBATCH --MEM=4 JOB.SH",
      "sbatch --mem=4",
      "cd work && sbatch --mem=4 job.sh && squeue --me --long",
    ),
  ) == "~1"

  expect fates(`cd /home/{{user}}`, "cd /home/bo") == "~1"
  expect fates(`ssh {{name}}@{{host}}`, "ssh ann@login1") == "~1"
  expect fates("]]", "  ]]") == "~1"
  expect fates("请先加载模块", "请先加载这个模块") == "~1"
  expect fates("cd work|make all", "cd work; make all") == "~1 ~1"
}

test "a line that was split or copied is followed to each of its places" {
  expect fates("sbatch --mem=4 job.sh", "sbatch --mem=4 \\|  job.sh") == "~1~2"
  expect fates("sbatch --mem=4 a.sh", "sbatch --mem=4 a.sh|Then|sbatch --mem=4 b.sh") == "=1~3"
  expect fates("make", "make|Then|make") == "~1~3"
}

test "a command is followed out of a long line into the agent's own sentence" {
  passage = "Once everything has been compiled and copied over, submit it by sbatch --mem=4"
  expect fates(passage, "As we said on the phone, you could try sbatch --mem=4 today") == "~1"
}

test "a repeated line counts as kept only if it's clear which copy is which" {
  passage = "cd a|make|ls a|cd b|make|ls b"
  expect fates(passage, passage) == "=1 =2 =3 =4 =5 =6"
  expect fates(passage, "cd b|make|ls b") == "- ~2 - =1 ~2 =3"
  expect fates(passage, "cd b|make|ls b|cd a|make|ls a") == "=4 ~5~2 =6 =1 ~2~5 =3"
  expect fates(passage, "cd a|make -j|ls a|cd b|make|ls b") == "=1 ~2~5 =3 =4 ~5 =6"
}

test "a repeated line is kept only while the nearest line drafted once is intact on each side" {
  passage = "cd a|sync|make|ls a|cd b|sync|make|ls b"
  expect fates(passage, "cd a|sync|make|ls a|Next|cd b|sync|make|ls b") == "=1 =2 =3 =4 =6 =7 =8 =9"
  expect fates(passage, "cd a|sync|make|Next|cd b|sync|make") == "=1 ~2~6 ~3~7 - =5 ~6~2 ~3~7 -"
  expect fates(passage, "cd a2|sync|make|ls a|cd b|sync|make|ls b") == "~1 ~2 ~3 =4 =5 =6~2 =7~3 =8"
  expect not fates(passage, "cd b/|sync|make|cd a/|sync|make").has('=')
  expect fates("sync|make|sync|make", "sync|make|sync|make") == "=1 =2 =3 =4"
}

test "blank lines and those beyond the nearest one drafted once don't count" {
  expect fates("id|cd a||make|cd b|make||ls|pwd", "cd a|make|cd b|make|ls")
    == "- =1 - =2 =3 =4 - =5 -"
}

test "a line that was drafted once and sent twice still tells copies apart" {
  expect fates("cd a|make|cd b|make|ls", "cd a|make|cd b|make|ls|cd a") == "~1~6 =2 =3 =4 =5"
}

test "a copy of a repeated line is found even if a detail hides its only word" {
  expect fates(`ls{{user}}|ls{{user}}`, "lsann") == "~1 ~1"
}

test "each copy is found, and not one that was kept, even if the line has no anchor either" {
  line = `{{user}}→{{user}}`
  expect fates("a|{line}|b|{line}", "a|ann→ann|c|ann→ann") == "=1 ~2~4 - ~2~4"
  expect fates("a|{line}|b|c|{line}", "a|ann→ann|b|d|ann→ann") == "=1 =2~5 =3 - ~5"
  expect fates(line, "ann→ann|Then|ann→ann") == "~1~3"
}

type Command = make | make_all | run | blank

test "no line that was sent is lost, and no two are kept in one place" (
  drafted: List<Command>,
  sent: List<Command>,
) {
  (texts, reply) = (drafted.map(text_of), sent.map(text_of))
  found = align(texts.map(text => SourceLine(Line.parse(text), Details())), reply)
  removed = Fate { kept: none, edits: [] }
  for i, fate in found {
    if fate.kept is some(at) {
      expect reply[at] == texts[i] and found.count(it => it.kept == fate.kept) == 1
    }

    if texts[i] != "" and reply.has(texts[i]) { expect fate != removed }
    if texts[i] == "run" and not reply.has("run") { expect fate == removed }
  }
}

fn text_of(command: Command) -> Str {
  if command is :blank { "" } else { command.name }
}
