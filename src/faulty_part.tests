// Only `user` went out in a kept line, and `group` wasn't filled in.
fn part_of(faulty: Str, fixed: Str) -> FaultyPart? {
  details: Details =
    Map.of_pairs([("user", "ann"), ("project", "astro"), ("team", "astro"), ("lead", "Dr. Lee")])

  tracked = Tracking { details, confirmed: ["user"], traces: [] }
  find(tracked, faulty.lines().map(Line.parse), fixed.lines().map(Line.parse))
}

fn swap_in(faulty: Str, fixed: Str) -> Text {
  part = part_of(faulty, fixed) else return "nothing"
  "{part.text} -> {part.replacement?.text else "ask"}"
}

test swap_in {
  "Aa. Bb. Cc.", "Aa. Xx. Cc."             => "Bb. -> Xx."
  "Aa.  Bb. Cc.", "Xx. Bb.\tYy."           => "Aa.  Bb. Cc. -> Xx. Bb.\tYy."
  "  Aa. Bb. ", "  Aa.  Xx. Yy."           => "Bb. -> Xx. Yy."
  `Aa. Run {{user}}.`, `Aa. Try {{user}}.` => "Run ann. -> Try ann."
  "Aa. Cc.", "Aa. Bb. Cc."                 => "nothing"
  "Aa. Bb.", "  Aa.\nBb."                  => "nothing"
  "Aa. Bb. Cc.", "Aa. Cc."                 => "Bb. -> ask"
  "Aa. Aa.", "Aa."                         => "Aa. -> ask"
  "Aa. Bb.", ""                            => "Aa. Bb. -> ask"
  "Aa. Bb.", "Aa.\nXx."                    => "Bb. -> ask"
  "Aa.\nBb.", "Aa. Xx."                    => "Bb. -> ask"
  " Aa. Bb.", "\tAa. Xx."                  => "Bb. -> ask"
  "Not Bb. Bb.", "Not Bb. Xx."             => "Bb. -> ask"
}

fn has_details(faulty: Str, fixed: Str) -> Bool {
  (part_of(faulty, fixed)?.replacement else panic("it has a replacement")).has_every_detail
}

test has_details {
  "Run it.", `Run {{user}}.`                                      => true
  `Run {{project}}.`, `Try {{project}}.`                          => true
  `See {{project}}. Run it.`, `See {{project}}. Try it.`          => true
  `See {{project}}. Run it.`, `See {{project}}. Run {{project}}.` => false
  "Run astro.", `Try {{project}}.`                                => false
  `Run {{team}}.`, `Try {{project}}.`                             => false
  `Run {{group}}.`, `Try {{group}}.`                              => false
  `Ask {{lead}} now.`, `Ask {{lead}} soon.`                       => true
  `Ask {{lead}} now.`, `Ask {{lead}} if {{lead}} is in.`          => false
}
