fn split(text: Str) -> Text { sentences(text).all().join("|") }

test split {
  "One. Two!  Three?\tFour"       => "One.|Two!|Three?|Four"
  " \tOne.  Two. \t"              => "One.|Two."
  "one \n\n  two. Three"          => "one|two.|Three"
  "Run a.sh. Then wait... Or not" => "Run a.sh.|Then wait...|Or not"
  "Voilà. Écrivez-nous. Да"       => "Voilà.|Écrivez-nous.|Да"
  "cd . Then go"                  => "cd . Then go"
  "a\n. Then go"                  => "a|. Then go"
  ". Then go"                     => ". Then go"
  "One.Two. three. 4. \"Five\""   => "One.Two. three. 4. \"Five\""
  "One.\u{a0}Two: Three"          => "One.\u{a0}Two: Three"
  " \t"                           => ""
}

table Symbol | text: Str {
  space      | " "
  tab        | "\t"
  newline    | "\n"
  stop       | "."
  question   | "?"
  small      | "é"
  capital    | "É"
}

// Ends a sentence at a stop that has a non-space before it, and spaces and a capital after it. It
// goes a word at a time, and shares no code with `sentences`.
fn plain_sentences(line: Str) -> List<Text> {
  var found = List<Text>(), sentence = "", word = "", gap = ""
  for c in line.chars {
    if c is ' ' | '\t' {
      if not sentence.is_empty() { gap.push_char(c) }
      continue
    }

    if not gap.is_empty() {
      if c == 'É' and word.char_count() > 1 and (word.ends_with(".") or word.ends_with("?")) {
        found.push(replace(edit sentence, ""))
      } else {
        sentence.add(gap)
      }

      (word, gap) = ("", "")
    }

    word.push_char(c)
    sentence.push_char(c)
  }

  if sentence.is_empty() { found } else { found + [sentence] }
}

test "sentences are split as a plain version splits them" (runs: List<[Symbol; 4]>) {
  text = runs.map(run => run.map(symbol => symbol.text).join("")).join("")
  expect split(text) == text.split('\n').list().flat_map(plain_sentences).join("|")
}

test replace_sentences {
  " Hi.\tAa.  Bb. ", "Aa.", "Xx."     => some(" Hi.\tXx.  Bb. ")
  "Hi. Aa. Bb. Bye", "Aa. Bb.", "Xx." => some("Hi. Xx. Bye")
  "Hi. Aa.  Bb.", "Aa. Bb.", "Xx."    => none
  "Hi, Aa. Bb.", "Aa.", "Xx."         => none
  "Aa. or not.", "Aa.", "Xx."         => none
  "Aa. Not Aa.", "Aa.", "Xx."         => none
  "Aa. Aa. Aa.", "Aa. Aa.", "Xx."     => none
  "Aa. Bb.", "Aa.", "Xx"              => none
  "Aa. Bb.", "Aa.", "cd ."            => none
  "Aa. Bb.", "Bb.", "xx."             => none
  "Aa.\nBb.", "Aa.", "xx"             => some("xx\nBb.")
}
