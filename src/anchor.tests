// Whether `sent` has an anchor of `saved`. The blank {{other}} isn't filled in.
fn is_found(saved: Str, sent: Str) -> Bool {
  details: Details = Map.of_pairs([("user", "ann"), ("name", "Ann.Lee"), ("n", "4"), ("all", "*")])
  all_in(Line.parse(saved), details).any(anchor => anchor.is_in(fold(sent)))
}

test "a detail's word has to be the nearest one, on the same side" {
  saved = `scancel -u {{user}} --full now`
  expect is_found(saved, each("-u ann", "ann --full", "menu ann, or -u ann"))
  expect not is_found(saved, each("", "ann", "ann -u", "full ann", "scancel ann", "-u for ann"))
}

test "spaces and punctuation between a detail and its word don't matter, and nor does case" {
  expect is_found(`-u {{user}}`, each("-uann", "u=\t'ann'", "—u\u{a0}“ann”", "-U Ann."))
  expect is_found(`ÉTAT {{name}}`, "état ann.lee")
}

test "the detail and the word have to be whole" {
  saved = `-u {{user}} --full`
  expect not is_found(saved, each("-u annabel", "-u anné", "joann --full", "menu ann", "ann fully"))
  expect not is_found(`-u {{name}}`, each("-u ann", "-u ann lee", "-u ann.leek"))
  expect is_found(`rm {{all}}`, "rm ./*") and not is_found(`rm {{all}}`, "rm ./x")
}

test "a detail may be joined to what it's joined to in the passage" {
  expect is_found(`--mem={{n}}G`, each("mem=4", "mem=4GB", "ask for 4G"))
  expect not is_found(`--mem={{n}}G`, each("mem=48G", "64G"))
  expect is_found(`cd {{user}}{{n}}`, "cd ann4")
}

test "another blank isn't a word of the passage's own, and an unfilled one isn't a detail" {
  expect not is_found(`cd {{n}}/{{user}}`, each("4/ann", "cd ann"))
  expect not is_found(`cd {{other}}/{{user}}`, each(`cd {{other}}/ann`, "cd ann"))
}

test "in a script without spaces, each character is a word" {
  expect is_found(`请联系{{user}}处理`, each("可以联系：ann吧", "让ann处置"))
  expect not is_found(`请联系{{user}}处理`, "你好，ann。")
}
