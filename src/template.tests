fn for_ann(text: Str) -> Text {
  var details = Details()
  details["user"] = "ann"
  Line.parse(text).fill(details)
}

test for_ann {
  `cd /home/{{user}}`   => "cd /home/ann"
  `{{user}}{{user}} é`  => "annann é"
  `${{{user}}}`         => `${ann}`
  `{{project}}`         => `{{project}}`
  `{{.ID}} {{}} {{user` => `{{.ID}} {{}} {{user`
  `{{ user }} {{User}}` => `{{ user }} {{User}}`
}

test "a line reads back as it was written" (parts: List<Text>) {
  text = parts.join(each(`{{a}}`, `{{`, `}}`))
  expect Line.parse(text).source() == text
}

test "a detail is carried over character for character" (drawn: DetailValue) {
  value: DetailValue = each(drawn, `{{b}}`, ` $1 \n "é" <&> `)
  var details = Details()
  details["a"] = value
  details["b"] = "other"
  expect Line.parse(`x{{a}}y`).fill(details) == "x{value}y"
}

test "each missing detail is named once" {
  var details = Details()
  details["b"] = "known"
  expect missing([Line.parse(`{{a}} {{b}}`), Line.parse(`{{c}} {{a}}`)], details) == ["a", "c"]
}
