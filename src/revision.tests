fn lines_of(text: Str) -> List<Line> { text.words().map(word => Line.parse(word)) }

test "a line is followed as it's split, moved down and removed" {
  second = revise(lines_of("a b c"), Map.of_pairs([(0, lines_of("a1 a2")), (1, lines_of(""))]))
  third = revise(second.lines, Map.of_pairs([(1, lines_of("a3 a4"))]))
  expect third.lines == lines_of("a1 a3 a4 c")

  for i, expected in ["a1 a3 a4", "", "c"] {
    span = follow(follow(Span { start: i, end: i + 1 }, second.starts), third.starts)
    expect span.of(third.lines) == lines_of(expected)
  }
}
