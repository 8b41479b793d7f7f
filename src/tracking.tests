fn source(lines: [Str], details: [(DetailName, template.DetailValue)] = []) -> Source {
  Source { lines: lines.map(line => Line.parse(line)), details: Map.of_pairs(details) }
}

fn places(tracking: Tracking) -> List<(Int, Int, Bool)> {
  tracking.traces.map(trace => (Int(trace.span.start), trace.line, trace.is_edited))
}

test "a passage that's used twice is tracked once for each set of details" {
  lines = [`quota -p {{project}}`, "Then wait."]
  sources = [source(lines, [("project", "astro")]), source(lines, [("project", "bio")])]
  found = track(sources, "Hello\r\nquota -p bio\r\nquota -p astro")
  expect found.map(places) == [[(0, 3, false)], [(0, 2, false)]]
}

test "a detail is confirmed only by a line that was kept" {
  lines = [`cd {{home}}`, `quota -p {{project}}`, `ssh {{host}}`]
  filled = source(lines, [("home", "/ann"), ("project", "astro"), ("host", "login1")])
  found = track([filled], "cd /ann\nquota -p bio")[0]
  expect places(found) == [(0, 1, false), (1, 2, true)] and found.confirmed == ["home"]
}
