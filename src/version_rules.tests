import ./sample { broken_rule, version }

// The rule that refuses this edit by `user_id`, once there's a passage "p" of one line.
fn broken_by(user_id: Str, make_edit: fn(edit State)) -> Text {
  var before = State {}
  before.versions.insert(("p", 1), version(["make"]))
  broken_rule(before, user_id, make_edit)
}

test "only an agent adds a version, and it never changes" {
  rule = "only an agent adds a version, and it never changes"
  expect broken_by("gus", state => state.versions.put(("p", 2), version(["make all"]))) == ""
  expect broken_by("ann", state => state.versions.put(("p", 2), version(["make all"]))) == rule
  expect broken_by("gus", state => state.versions.put(("p", 1), version(["make all"]))) == rule
}

test "a rewording has as many lines as the version before" {
  reworded = version(each(List<Str>(), ["cd", "make"]))
  expect broken_by("gus", state => state.versions.put(("p", 2), reworded))
    == "a rewording has as many lines as the version before"
}
