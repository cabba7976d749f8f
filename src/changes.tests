fn settings_of(pairs: [(Str, Int)]) -> Settings {
  Map.of(pairs, ((name, number)) => ("{name}", Value { json: "{number}" }))
}

// Describes the changes as in "a=1 b=gone", with x, y and z in one group.
fn changes_between(start: [(Str, Int)], target: [(Str, Int)]) -> Text {
  groups: Groups = Map.of_pairs([("x", "g"), ("y", "g"), ("z", "g")])
  changes = between(settings_of(start), settings_of(target), groups)
  changes.map((name, value) => "{name}={value?.json else "gone"}").sorted().join(" ")
}

test "only what differs is carried" {
  expect changes_between([], []) == ""
  expect changes_between([("a", 1), ("x", 1)], [("x", 1), ("a", 1)]) == ""
  expect changes_between([("a", 1), ("b", 1), ("c", 1)], [("a", 1), ("b", 2), ("d", 1)])
    == "b=2 c=gone d=1"
}

test "changing, adding or removing a setting brings its whole group along" {
  start = [("a", 1), ("x", 1), ("y", 1)]
  expect changes_between(start, [("a", 1), ("x", 2), ("y", 1)]) == "x=2 y=1"
  expect changes_between(start, [("a", 1), ("x", 1), ("y", 1), ("z", 1)]) == "x=1 y=1 z=1"
  expect changes_between(start, [("a", 1), ("x", 1)]) == "x=1 y=gone"
  expect changes_between(start, [("a", 2), ("x", 1), ("y", 1)]) == "a=2"
}
