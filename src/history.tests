import ./values { Value }

fn settings_with(a: Int) -> Settings {
  Map.of_pairs([("a", Value { json: "{a}" }), ("b", Value { json: "0" })])
}

// Prepares a message for the settings with this `a`, and describes it.
fn History.offer(edit self, a: Int, groups: Groups = Groups()) -> Text {
  message = @prepare(settings_with(a), groups, Moment.epoch()) else return "nothing"
  update = message.update else return "{message.version} replaces all"
  "{message.version} changes {update.changes.keys().join(",")} from {update.base}"
}

// A terminal that has confirmed version 1, in which `a` is 1.
fn settled() -> History {
  var history = History.new()
  expect history.offer(1) == "1 replaces all"
  history.confirm(1)
  history
}

test "a message is offered until it's confirmed" {
  var history = History.new()
  expect history.offer(1) == "1 replaces all"
  expect history.offer(1) == "1 replaces all"
  expect history.confirmed is none
  history.confirm(1)
  expect history.offer(1) == "nothing"
}

test "a terminal whose condition is known gets a small update" {
  var history = settled()
  expect history.offer(2) == "2 changes a from 1"
  expect history.offer(2) == "2 changes a from 1"
}

test "a second change before an answer needs a replacement, even if it undoes the first" {
  var history = settled()
  expect history.offer(2) == "2 changes a from 1"
  expect history.offer(each(1, 3)) == "3 replaces all"
}

test "a waiting update is withdrawn if it would split a new group" {
  var history = settled()
  expect history.offer(2) == "2 changes a from 1"
  expect history.offer(2, Map.of_pairs([("a", "g"), ("b", "g")])) == "3 replaces all"
}

test "a late acknowledgment can move the record forward, but never back" {
  var history = settled()
  _ = history.offer(2)
  _ = history.offer(3)
  _ = history.offer(4)
  history.confirm(3)
  expect history.confirmed == Confirmed { version: 3, settings: settings_with(3) }
  history.confirm(each(1, 2, 3))
  expect history.confirmed == Confirmed { version: 3, settings: settings_with(3) }
  expect history.offer(4) == "4 replaces all"
}
