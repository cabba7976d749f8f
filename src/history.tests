import ./values { Value }

fn settings_with(a: Int) -> Settings {
  Map.of_pairs([("a", Value { json: "{a}" }), ("b", Value { json: "0" })])
}

// Prepares a message for the settings with this `a`, and describes it.
fn History.offer(edit self, a: Int, groups: Groups = Groups()) -> Text {
  desired = settings_with(a)
  message =
    @prepare(Request { desired, groups, hold_after: none }, Moment.epoch()) else return "nothing"
  update = message.update else return "{message.version} replaces all"
  "{message.version} changes {update.changes.keys().join(",")} from {update.base}"
}

// A terminal that has confirmed version 1, in which `a` is 1.
fn settled() -> History {
  var history = History.new()
  expect history.offer(1) == "1 replaces all"
  history.acknowledge(1, :applied)
  history
}

test "a message is offered until it's confirmed" {
  var history = History.new()
  expect history.offer(1) == "1 replaces all"
  expect history.offer(1) == "1 replaces all"
  expect history.confirmed is none
  history.acknowledge(1, :applied)
  expect history.offer(1) == "nothing"
}

test "a terminal whose condition is known gets a small update" {
  var history = settled()
  expect history.offer(2) == "2 changes a from 1"
  expect history.offer(2) == "2 changes a from 1"
}

test "a second change before an answer needs a replacement, even if it undoes the first" {
  var history = settled()
  expect history.offer(2) == "2 changes a from 1"
  expect history.offer(each(1, 3)) == "3 replaces all"
}

test "a waiting update is withdrawn if it would split a new group" {
  var history = settled()
  expect history.offer(2) == "2 changes a from 1"
  expect history.offer(2, Map.of_pairs([("a", "g"), ("b", "g")])) == "3 replaces all"
}

test "a late acknowledgment can move the record forward, but never back" {
  var history = settled()
  _ = history.offer(2)
  _ = history.offer(3)
  _ = history.offer(4)
  history.acknowledge(3, :applied)
  expect history.confirmed == Confirmed { version: 3, settings: settings_with(3) }
  history.acknowledge(each(1, 2, 3), :applied)
  expect history.confirmed == Confirmed { version: 3, settings: settings_with(3) }
  expect history.offer(4) == "4 replaces all"
}

fn rejecting_a() -> Answer { :rejected(Rejection { names: Set.of(["a"]), reason: "no" }) }

test "a rejected update is tried again under a new version, and each refusal counts once" {
  var history = settled()
  _ = history.offer(2)
  history.acknowledge(2, rejecting_a())
  expect history.offer(2) == "3 changes a from 1"
  history.acknowledge(2, rejecting_a())
  expect history.offer(2) == "3 changes a from 1"
  history.acknowledge(3, rejecting_a())
  expect history.refusals.map(refusal => refusal.version) == [2, 3]
}

test "refusals end when a later version is confirmed, or the change is withdrawn" {
  var history = settled()
  _ = history.offer(2)
  history.acknowledge(2, rejecting_a())
  if each(true, false) {
    _ = history.offer(3)
    history.acknowledge(3, :applied)
  } else {
    expect history.offer(1) == "nothing"
  }

  expect history.refusals.is_empty()
}

test "a late confirmation keeps a newer refusal, and makes the condition known" {
  var history = settled()
  _ = history.offer(2)
  _ = history.offer(3)
  history.acknowledge(3, rejecting_a())
  history.acknowledge(2, :applied)
  expect history.refusals.size == 1
  expect history.offer(3) == "4 changes a from 2"
}

test "a terminal that isn't at the base gets replacements until it applies one" {
  var history = settled()
  _ = history.offer(2)
  history.acknowledge(2, :wrong_base)
  expect history.offer(1) == "3 replaces all"
  history.acknowledge(3, rejecting_a())
  expect history.offer(1) == "4 replaces all"
  history.acknowledge(4, :applied)
  history.acknowledge(2, :wrong_base)
  expect history.offer(2) == "5 changes a from 4"
}

test "a terminal that applies what it had rejected gets a replacement" {
  var history = settled()
  _ = history.offer(2)
  history.acknowledge(2, rejecting_a())
  _ = history.offer(2)
  history.acknowledge(2, :applied)
  expect history.offer(2) == "4 replaces all"
}

test "a terminal that rejects what it had applied gets a replacement" {
  var history = settled()
  history.acknowledge(1, rejecting_a())
  expect history.offer(1) == "2 replaces all"
  history.acknowledge(2, :applied)
  history.acknowledge(1, rejecting_a())
  expect history.offer(1) == "nothing"
}

test "a version that was never sent confirms nothing, now or later" {
  var history = settled()
  history.acknowledge(2, each(Answer.applied, rejecting_a(), Answer.wrong_base))
  expect history.offer(1) == "3 replaces all"
  history.acknowledge(2, :applied)
  expect history.confirmed_version() == 1
  expect history.offer(1) == "3 replaces all"
}

test "the oldest messages are let go, in whatever order the others were refused" {
  var history = settled()
  for a in 2..=8 { _ = history.offer(a) }
  refused = each(2..=8)
  history.acknowledge(refused, rejecting_a())
  history.let_go()
  unanswered = List.filled_by(7, i => i + 2).filter(version => version != refused)
  expect history.awaited.keys().sorted() == unanswered[2..]
  expect history.doubted_version == unanswered[1]
}

test "an answer about a message that was let go changes nothing" {
  var history = settled()
  for a in 2..=7 { _ = history.offer(a) }
  history.let_go()
  was = history
  history.acknowledge(each(2, 3), each(Answer.applied, rejecting_a(), Answer.wrong_base))
  expect history == was
}

test "confirming a message that was kept ends the doubt" {
  var history = settled()
  for a in 2..=6 { _ = history.offer(a) }
  history.let_go()
  for version in 4..=6 { history.acknowledge(version, rejecting_a()) }
  history.acknowledge(3, :applied)
  expect history.offer(6) == "7 changes a from 3"
}

test "an answer to a message from before the doubt doesn't end it" {
  var history = settled()
  _ = history.offer(2)
  history.doubt()
  history.acknowledge(2, :applied)
  expect history.offer(2) == "3 replaces all"
}

test "a forgotten terminal keeps only its last version, whatever it answers" {
  var history = settled()
  for a in 2..=7 { _ = history.offer(a) }
  (desired, groups) = (settings_with(7), Groups())
  rejection = Rejection { names: Set.of(["a"]), reason: "no" }
  history.strike(7, rejection, Request { desired, groups, hold_after: 1 })
  history.acknowledge(7, rejecting_a())
  history.let_go()
  history.forget()
  expect history == History { last_version: 7, doubted_version: 7, is_forgotten: true }

  version = each(1..=8)
  history.acknowledge(version, each(Answer.applied, rejecting_a(), Answer.wrong_base))
  last = max(version, 7)
  expect history == History { last_version: last, doubted_version: last, is_forgotten: true }
}

test "a forgotten terminal starts again with a replacement, which no old answer settles" {
  var history = settled()
  _ = history.offer(2)
  history.forget()
  expect history.offer(2) == "3 replaces all"
  expect not history.is_forgotten
  history.acknowledge(each(1, 2), each(Answer.applied, rejecting_a(), Answer.wrong_base))
  expect history.offer(2) == "3 replaces all"
  expect history.confirmed is none and history.refusals.is_empty()
  history.acknowledge(3, :applied)
  expect history.offer(3) == "4 changes a from 3"
}
