// Plays the real command against terminals that follow README.md's protocol, over a network that
// loses, repeats and reorders messages and answers. The terminals see only the JSON, and this file
// works out what they should have without the program's help.
import json
import server/scenarios { run_command, write_file }
import ./helpers { outbox_text, saved_bytes }
import ./main

type Name = a | b | c
type Id = near | far
type Level = chain | store | terminal(Id)  // `far` is in a second store, which sets nothing.
type Small = Int where 0 <= it <= 2
type HoldAfter = Int where 1 <= it <= 3
type Reaction = misses | applies | rejects
type Reactions = List<Reaction> where it.size <= 7

type Step =
  | set(Level, Name, Small?)
  | inherit(Level, Name)
  | regroup(Bool)
  | run
  | connect(Id, Name?)    // Takes the current message, and may reject a setting.
  | redeliver(u8, Name?)  // Does the same with any message that was ever in the outbox.
  | answer(u8)            // Passes on any answer that was ever given.
  | answer_all
  | lose_answers          // Loses every answer so far, for good.
  | churn(Id, Reactions)  // Sends a change for each reaction, hears no answer, and undoes them.
  | reset(Id)             // Resets a terminal, and runs `resend`.
  | reset_silently(Id)
  | take_out(Id)  // Takes a terminal out of settings.json.
  | put_back(Id)
  | back_up
  | restore  // Puts back the last backup of record.bin, and goes on as README.md says to.
  | hold_after(HoldAfter?)
  | keep_rejecting(Id, Name, Small?)  // Changes a setting, and hears it rejected twice.
  | retry(Name, Id?)
  | forget(Id)
  | retire(Id)   // Takes a terminal out, and forgets it.
  | reissue(Id)  // Retires a terminal, and gives its id to new hardware with no `resend`.

type Steps = List<Step> where it.size <= 40

data Device {
  version: Int = 0,
  settings: Map<Text, Int> = Map(),
  seen: Int = 0,
  latest_answer: Answer? = none,
  resets: Int = 0,
  seen_before_reset: Int = 0,  // The highest version that a reset has erased.
  is_reset_reported: Bool = true,
}

// `resets` is how often the terminal had been reset by then.
data Answer { id: Id, version: Int, outcome: Text, objection: Name?, resets: Int }

fn Answer.line(self) -> Text {
  var line =
    json.object().put("terminal", @id.name).put("version", @version).put("result", @outcome)
  if @objection is some(name) { line = line.put("settings", [name.name]) }
  "{line.finish()}\n"
}

// One strike, as the value or the absence of each member of its bundle.
type Strike = Map<Text, Int?>

// What the record should know of one terminal, as far as holds depend on it.
data Ledger {
  fallback: Map<Text, Int> = Map(),  // What it has confirmed since its latest `resend`.
  unanswered: List<Int> = [],
  strikes: List<Strike> = [],
  is_forgotten: Bool = false,
}

data Backup {
  record: List<u8>,
  last_versions: Map<Id, Int>,
  ledgers: Map<Id, Ledger>,
  resent_since: Set<Id> = Set(),
}

data World {
  layers: Map<(Level, Name), Int?> = Map(),
  is_grouped: Bool = true,  // Whether a and b are a group.
  taken_out: Set<Id> = Set(),
  missing: Set<Id> = Set(),  // Those that were out of settings.json at the last run.
  devices: Map<Id, Device> = Map.of(Id.all, id => (id, Device {})),
  outbox: Map<Id, Text> = Map(),
  messages: Map<(Id, Int), Text> = Map(),
  meant: Map<(Id, Int), Map<Text, Int>> = Map(),  // The target when each was written.
  answers: List<Answer> = [],
  inbox: List<Answer> = [],
  heard: List<Answer> = [],  // All that runs have been given.
  // The last version that was written before a `resend` or an absence, or that was let go, or that
  // a restore lost.
  doubted: Map<Id, Int> = Map(),
  backup: Backup? = none,
  hold_after: HoldAfter? = none,
  ledgers: Map<Id, Ledger> = Map.of(Id.all, id => (id, Ledger {})),
}

// What settings.json asks.
fn World.desired(self, id: Id) -> Map<Text, Int> {
  levels: List<Level> = if id is :near {
    [:terminal(id), :store, :chain]
  } else {
    [:terminal(id), :chain]
  }

  var settings = Map<Text, Int>()
  for name in Name.all {
    level = levels.first_where(candidate => @layers.has((candidate, name))) else continue
    if @layers[(level, name)] is some(value) { settings[name.name] = value }
  }

  settings
}

// What these settings have for each member of this setting's bundle.
fn World.bundle_values(self, name: Name, settings: Map<Text, Int>) -> Strike {
  members: List<Text> = if @is_grouped and name is not :c { ["a", "b"] } else { [name.name] }
  Map.of(members, member => (member, settings.get(member)))
}

fn World.can_hold(self, id: Id) -> Bool { @hold_after is not none and not @taken_out.has(id) }

// The one strike against this setting's bundle that a run wouldn't clear, if there is one.
fn World.lasting_strike(self, id: Id, name: Name) -> Strike? {
  desired = @bundle_values(name, @desired(id))
  if @can_hold(id) and desired != @bundle_values(name, @ledgers[id].fallback) {
    desired
  } else {
    none
  }
}

fn World.is_held(self, id: Id, name: Name) -> Bool {
  @hold_after is some(enough)
    and @ledgers[id].strikes.count(strike => strike == @lasting_strike(id, name)) >= enough
}

// What's desired, but for what's held back.
fn World.target(self, id: Id) -> Map<Text, Int> {
  desired = @desired(id)
  var settings = Map<Text, Int>()
  for name in Name.all {
    source = if @is_held(id, name) { @ledgers[id].fallback } else { desired }
    if source.get(name.name) is some(value) { settings[name.name] = value }
  }

  settings
}

fn World.note_answer(edit self, answer: Answer) {
  id = answer.id
  if not @ledgers[id].unanswered.has(answer.version) { return }
  sent = @meant[(id, answer.version)]
  @ledgers[id].unanswered.retain(version => version != answer.version)
  if answer.outcome == "applied" {
    @ledgers[id].fallback = sent
    @ledgers[id].unanswered.retain(version => version > answer.version)
  } else if answer.objection is some(name) {
    strike = @bundle_values(name, sent)
    if strike == @bundle_values(name, @desired(id)) { @ledgers[id].strikes.push(strike) }
  }
}

fn World.update_strikes(edit self) {
  for answer in copy @inbox { @note_answer(answer) }
  for id in Id.all {
    lasting = Name.all.filter_map(name => @lasting_strike(id, name))
    @ledgers[id].strikes.retain(strike => lasting.has(strike))
  }
}

fn World.check_summary(self, summary: Str) {
  held = Id.all.filter(id => Name.all.any(name => @is_held(id, name)))
  current = Id.all.count(id => not (@taken_out.has(id) or @outbox.has(id) or held.has(id)))
  expect summary.starts_with("Up to date: {current} of ")
  expect summary.lines().size == if held.is_empty() { 2 } else { 3 }
  expect held.is_empty() or summary.contains("\nHeld back on {held.size} terminal")
}

fn World.is_unknown(self, id: Id) -> Bool { @ledgers[id].is_forgotten and @taken_out.has(id) }

fn World.forget(edit self, id: Id) {
  @write_settings()
  outcome = run_command("forget {id.name}")
  expect outcome.exit_code == if @taken_out.has(id) { 0 } else { 2 }
  if not @taken_out.has(id) { return }
  expect outcome.stdout.starts_with(if @ledgers[id].is_forgotten { "Forgot 0" } else { "Forgot 1" })
  @ledgers[id] = Ledger { is_forgotten: true }
  @doubt(id)
}

fn World.retry(edit self, name: Name, chosen: Id?) {
  ids = Id.all.filter(id => chosen is none or chosen == id)
  released = ids.count(id => @is_held(id, name))
  @write_settings()
  outcome = run_command("retry {name.name} {chosen?.name else ""}")
  if chosen is some(named) and @is_unknown(named) {
    expect outcome.exit_code == 2
    return
  }

  expect outcome.stdout.starts_with("Released {released} hold")
  for id in ids {
    @ledgers[id].strikes.retain(strike => not strike.has(name.name))
  }
}

fn World.layer_json(self, level: Level) -> Text {
  members = @layers.filter_map(((at, name), value) => {
    if at == level { "\"{name.name}\":{json.encode(value)}" } else { none }
  })

  "\"settings\":\{{members.join(",")}}"
}

fn World.terminals_json(self, id: Id) -> Text {
  if @taken_out.has(id) { return `"terminals":{}` }
  "\"terminals\":\{\"{id.name}\":\{{@layer_json(:terminal(id))}}}"
}

fn World.write_settings(self) {
  near = "\{{@layer_json(:store)},{@terminals_json(:near)}}"
  far = "\{{@terminals_json(:far)}}"
  chain = "\{{@layer_json(:chain)},\"stores\":\{\"S\":{near},\"R\":{far}}}"
  groups = if @is_grouped { `{"g":["a","b"]}` } else { `{}` }
  hold_after: Text = if @hold_after is some(count) { "\"hold_after\":{count}," } else { "" }
  write_file(
    "settings.json",
    "\{{hold_after}\"names\":[\"a\",\"b\",\"c\"],\"groups\":{groups},\"chains\":\{\"C\":{chain}}}",
  )
}

fn options(is_recovering: Bool) -> Str {
  if is_recovering { "--recovering " } else { "" }
}

fn World.run(edit self, is_recovering: Bool = false) {
  @write_settings()
  answers = @inbox.map(answer => answer.line()).join("")
  outcome = run_command("{options(is_recovering)}run -", input: answers)
  expect outcome.exit_code == 0
  @update_strikes()
  @heard.extend(@inbox)
  @inbox.clear()
  @outbox.clear()
  for line in outbox_text().lines() {
    message = json.parse(line)
    id = Id.from_name(message.at("terminal").text()) else panic("it's one of ours")
    key = (id, message.at("version").int())
    @outbox[id] = line
    edit unanswered = @ledgers[id].unanswered
    unanswered.push_unique(key.1)
    if unanswered.size > 4 { _ = unanswered.remove(0) }

    // A version always means the same message, and it's for the present target.
    expect @messages.get_or_insert(key, line) == line
    target = @target(id)
    expect @meant.get_or_insert(key, target) == target
    if message.at("kind").text() == "update" { @check_update(id, message.root()) }
  }

  @check_summary(outcome.stdout)
  @missing = @taken_out
  for id in Id.all {
    @let_go(id)
    if @missing.has(id) {
      expect not @outbox.has(id)
      @doubt(id)
      continue
    }

    @ledgers[id].is_forgotten = false
    expect @outbox.has(id) == not @is_known_to_have_target(id)

    // A terminal that's owed nothing really has its target.
    expect @outbox.has(id) or @devices[id].settings == @target(id) or @has_hidden_reset(id)
  }
}

fn World.last_written(self, id: Id) -> Int {
  @messages.filter_map(((to, version), _) => if to == id { version } else { none }).max() else 0
}

// All but a terminal's four newest unanswered messages are let go, which puts it in doubt.
fn World.let_go(edit self, id: Id) {
  answers = @heard.filter(answer => answer.id == id)
  applied = answers.filter(answer => answer.outcome == "applied").map(answer => answer.version)
  confirmed = applied.max() else 0
  var unanswered = 0
  for version in reverse (confirmed + 1)..=@last_written(id) {
    if not answers.any(answer => answer.version == version) { unanswered += 1 }
    if unanswered > 4 { @doubted[id] = max(@doubted.get(id) else 0, version) }
  }
}

// Going by the answers that were heard, it applied its target and rejected all since.
fn World.is_known_to_have_target(self, id: Id) -> Bool {
  answers = @heard.filter(answer => answer.id == id)
  applied = answers.filter(answer => answer.outcome == "applied").map(answer => answer.version)
  confirmed = applied.max() else return false
  for version in confirmed..=@last_written(id) {
    outcomes = answers.filter(answer => answer.version == version).map(answer => answer.outcome)
    expected: Text = if version == confirmed { "applied" } else { "rejected" }
    if Set.of(outcomes) != Set.of([expected]) { return false }
  }

  confirmed > (@doubted.get(id) else 0) and @meant[(id, confirmed)] == @target(id)
}

// Whether the terminal was reset, and nothing that the command has been given could show it. Only
// an answer since then can, if it isn't outdated. A rejection shows it only beside an `applied`.
fn World.has_hidden_reset(self, id: Id) -> Bool {
  device = @devices[id]
  answers = @heard.filter(answer => answer.id == id and answer.version >= device.seen_before_reset)
  not device.is_reset_reported and not answers.any(answer => {
    answer.resets == device.resets
      and (answer.outcome != "rejected"
        or answers.any(other => other.version == answer.version and other.outcome == "applied"))
  })
}

fn World.check_update(self, id: Id, update: json.Node) {
  base = update.at("base").int()
  expect [base, update.at("version").int()].has(@devices[id].version) or @has_hidden_reset(id)

  start = @meant[(id, base)]
  target = @target(id)
  var expected = Name.all.map(name => name.name).filter(name => start.get(name) != target.get(name))
  if @is_grouped and (expected.has("a") or expected.has("b")) { expected.extend(["a", "b"]) }
  carried =
    update.at("set").decode<Map<Text, Int>>().keys() + update.at("remove").decode<List<Text>>()
  expect Set.of(carried)
    == Set.of(expected.filter(name => start.has(name) or target.has(name)).map(name => "{name}"))
}

// Returns the result to answer with.
fn Device.act_on(edit self, message: json.Node, objection: Name?) -> Text {
  @seen = message.at("version").int()
  if objection is not none { return "rejected" }
  if message.at("kind").text() == "update" {
    if message.at("base").int() != @version { return "wrong_base" }
    for name, value in message.at("set").decode<Map<Text, Int>>() { @settings[name] = value }
    for name in message.at("remove").decode<List<Text>>() { @settings.swap_remove(name) }
  } else {
    @settings = message.at("settings").decode<Map<Text, Int>>()
  }

  @version = @seen
  "applied"
}

fn World.deliver(edit self, id: Id, line: Str, objection: Name?) {
  message = json.parse(line)
  version = message.at("version").int()
  edit device = @devices[id]
  if version < device.seen { return }
  if version > device.seen {
    outcome = device.act_on(message.root(), objection)
    if outcome == "applied" { expect device.settings == @meant[(id, version)] }
    device.latest_answer = Answer { id, version, outcome, objection, resets: device.resets }
  }

  // The latest message is answered each time that it comes.
  @answers.push(device.latest_answer else panic("it has seen a message"))
}

fn Device.reset(edit self, is_reported: Bool) {
  self = Device {
    settings: Map.of_pairs([("factory", 1)]),
    resets: @resets + 1,
    seen_before_reset: max(@seen, @seen_before_reset),
    is_reset_reported: is_reported,
  }
}

fn World.resend(edit self, id: Id, is_recovering: Bool = false) {
  @write_settings()
  outcome = run_command("{options(is_recovering)}resend {id.name}")
  expect outcome.exit_code == if @is_unknown(id) and not is_recovering { 2 } else { 0 }

  // It may be other hardware now, so nothing that was sent so far bears on its holds.
  @ledgers[id] = Ledger { is_forgotten: @ledgers[id].is_forgotten }
  @doubt(id)
}

// The command has been shown that the terminal may have any settings.
fn World.doubt(edit self, id: Id) {
  @doubted[id] = @last_written(id)
  @devices[id].is_reset_reported = true
  if edit @backup is some(backup) { backup.resent_since.add(id) }
}

fn World.restore(edit self) {
  backup = @backup else panic("a story begins with a backup")

  // This is one of README.md's limits: no outbox has the versions that the backup lacks.
  if @missing.any(id => @last_written(id) > backup.last_versions[id]) { return }

  write_file("record.bin", backup.record)
  @ledgers = backup.ledgers
  for id, version in backup.last_versions {
    if @last_written(id) > version { @doubted[id] = @last_written(id) }
  }

  for id in backup.resent_since { @resend(id, is_recovering: true) }
  @inbox = replace(edit @heard, []) + @inbox
  @run(is_recovering: true)
}

fn World.churn(edit self, id: Id, reactions: [Reaction]) {
  layers = @layers
  for index, reaction in reactions {
    @layers[(:terminal(id), :c)] = 10 + index
    @run()
    match reaction {
      :misses => {}
      :applies => @play(:connect(id, none))
      :rejects => @play(:connect(id, :c))
    }
  }

  @layers = layers
}

fn World.keep_rejecting(edit self, id: Id, name: Name, value: Int?) {
  @layers[(:terminal(id), name)] = value
  for _ in 0..2 {
    @run()
    @play(:connect(id, name))
    @inbox.extend(@answers.last_items(1))
  }
}

fn World.play(edit self, step: Step) {
  match step {
    :set(level, name, value) => @layers[(level, name)] = value
    :inherit(level, name) => @layers.swap_remove((level, name))
    :regroup(is_grouped) => @is_grouped = is_grouped
    :run => @run()
    :connect(id, objection) => if @outbox.get(id) is some(line) { @deliver(id, line, objection) }
    :redeliver(pick, objection) => if not @messages.is_empty() {
      at = Int(pick) % @messages.size
      @deliver(@messages.key_at(at).0, @messages.value_at(at), objection)
    }
    :answer(pick) => if not @answers.is_empty() { @inbox.push(@answers[Int(pick) % @answers.size]) }
    :answer_all => @inbox.extend(@answers.reversed())
    :lose_answers => @answers.clear()
    :churn(id, reactions) => @churn(id, reactions)
    :reset(id) => {
      @devices[id].reset(is_reported: true)
      @resend(id)
    }
    :reset_silently(id) => @devices[id].reset(is_reported: @missing.has(id))
    :take_out(id) => @taken_out.add(id)
    :put_back(id) => @taken_out.swap_remove(id)
    :back_up => @backup = Backup {
      record: saved_bytes(),
      last_versions: Map.of(Id.all, id => (id, @last_written(id))),
      ledgers: @ledgers,
    }
    :restore => @restore()
    :hold_after(count) => @hold_after = count
    :keep_rejecting(id, name, value) => @keep_rejecting(id, name, value)
    :retry(name, id) => @retry(name, id)
    :forget(id) => @forget(id)
    :retire(id) => {
      @taken_out.add(id)
      @forget(id)
    }
    :reissue(id) => {
      @play(:retire(id))
      @devices[id].reset(is_reported: true)
      @taken_out.swap_remove(id)
    }
  }
}

// Whether the terminal has to refuse the message that it's offered. It has done so already, in an
// answer that was lost, or else a hidden reset has taken it off the update's base.
fn World.must_refuse(self, id: Id) -> Bool {
  device = @devices[id]
  message = json.parse(@outbox.get(id) else return false)
  if device.latest_answer is some(answer) and answer.version == message.at("version").int() {
    return answer.outcome != "applied" and not @answers.has(answer)
  }

  @has_hidden_reset(id)
    and message.at("kind").text() == "update"
    and message.at("base").int() != device.version
}

fn World.exchange(edit self) {
  for id in Id.all { @play(:connect(id, none)) }
  @play(:answer_all)
  @run()
}

// With the network mended, one message is enough for each terminal, once its refusal is heard.
fn World.catch_up(edit self) {
  @taken_out.clear()
  @hold_after = none
  @play(:answer_all)
  @run()

  // A hidden reset comes out at the terminal's next change. No step uses this value.
  hidden = Id.all.filter(id => @has_hidden_reset(id))
  for id in hidden { @layers[(:terminal(id), :c)] = 3 }
  if not hidden.is_empty() { @run() }

  refusing = Id.all.filter(id => @must_refuse(id))
  @exchange()

  // A refusal may itself show that a terminal has its target, if the vendor went back to that.
  expect Set.of(@outbox.keys()) == Set.of(refusing.filter(id => not @is_known_to_have_target(id)))
  if not refusing.is_empty() { @exchange() }
  expect @outbox.is_empty()
  for id, device in @devices { expect device.settings == @target(id) }
}

// Takes these steps between two times at which every terminal is up to date.
fn play_story(steps: [Step], runs_often: Bool) {
  scenarios.run(main.main, autostart: false, () => {
    var world = World {}
    for name in Name.all { world.play(:set(:chain, name, 0)) }
    world.catch_up()
    world.play(:back_up)
    for step in steps {
      world.play(step)
      if runs_often { world.run() }
    }

    world.catch_up()
  })
}

test "terminals get exactly their targets, whatever the network does" (
  steps: Steps,
  runs_often: Bool,
) with scenarios {
  play_story(steps, runs_often)
}

test "a terminal gets all but what's held, whatever the network does" (
  hold_after: HoldAfter,
  rejected: Name,
  steps: Steps,
  runs_often: Bool,
) with scenarios {
  opening: List<Step> = [:hold_after(hold_after), :keep_rejecting(:near, rejected, 1)]
  play_story(opening + steps + [Step.run], runs_often)
}

test "new hardware with a forgotten id gets its target, whatever the old one said" (
  objection: Name?,
  steps: Steps,
  runs_often: Bool,
) with scenarios {
  opening: List<Step> = [
    :hold_after(1),
    :set(:chain, :a, 1),
    :run,
    :connect(:near, objection),
    :reissue(:near),
  ]
  play_story(opening + steps, runs_often)
}

test "a swapped terminal's holds owe nothing to what the old one was sent" (
  objection: Name?,
  rejected: Name,
  value: Small?,
  steps: Steps,
  runs_often: Bool,
) with scenarios {
  opening: List<Step> = [
    :hold_after(1),
    :set(:chain, :a, 1),
    :run,
    :connect(:near, objection),
    :reset(:near),
    :answer_all,
    :keep_rejecting(:near, rejected, value),
  ]
  play_story(opening + steps + [Step.run], runs_often)
}

test "a backup in which an id is forgotten can be restored once it's in use again" with scenarios {
  var steps: List<Step> = [:reissue(:near), :back_up, :run, :connect(:near, none)]
  if each(false, true) { steps.extend([:answer_all, :run]) }
  steps.push(:set(:chain, :a, 1))
  if each(false, true) { steps.push(:take_out(:near)) }
  play_story(steps + [Step.restore], runs_often: false)
}

test "a terminal whose answer was lost catches up by repeating it" with scenarios {
  objection: Name? = each(none, some(Name.a))
  play_story([:set(:chain, :a, 1), :connect(:near, objection), :lose_answers], runs_often: true)
}

test "a terminal that has refused a change and its undoing is owed nothing" with scenarios {
  play_story(
    [
      :set(:store, :a, none),
      :connect(:near, :a),
      :inherit(:store, :a),
      :answer_all,
      :connect(:near, :a),
      :lose_answers,
    ],
    runs_often: true,
  )
}

test "a terminal that's reset in silence catches up at its next change" with scenarios {
  play_story([:reset_silently(:near)], runs_often: true)
}

test "a terminal may be reset between two deliveries of one message" with scenarios {
  objections: List<Name?> = [none, some(Name.a)]
  var steps: List<Step> = [:lose_answers, :set(:chain, :a, 1), :run]
  is_replacement = each(false, true)
  if is_replacement { steps.extend([:set(:chain, :a, 2), :run]) }
  first_heard = u8(each(0, 1))
  steps.extend([
    :connect(:near, each(objections)),
    :reset_silently(:near),
    :connect(:near, each(objections)),
    :answer(first_heard),
    :answer(1 - first_heard),
    :run,
  ])

  play_story(steps, runs_often: false)
}

test "a terminal may have done anything with a message that was let go" with scenarios {
  var reactions: List<Reaction> = [each(Reaction.all)]
  reactions.grow_by(each(3, 4), :rejects)
  play_story([:churn(:near, reactions), :answer_all, :run], runs_often: false)
}
