// Plays the real command against terminals that follow README.md's protocol, over a network that
// loses, repeats and reorders messages and answers. The terminals see only the JSON, and this file
// works out what they should hold without the program's help.
import json
import server/scenarios { read_file, run_command, write_file }
import ./main

type Name = a | b | c
type Id = near | far
type Level = chain | store | terminal(Id)  // `far` is in a second store, which sets nothing.
type Small = Int where 0 <= it <= 2

type Step =
  | set(Level, Name, Small?)
  | inherit(Level, Name)
  | regroup(Bool)
  | run
  | connect(Id, Name?)  // Takes the current message, and may reject a setting.
  | redeliver(u8)       // Delivers any message that was ever in the outbox.
  | answer(u8)          // Passes on any answer that was ever given.
  | answer_all
  | lose_answers  // Loses every answer so far, for good.
  | reset(Id)

type Steps = List<Step> where it.size <= 40

data Device {
  version: Int = 0,
  settings: Map<Text, Int> = Map(),
  seen: Int = 0,
  latest_answer: Text = "",
}

data World {
  layers: Map<(Level, Name), Int?> = Map(),
  is_grouped: Bool = true,  // Whether a and b are a group.
  devices: Map<Id, Device> = Map.of(Id.all, id => (id, Device {})),
  outbox: Map<Id, Text> = Map(),
  messages: Map<(Id, Int), Text> = Map(),
  meant: Map<(Id, Int), Map<Text, Int>> = Map(),  // What was desired when each was written.
  answers: List<Text> = [],
  inbox: Text = "",
}

fn World.desired(self, id: Id) -> Map<Text, Int> {
  levels: List<Level> = if id is :near {
    [:terminal(id), :store, :chain]
  } else {
    [:terminal(id), :chain]
  }

  var settings = Map<Text, Int>()
  for name in Name.all {
    level = levels.first_where(candidate => @layers.has((candidate, name))) else continue
    if @layers[(level, name)] is some(value) { settings[name.name] = value }
  }

  settings
}

fn World.layer_json(self, level: Level) -> Text {
  members = @layers.filter_map(((at, name), value) => {
    if at == level { "\"{name.name}\":{json.encode(value)}" } else { none }
  })

  "\"settings\":\{{members.join(",")}}"
}

fn World.write_settings(self) {
  near = "\{{@layer_json(:store)},\"terminals\":\{\"near\":\{{@layer_json(:terminal(:near))}}}}"
  far = "\{\"terminals\":\{\"far\":\{{@layer_json(:terminal(:far))}}}}"
  chain = "\{{@layer_json(:chain)},\"stores\":\{\"S\":{near},\"R\":{far}}}"
  groups = if @is_grouped { `{"g":["a","b"]}` } else { `{}` }
  write_file(
    "settings.json",
    "\{\"names\":[\"a\",\"b\",\"c\"],\"groups\":{groups},\"chains\":\{\"C\":{chain}}}",
  )
}

fn World.run(edit self) {
  @write_settings()
  expect run_command("run -", input: @inbox).exit_code == 0
  @inbox.clear()
  @outbox.clear()
  for line in (read_file("outbox.jsonl") else panic("there's an outbox")).lines() {
    message = json.parse(line)
    id = Id.from_name(message.at("terminal").text()) else panic("it's one of ours")
    key = (id, message.at("version").int())
    @outbox[id] = line

    // A version always means the same message, and it's for what is desired now.
    expect @messages.get_or_insert(key, line) == line
    desired = @desired(id)
    expect @meant.get_or_insert(key, desired) == desired
    if message.at("kind").text() == "update" { @check_update(id, message.root()) }
  }

  // A terminal that's owed nothing really has what's desired.
  for id, device in @devices { expect @outbox.has(id) or device.settings == @desired(id) }
}

fn World.check_update(self, id: Id, update: json.Node) {
  base = update.at("base").int()
  expect [base, update.at("version").int()].has(@devices[id].version)

  start = @meant[(id, base)]
  desired = @desired(id)
  var expected =
    Name.all.map(name => name.name).filter(name => start.get(name) != desired.get(name))
  if @is_grouped and (expected.has("a") or expected.has("b")) { expected.extend(["a", "b"]) }
  carried =
    update.at("set").decode<Map<Text, Int>>().keys() + update.at("remove").decode<List<Text>>()
  expect Set.of(carried)
    == Set.of(expected.filter(name => start.has(name) or desired.has(name)).map(name => "{name}"))
}

// Returns the result to answer with.
fn Device.act_on(edit self, message: json.Node, objection: Name?) -> Text {
  @seen = message.at("version").int()
  if objection is not none { return "rejected" }
  if message.at("kind").text() == "update" {
    if message.at("base").int() != @version { return "wrong_base" }
    for name, value in message.at("set").decode<Map<Text, Int>>() { @settings[name] = value }
    for name in message.at("remove").decode<List<Text>>() { @settings.swap_remove(name) }
  } else {
    @settings = message.at("settings").decode<Map<Text, Int>>()
  }

  @version = @seen
  "applied"
}

fn World.deliver(edit self, id: Id, line: Str, objection: Name?) {
  message = json.parse(line)
  version = message.at("version").int()
  edit device = @devices[id]
  if version < device.seen { return }
  if version > device.seen {
    outcome = device.act_on(message.root(), objection)
    if outcome == "applied" { expect device.settings == @meant[(id, version)] }
    var answer =
      json.object().put("terminal", id.name).put("version", version).put("result", outcome)
    if objection is some(name) { answer = answer.put("settings", [name.name]) }
    device.latest_answer = answer.finish()
  }

  // The latest message is answered each time that it comes.
  @answers.push(device.latest_answer)
}

fn World.play(edit self, step: Step) {
  match step {
    :set(level, name, value) => @layers[(level, name)] = value
    :inherit(level, name) => @layers.swap_remove((level, name))
    :regroup(is_grouped) => @is_grouped = is_grouped
    :run => @run()
    :connect(id, objection) => if @outbox.get(id) is some(line) { @deliver(id, line, objection) }
    :redeliver(pick) => if not @messages.is_empty() {
      at = Int(pick) % @messages.size
      @deliver(@messages.key_at(at).0, @messages.value_at(at), none)
    }
    :answer(pick) => if not @answers.is_empty() {
      @inbox += @answers[Int(pick) % @answers.size] + "\n"
    }
    :answer_all => @inbox += @answers.reversed().join("\n") + "\n"
    :lose_answers => @answers.clear()
    :reset(id) => {
      @devices[id] = Device { settings: Map.of_pairs([("factory", 1)]) }
      expect run_command("resend {id.name}").exit_code == 0
    }
  }
}

// Whether the terminal has refused the message that it's offered, and that answer was lost.
fn World.has_lost_refusal(self, id: Id) -> Bool {
  device = @devices[id]
  @outbox.has(id)
    and @outbox.get(id) == @messages.get((id, device.seen))
    and device.version != device.seen
    and not @answers.has(device.latest_answer)
}

fn World.exchange(edit self) {
  for id in Id.all { @play(:connect(id, none)) }
  @play(:answer_all)
  @run()
}

// With the network mended, one message is enough for each terminal, once its refusal is heard.
fn World.catch_up(edit self) {
  @play(:answer_all)
  @run()
  refusing = Id.all.filter(id => @has_lost_refusal(id))
  @exchange()
  expect Set.of(@outbox.keys()) == Set.of(refusing)
  if not refusing.is_empty() { @exchange() }
  expect @outbox.is_empty()
}

// Takes these steps between two times at which every terminal is up to date.
fn play_story(steps: [Step], runs_often: Bool) {
  scenarios.run(main.main, autostart: false, () => {
    var world = World {}
    for name in Name.all { world.play(:set(:chain, name, 0)) }
    world.catch_up()
    for step in steps {
      world.play(step)
      if runs_often { world.run() }
    }

    world.catch_up()
  })
}

test "terminals get exactly what's desired, whatever the network does" (
  steps: Steps,
  runs_often: Bool,
) with scenarios {
  play_story(steps, runs_often)
}

test "a terminal whose answer was lost catches up by repeating it" with scenarios {
  objection: Name? = each(none, some(Name.a))
  play_story([:set(:chain, :a, 1), :connect(:near, objection), :lose_answers], runs_often: true)
}
