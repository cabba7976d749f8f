// Helpers for the tests that run the real main on a simulated machine.
import json { RawJson }
import server/scenarios { CommandResult, read_file, read_file_bytes, run_command, write_file }
import ./main
import ./record { Record }
import ./record_file

// One line of acknowledgments.
pub fn answer(version: Int, outcome: Str, id: Str = "T", more: Str = "") -> Text {
  "\{\"terminal\":\"{id}\",\"version\":{version},\"result\":\"{outcome}\"{more}}\n"
}

// `names` has spaces between them.
pub fn rejection(version: Int, names: Str, reason: Str? = none, id: Str = "T") -> Text {
  var more = ",\"settings\":[{names.words().map(name => json.quote(name)).join(",")}]"
  if reason is some(text) { more += ",\"reason\":{json.quote(text)}" }
  answer(version, "rejected", id, more)
}

pub fn outbox_text() -> Text { read_file("outbox.jsonl") else panic("there's an outbox") }

pub data Offered { version: Int, line: Text }

// Each terminal's message in the outbox.
pub fn offers() -> Map<Text, Offered> {
  Map.of(outbox_text().lines(), line => {
    message = json.parse(line)
    (message.at("terminal").text(), Offered { version: message.at("version").int(), line })
  })
}

// The line that the outbox has for a replacement.
pub fn replacement(version: Int, settings: Str, id: Str = "T") -> Text {
  "\{\"terminal\":\"{id}\",\"version\":{version},\"kind\":\"replace\",\"settings\":{settings}}\n"
}

// The line that the outbox has for an update that removes nothing.
pub fn update(version: Int, base: Int, set: Str, id: Str = "T") -> Text {
  "\{\"terminal\":\"{id}\",\"version\":{version},\"kind\":\"update\",\"base\":{base},"
    + "\"set\":{set},\"remove\":[]}\n"
}

pub fn saved_bytes() -> List<u8> { read_file_bytes("record.bin") else panic("there's a record") }

pub fn saved_record() -> Record {
  record_file.decode(saved_bytes()) else panic("it isn't damaged")
}

// What a command gives when it stops with this error.
pub fn error_result(message: Str) -> CommandResult {
  CommandResult { exit_code: 2, stderr: "owed: {message}\n" }
}

// Runs a command that has to succeed, and returns what it prints.
pub fn output_of(arguments: Str, input: Str = "") -> ignorable Text {
  outcome = run_command(arguments, input: input)
  expect outcome.exit_code == 0 and outcome.stderr == ""
  outcome.stdout
}

pub fn run_with(answers: Str) { output_of("run -", answers) }

// Runs with these answers, and expects a summary with these counts.
pub fn expect_run(answers: Str, up_to_date: Str, outbox: Str, held_back: Str? = none) {
  var summary = "Up to date: {up_to_date} terminals.\nOutbox: {outbox}.\n"
  if held_back is some(terminals) { summary += "Held back on {terminals}.\n" }
  expect output_of("run -", answers) == summary
}

// What a chain, a store or a terminal sets.
pub type Layer = Map<Text, RawJson>

pub fn layer(object: Str) -> Layer {
  json.decode<Layer>(object) catch _ { panic("it's JSON") }
}

// What settings.json has. Each chain has one store.
pub data Setup {
  hold_after: Int? = 2,
  names: List<Text> = ["a", "b", "x", "y"],
  groups: Map<Text, List<Text>> = Map.of_pairs([("g", ["y", "x"])]),
  chain: Text = "C",
  settings: Layer = layer(`{"a":0,"b":0,"x":0,"y":0}`),
  store: Text = "S",
  store_settings: Layer = Layer(),
  ids: List<Text> = ["T"],
  own_settings: Map<Text, Layer> = Map(),  // These are by the terminal's id.
  other_chains: List<Setup> = [],          // Only their fields from `chain` on are used.
}

// It leaves out each optional member that would be empty.
pub fn Setup.write(self, path: Str = "settings.json") {
  var document = json.object().put("names", @names)
  if not @groups.is_empty() { document = document.put("groups", @groups) }
  if @hold_after is some(count) { document = document.put("hold_after", count) }
  chains = Map.of([self] + @other_chains, setup => (setup.chain, setup.chain_json()))
  write_file(path, document.put("chains", chains).finish())
}

fn Setup.chain_json(self) -> RawJson {
  terminals = Map.of(@ids, id => (id, level_json(@own_settings.get(id) else Layer(), Map())))
  store = level_json(@store_settings, Map.of_pairs([("terminals", terminals)]))
  level_json(@settings, Map.of_pairs([("stores", Map.of_pairs([(@store, store)]))]))
}

// The object for a chain, a store or a terminal.
fn level_json(settings: Layer, take members: Map<Text, Map<Text, RawJson>>) -> RawJson {
  if not settings.is_empty() { members["settings"] = settings }
  json.encode_raw(members)
}

// Runs a command that has to succeed on these settings, and returns what it prints.
pub fn Setup.command(self, arguments: Str, input: Str = "") -> ignorable Text {
  @write()
  output_of(arguments, input)
}

pub fn Setup.run(self, answers: Str = "") -> ignorable Text { @command("run -", answers) }

pub fn Setup.set(edit self, names: Str, value: Int) {
  for name in names.words() { @settings[name] = json.encode_raw(value) }
}

// Each terminal has confirmed version 1, where all is 0, and been sent version 2, where all is 1.
pub fn with_change_sent(scene: fn(edit Setup), ids: List<Text> = ["T"]) {
  scenarios.run(main.main, autostart: false, () => {
    var setup = Setup { ids }
    setup.run()
    setup.set("a b x y", 1)
    setup.run(ids.map(id => answer(1, "applied", id)).join(""))
    scene(edit setup)
  })
}

pub const example: [u8] = embed "../example/settings.json"

pub fn with_example(scene: fn()) {
  scenarios.run(main.main, autostart: false, files: [("settings.json", example)], scene)
}

pub fn edit_settings(from: Str, to: Str) {
  text = read_file("settings.json") else panic("there are settings")
  expect text.contains(from)
  write_file("settings.json", text.replace(from, to))
}

// Has each of the example's terminals confirm its first message.
pub fn settle() {
  run_with("")
  run_with(answer(1, "applied", "T1") + answer(1, "applied", "T2") + answer(1, "applied", "T3"))
  expect outbox_text() == ""
}
