// Helpers for the tests that run the real main on a simulated machine.
import json
import server/scenarios { CommandResult, read_file, read_file_bytes, run_command, write_file }
import ./main
import ./record { Record }
import ./record_file

// One line of acknowledgments.
pub fn answer(version: Int, outcome: Str, id: Str = "T", more: Str = "") -> Text {
  "\{\"terminal\":\"{id}\",\"version\":{version},\"result\":\"{outcome}\"{more}}\n"
}

// `names` has spaces between them.
pub fn rejection(version: Int, names: Str, reason: Str? = none, id: Str = "T") -> Text {
  var more = ",\"settings\":[{names.words().map(name => json.quote(name)).join(",")}]"
  if reason is some(text) { more += ",\"reason\":{json.quote(text)}" }
  answer(version, "rejected", id, more)
}

pub fn outbox_text() -> Text { read_file("outbox.jsonl") else panic("there's an outbox") }

pub data Offered { version: Int, line: Text }

// Each terminal's message in the outbox.
pub fn offers() -> Map<Text, Offered> {
  Map.of(outbox_text().lines(), line => {
    message = json.parse(line)
    (message.at("terminal").text(), Offered { version: message.at("version").int(), line })
  })
}

// The line that the outbox has for a replacement.
pub fn replacement(version: Int, settings: Str, id: Str = "T") -> Text {
  "\{\"terminal\":\"{id}\",\"version\":{version},\"kind\":\"replace\",\"settings\":{settings}}\n"
}

// The line that the outbox has for an update that removes nothing.
pub fn update(version: Int, base: Int, set: Str, id: Str = "T") -> Text {
  "\{\"terminal\":\"{id}\",\"version\":{version},\"kind\":\"update\",\"base\":{base},"
    + "\"set\":{set},\"remove\":[]}\n"
}

pub fn saved_bytes() -> List<u8> { read_file_bytes("record.bin") else panic("there's a record") }

pub fn saved_record() -> Record {
  record_file.decode(saved_bytes()) else panic("it isn't damaged")
}

// What a command gives when it stops with this error.
pub fn error_result(message: Str) -> CommandResult {
  CommandResult { exit_code: 2, stderr: "owed: {message}\n" }
}

// Runs a command that has to succeed, and returns what it prints.
pub fn output_of(arguments: Str, input: Str = "") -> ignorable Text {
  outcome = run_command(arguments, input: input)
  expect outcome.exit_code == 0 and outcome.stderr == ""
  outcome.stdout
}

pub fn run_with(answers: Str) { output_of("run -", answers) }

// Runs with these answers, and expects a summary with these counts.
pub fn expect_run(answers: Str, up_to_date: Str, outbox: Str, held_back: Str? = none) {
  var summary = "Up to date: {up_to_date} terminals.\nOutbox: {outbox}.\n"
  if held_back is some(terminals) { summary += "Held back on {terminals}.\n" }
  expect output_of("run -", answers) == summary
}

// What settings.json has. All its terminals are in one store, and have the same settings.
pub data Setup {
  hold_after: Int? = 2,
  names: List<Text> = ["a", "b", "x", "y"],
  groups: Map<Text, List<Text>> = Map.of_pairs([("g", ["y", "x"])]),
  settings: Map<Text, Int> = Map.of_pairs([("a", 0), ("b", 0), ("x", 0), ("y", 0)]),
  ids: List<Text> = ["T"],
}

pub fn Setup.write(self) {
  terminals = @ids.map(id => "\"{id}\":\{}").join(",")
  chain =
    "\{\"settings\":{json.encode(@settings)},\"stores\":\{\"S\":\{\"terminals\":\{{terminals}}}}}"
  var members = "\"names\":{json.encode(@names)},\"groups\":{json.encode(@groups)}"
  if @hold_after is some(count) { members += ",\"hold_after\":{count}" }
  write_file("settings.json", "\{{members},\"chains\":\{\"C\":{chain}}}")
}

// Runs a command that has to succeed on these settings, and returns what it prints.
pub fn Setup.command(self, arguments: Str, input: Str = "") -> ignorable Text {
  @write()
  output_of(arguments, input)
}

pub fn Setup.run(self, answers: Str = "") -> ignorable Text { @command("run -", answers) }

pub fn Setup.set(edit self, names: Str, value: Int) {
  for name in names.words() { @settings[name] = value }
}

// Each terminal has confirmed version 1, where all is 0, and been sent version 2, where all is 1.
pub fn with_change_sent(scene: fn(edit Setup), ids: List<Text> = ["T"]) {
  scenarios.run(main.main, autostart: false, () => {
    var setup = Setup { ids }
    setup.run()
    setup.set("a b x y", 1)
    setup.run(ids.map(id => answer(1, "applied", id)).join(""))
    scene(edit setup)
  })
}
