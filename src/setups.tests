// Helpers for tests that run the real main on one store's terminals.
import json
import server/scenarios { run_command, write_file }
import ./main

// What settings.json has. All its terminals are in one store, and have the same settings.
pub data Setup {
  hold_after: Int? = 2,
  names: List<Text> = ["a", "b", "x", "y"],
  groups: Map<Text, List<Text>> = Map.of_pairs([("g", ["y", "x"])]),
  settings: Map<Text, Int> = Map.of_pairs([("a", 0), ("b", 0), ("x", 0), ("y", 0)]),
  ids: List<Text> = ["T"],
}

pub fn Setup.write(self) {
  terminals = @ids.map(id => "\"{id}\":\{}").join(",")
  chain =
    "\{\"settings\":{json.encode(@settings)},\"stores\":\{\"S\":\{\"terminals\":\{{terminals}}}}}"
  var members = "\"names\":{json.encode(@names)},\"groups\":{json.encode(@groups)}"
  if @hold_after is some(count) { members += ",\"hold_after\":{count}" }
  write_file("settings.json", "\{{members},\"chains\":\{\"C\":{chain}}}")
}

// Runs a command that has to succeed on these settings, and returns what it prints.
pub fn Setup.command(self, arguments: Str, input: Str = "") -> ignorable Text {
  @write()
  outcome = run_command(arguments, input: input)
  expect outcome.exit_code == 0 and outcome.stderr == ""
  outcome.stdout
}

pub fn Setup.run(self, answers: Str = "") -> ignorable Text { @command("run -", answers) }

pub fn Setup.set(edit self, names: Str, value: Int) {
  for name in names.words() { @settings[name] = value }
}

pub fn answer(version: Int, outcome: Str, id: Str = "T", more: Str = "") -> Text {
  "\{\"terminal\":\"{id}\",\"version\":{version},\"result\":\"{outcome}\"{more}}\n"
}

pub fn rejection(version: Int, names: Str, reason: Str = "", id: Str = "T") -> Text {
  listed = names.words().map(name => json.quote(name)).join(",")
  answer(version, "rejected", id, ",\"settings\":[{listed}],\"reason\":{json.quote(reason)}")
}

// Each terminal has confirmed version 1, where all is 0, and been sent version 2, where all is 1.
pub fn with_change_sent(scene: fn(edit Setup), ids: List<Text> = ["T"]) {
  scenarios.run(main.main, autostart: false, () => {
    var setup = Setup { ids }
    setup.run()
    setup.set("a b x y", 1)
    setup.run(ids.map(id => answer(1, "applied", id)).join(""))
    scene(edit setup)
  })
}
