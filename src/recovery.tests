// Tests a damaged, lost or restored record.bin, and README.md's steps for those, by running the
// real main on a simulated machine.
import json
import server/scenarios { CommandResult, read_file_bytes, remove_file, run_command, write_file }
import ./helpers {
  Offered, Setup, answer, edit_settings, error_result, layer, offers, outbox_text, output_of,
  replacement, run_with, saved_bytes, saved_record, settle, update, with_change_sent, with_example,
}
import ./main

test "a damaged or lost record stops the run" with scenarios {
  with_example(() => {
    expect run_command("run").exit_code == 0
    write_file("record.bin", "nonsense")
    expect run_command("run") == error_result("record.bin is damaged")
    remove_file("record.bin")
    expect run_command("run")
      == error_result("record.bin is missing, but outbox.jsonl shows that there was one")
  })
}

test "a record that's damaged into another valid one stops the run" with scenarios {
  with_example(() => {
    settle()

    // If T3's history went under another id, its next message would be a second version 1.
    var saved = saved_bytes()
    at = saved.find_bytes("T3") else panic("it has T3's history")
    saved[at + 1] = '7'
    write_file("record.bin", saved)
    expect run_command("run") == error_result("record.bin is damaged")
    expect outbox_text() == ""
  })
}

test "a record that's restored from a backup uses no version in the outbox again" with scenarios {
  with_example(() => {
    settle()
    backup = saved_bytes()
    edit_settings("Merci !", "Merci bien !")
    run_with("")

    // T3 applies that version 2, and its answer comes only after the restore and another change.
    write_file("record.bin", backup)
    edit_settings("Merci bien !", "Au revoir !")
    run_with("")
    run_with(answer(2, "applied", "T3"))
    expect run_command("status").stdout.starts_with("Up to date: 2 of 3 terminals.")
    expect outbox_text().starts_with(`{"terminal":"T3","version":3,"kind":"replace"`)
  })
}

test "a restored record learns of a terminal that has come and gone since" with scenarios {
  with_example(() => {
    settle()
    backup = saved_bytes()
    edit_settings(`"T3": {}`, `"T4": {}`)
    run_with("")
    write_file("record.bin", backup)
    edit_settings(`"T4": {}`, `"T3": {}`)
    run_with("")
    edit_settings(`"T3": {}`, `"T4": {}`)
    run_with("")
    expect outbox_text().starts_with(`{"terminal":"T4","version":2,"kind":"replace"`)
  })
}

test "starting afresh with all the old answers uses no version again" with scenarios {
  with_example(() => {
    run_with(
      answer(7, "applied", "T1") + answer(40, "rejected", "T1") + answer(39, "applied", "T1")
    )
    expect outbox_text().contains(`"terminal":"T1","version":41,"kind":"replace"`)
  })
}

fn Setup.start_afresh(self, answers: Str) {
  remove_file("record.bin")
  @command("--recovering run -", answers)
}

// Gives a command all these ids at once, if there are any.
fn Setup.repeat(self, command: Str, ids: [Text]) {
  if not ids.is_empty() { @command("--recovering {command} {ids.join(" ")}") }
}

// What staff know of the time since a backup. They don't know what's in it.
data Diary { resent: List<Text> = [], retried: List<Text> = [], forgotten: List<Text> = [] }

fn Setup.restore(self, backup: [u8], answers: Str, diary: Diary) {
  write_file("record.bin", backup)
  @repeat("resend", diary.resent)
  @command("--recovering run -", answers)
  @repeat("retry a", diary.retried)
  @repeat("forget", diary.forgotten)
}

test "starting afresh while a terminal is away doesn't use its version again" with scenarios {
  scenarios.run(main.main, autostart: false, () => {
    var setup = Setup {}
    setup.run()
    var answers = answer(1, "applied")
    setup.set("a", 2)
    setup.run(answers)
    setup.ids = []
    setup.start_afresh(answers)

    setup.ids = ["T"]
    setup.set("a", 3)
    setup.command("resend T")
    setup.run(answers)
    expect outbox_text().starts_with(`{"terminal":"T","version":3,"kind":"replace"`)
    answers += answer(2, "applied")
    expect setup.run(answers).starts_with("Up to date: 0 of 1")
    expect setup.run(answers + answer(3, "applied")).starts_with("Up to date: 1 of 1")
  })
}

test "a backup can be restored though a terminal has come and gone since" with scenarios {
  scenarios.run(main.main, autostart: false, () => {
    var setup = Setup {}
    setup.run()
    var answers = answer(1, "applied")
    setup.run(answers)
    backup = saved_bytes()
    setup.ids = ["T", "U"]
    setup.run(answers)

    // Unless U has answered, neither the outbox nor the answers show that it was ever there.
    if each(true, false) { answers += answer(1, "applied", "U") }
    setup.ids = []
    setup.run(answers)
    setup.command("forget U")
    setup.ids = ["T"]
    setup.restore(backup, answers, Diary { resent: ["T", "U"], forgotten: ["U"] })

    expect outbox_text().starts_with(`{"terminal":"T","version":2,"kind":"replace"`)
    expect setup.command("forget U") == "Forgot 0 terminals.\n"
    expect setup.run(answers + answer(1, "applied", "U")).starts_with("Up to date: 0 of 1")
  })
}

test "starting afresh believes the outbox, however far its versions have leapt" with scenarios {
  with_change_sent((edit setup) => {
    for leap in 1..=each(1, 3) { setup.run(answer(leap * 1_000_000, "applied")) }
    version = offers()["T"].version
    setup.start_afresh("")
    expect offers()["T"].version == version + 1
  })
}

test "a garbled outbox can't use up a terminal's numbers in a recovery" with scenarios {
  with_change_sent((edit _) => {
    write_file(
      "outbox.jsonl",
      outbox_text().replace(`"version":2`, "\"version\":{Int.max_value()}"),
    )
    expect run_command("--recovering run").stderr
      == "owed: outbox.jsonl:1: skipped: the version is far beyond any that was sent\n"
    expect offers()["T"].version == 2
  })
}

test "only a recovering run starts afresh beside an outbox, and not from a damaged record"
    with scenarios {
  with_change_sent((edit _) => {
    write_file("record.bin", "nonsense")
    expect run_command("--recovering run").stderr == "owed: record.bin is damaged\n"
    remove_file("record.bin")
    expect run_command(each("run", "--recovering resend T", "--recovering forget U")).exit_code == 2
    expect read_file_bytes("record.bin") is none
  })
}

test "a recovery forgets no terminal in settings.json, and ends with its commands" with scenarios {
  with_change_sent((edit setup) => {
    setup.start_afresh(answer(1, "applied"))
    expect run_command("--recovering forget T").stderr
      == "owed: settings.json still has terminal T\n"
    expect run_command(each("resend U", "retry a U", "forget U")).exit_code == 2
    expect run_command("run -", input: answer(1, "applied", "U")).stderr
      == "owed: -:1: skipped: there's no such terminal\n"
  })
}

test "in a recovery, resend puts an unknown id on record, and retry doesn't" with scenarios {
  with_change_sent((edit setup) => {
    setup.command("--recovering resend U")
    setup.command("--recovering retry a V")
    expect saved_record().histories.keys() == ["T", "U"]
  })
}

test "whatever fails, starting afresh can be run again" with scenarios {
  with_change_sent(
    (edit setup) => {
      write_file("answers", answer(1, "applied") + answer(1, "applied", "U"))
      setup.ids = ["T"]
      setup.write()
      remove_file("record.bin")
      _ = simulate(() => run_command("--recovering run answers"))
      setup.command("--recovering run answers")
      setup.ids = ["U"]
      setup.run()
      expect outbox_text().starts_with(`{"terminal":"U","version":3,"kind":"replace"`)
    },
    ids: ["T", "U"],
  )
}

type Id = p | q | r

type Step =
  | put_in(Id)
  | take_out(Id)
  | change
  | run
  | confirm(Id)  // Adds an answer to the terminal's message in the outbox, if it has one.
  | resend(Id)
  | retry(Id)
  | retire(Id)

type Steps = List<Step> where it.size <= 12

data Story {
  setup: Setup = Setup { ids: ["p"] },
  changes: Int = 0,
  answers: Text = "",
  diary: Diary = Diary {},
  messages: Map<(Text, Int), Text> = Map(),
}

// Returns whether the command was accepted.
fn Story.try_command(self, arguments: Str) -> Bool {
  @setup.write()
  run_command(arguments).exit_code == 0
}

fn Story.play(edit self, step: Step) {
  match step {
    :put_in(id) => {
      @setup.ids.push_unique(id.name)
      @diary.forgotten.retain(other => other != id.name)
    }
    :take_out(id) => if @setup.ids.has(id.name) {
      @setup.ids.retain(other => other != id.name)
      @diary.resent.push(id.name)
    }
    :change => {
      @changes += 1
      @setup.set("a", @changes)
    }
    :run => {
      @setup.run(@answers)
      for id, offer in offers() { @messages[(id, offer.version)] = offer.line }
    }
    :confirm(id) => if offers().get(id.name) is some(offer) {
      @answers += answer(offer.version, "applied", id.name)
    }
    :resend(id) => if @try_command("resend {id.name}") { @diary.resent.push(id.name) }
    :retry(id) => if @try_command("retry a {id.name}") { @diary.retried.push(id.name) }
    :retire(id) => {
      @play(:take_out(id))
      if @try_command("forget {id.name}") { @diary.forgotten.push(id.name) }
    }
  }
}

// Each terminal's highest version in the outbox or the answers.
fn Story.highest_versions(self) -> Map<Text, Int> {
  var highest = Map<Text, Int>()
  for line in "{outbox_text()}{@answers}".lines() {
    parsed = json.parse(line)
    edit version = highest.get_or_insert(parsed.at("terminal").text(), 0)
    version = max(version, parsed.at("version").int())
  }

  highest
}

fn Story.expect_no_reuse(self, highest: Map<Text, Int>) {
  for id, Offered { version, line } in offers() {
    expect version > (highest.get(id) else 0) or @messages.get((id, version)) == line
  }
}

test "recovery needs no knowledge of the backup, and uses no version again" (
  before: Steps,
  since: Steps,
  has_backup: Bool,
  runs_often: Bool,
) with scenarios {
  scenarios.run(main.main, autostart: false, () => {
    var story = Story {}, backup = List<u8>()
    story.play(:run)
    for part in [before, since] {
      backup = saved_bytes()
      if has_backup { story.diary = Diary {} }
      for step in part {
        if runs_often { story.play(:run) }
        story.play(step)
      }
    }

    highest = story.highest_versions()
    if has_backup {
      story.setup.restore(backup, story.answers, story.diary)
    } else {
      story.setup.start_afresh(story.answers)
      story.setup.repeat("forget", story.diary.forgotten)
    }

    // No answer is warned of, and what was forgotten is so again.
    story.expect_no_reuse(highest)
    story.setup.run(story.answers)
    for id in story.diary.forgotten {
      expect story.setup.command("forget {id}") == "Forgot 0 terminals.\n"
    }

    // The old answers needn't be read again when the terminals come back.
    for id in Id.all { story.play(:put_in(id)) }
    story.play(:change)
    story.setup.run()
    story.expect_no_reuse(highest)
    for id in story.diary.resent { expect offers()[id].line.contains(`"kind":"replace"`) }
  })
}

test "a shop in another folder starts afresh, catches up, and then has its record damaged"
    with scenarios {
  scenarios.run(main.main, autostart: false, () => {
    var setup = Setup {
      hold_after: none,
      names: ["footer", "languages", "tip.enabled", "tip.presets"],
      groups: Map.of_pairs([("tipping", ["tip.enabled", "tip.presets"])]),
      chain: "beanery",
      settings: layer(
        `{"footer":"Thanks", "languages":["en"], "tip.enabled":true, "tip.presets":[10,15]}`
      ),
      store: "harbor",
      store_settings: layer(`{"languages": ["fr", "en"], "tip.presets": [5, 10]}`),
      ids: ["T1", "T2"],
      own_settings: Map.of_pairs([("T1", layer(`{"footer": null}`))]),
    }

    setup.write("shop/settings.json")
    french = `{"languages":["fr"]}`
    write_file("shop/outbox.jsonl", update(2, 1, french, "T1") + replacement(3, french, "T2"))
    write_file("acks.jsonl", answer(1, "applied", "T1") + answer(4, "applied", "T9"))
    expect run_command("--dir shop run acks.jsonl")
      == error_result("record.bin is missing, but outbox.jsonl shows that there was one")
    expect output_of("--dir shop --recovering run acks.jsonl")
      == "Up to date: 0 of 2 terminals.\nOutbox: 0 updates, 2 replacements.\n"
    expect output_of("--dir shop --recovering forget T9 T8") == "Forgot 2 terminals.\n"

    // T2's answer is about its message from before the loss.
    answers = answer(1, "applied", "T7") + answer(3, "applied", "T1") + answer(3, "applied", "T2")
    expect run_command("--dir shop run acks.jsonl -", input: answers) == CommandResult {
      exit_code: 1,
      stdout: "Up to date: 1 of 2 terminals.\nOutbox: 0 updates, 1 replacement.\n",
      stderr: "owed: -:1: skipped: there's no such terminal\n",
    }

    expect output_of("--dir shop show T1") == """
      Terminal   T1
      Store      beanery/harbor
      Confirmed  3
      State      up to date

      SETTING      DESIRED      CONFIRMED
      languages    ["fr","en"]  (same)
      tip.enabled  true         (same)
      tip.presets  [5,10]       (same)

      """

    setup.store_settings = layer(`{"languages": ["fr", "en"], "tip.presets": [5, 10, 20]}`)
    setup.write("shop/settings.json")
    expect output_of("--dir shop run acks.jsonl -", answer(4, "applied", "T2"))
      == "Up to date: 0 of 2 terminals.\nOutbox: 2 updates, 0 replacements.\n"
    expect output_of("--dir shop run -", answer(4, "wrong_base", "T1") + answer(5, "applied", "T2"))
      == "Up to date: 1 of 2 terminals.\nOutbox: 0 updates, 1 replacement.\n"

    write_file("shop/record.bin", "nonsense\n")
    expect run_command("--dir shop --recovering run") == error_result("record.bin is damaged")
  })
}
