// Follows README.md's steps for a damaged or lost record.bin, by running the real main on a
// simulated machine.
import server/scenarios { read_file, read_file_bytes, remove_file, run_command, write_file }
import ./main
import ./setups { Setup, answer }

fn outbox_text() -> Text { read_file("outbox.jsonl") else panic("there's an outbox") }

fn saved_bytes() -> List<u8> { read_file_bytes("record.bin") else panic("there's a record") }

fn Setup.start_afresh(self, answers: Str) {
  @write()
  unanswered = outbox_text()
    .lines()
    .map(line => { "{line.cut_text(`,"kind":`).0},\"result\":\"wrong_base\"}\n" })

  remove_file("record.bin")
  remove_file("outbox.jsonl")
  _ = run_command("run -", input: "{answers}{unanswered.join("")}")
}

fn Setup.restore(self, backup: [u8], answers: Str, resent: Str, forgotten: Str) {
  write_file("record.bin", backup)
  @command("resend {resent}")
  @run(answers)
  @command("forget {forgotten}")
}

test "starting afresh while a terminal is away doesn't use its version again" with scenarios {
  scenarios.run(main.main, autostart: false, () => {
    var setup = Setup {}
    setup.run()
    var answers = answer(1, "applied")
    setup.set("a", 2)
    setup.run(answers)
    setup.ids = []
    setup.start_afresh(answers)

    setup.ids = ["T"]
    setup.set("a", 3)
    setup.command("resend T")
    setup.run(answers)
    expect outbox_text().starts_with(`{"terminal":"T","version":3,"kind":"replace"`)
    answers += answer(2, "applied")
    expect setup.run(answers).starts_with("Up to date: 0 of 1")
    expect setup.run(answers + answer(3, "applied")).starts_with("Up to date: 1 of 1")
  })
}

test "a backup can be restored though a terminal has come and gone since" with scenarios {
  scenarios.run(main.main, autostart: false, () => {
    var setup = Setup {}
    setup.run()
    var answers = answer(1, "applied")
    setup.run(answers)
    backup = saved_bytes()
    setup.ids = ["T", "U"]
    setup.run(answers)

    // Unless U has answered, neither the outbox nor the answers show that it was ever there.
    if each(true, false) { answers += answer(1, "applied", "U") }
    setup.ids = []
    setup.run(answers)
    setup.command("forget U")
    setup.ids = ["T"]
    setup.restore(backup, answers, resent: "T U", forgotten: "U")

    expect outbox_text().starts_with(`{"terminal":"T","version":2,"kind":"replace"`)
    expect setup.command("forget U") == "Forgot 0 terminals.\n"
    expect setup.run(answers + answer(1, "applied", "U")).starts_with("Up to date: 0 of 1")
  })
}
