// Tests `forget`, by running the real main on a simulated machine.
import server/scenarios {
  CommandResult, check_all_or_nothing, check_concurrent, run_command, write_file,
}
import ./helpers {
  Setup, answer, error_result, expect_run, layer, outbox_text, rejection, replacement, saved_bytes,
  saved_record, with_change_sent,
}
import ./main

// Saved before there was `forget`, as `with_two_retired` leaves it.
const unforgetting_record: [u8] = embed "../test/unforgetting_record.bin"

fn Setup.expect_error(self, arguments: Str, message: Str) {
  @write()
  saved = saved_bytes()
  expect run_command(arguments) == error_result(message)
  expect saved_bytes() == saved
}

// T, U and V have each confirmed version 1, had `a` held for rejecting versions 2 and 3, and been
// sent version 4. U and V have just been taken out of settings.json.
fn with_two_retired(scene: fn(edit Setup)) {
  ids: List<Text> = ["T", "U", "V"]
  with_change_sent((edit setup) => {
    for version in 2..=3 {
      setup.run(ids.map(id => rejection(version, "a", "{id} objects", id)).join(""))
    }

    setup.ids = ["T"]
    setup.write()
    scene(edit setup)
  }, ids)
}

test "forget counts each terminal once, whether or not a run has missed it" with scenarios {
  with_two_retired((edit setup) => {
    if each(false, true) { setup.run() }
    expect setup.command("forget U U") == "Forgot 1 terminal.\n"
    expect setup.command("forget U V") == "Forgot 1 terminal.\n"
    expect setup.command("forget V U") == "Forgot 0 terminals.\n"
  })
}

test "forget refuses an id that's in settings.json or was never on record" with scenarios {
  with_two_retired((edit setup) => {
    setup.expect_error("forget U T", "settings.json still has terminal T")
    setup.expect_error("forget U W", "record.bin has no terminal W")
    expect run_command("forget").exit_code == 2

    setup.command("forget V")
    setup.ids = ["T", "V", "W"]
    id = each("V", "W")
    setup.expect_error("forget U {id}", "settings.json still has terminal {id}")
  })
}

test "forget leaves the other terminals alone, and the outbox to the next run" with scenarios {
  with_two_retired((edit setup) => {
    was = saved_record()
    outbox = outbox_text()
    setup.command("forget U")
    for id in ["T", "V"] { expect saved_record().history_of(id) == was.history_of(id) }
    expect outbox_text() == outbox

    // U's line in the old outbox doesn't bring it back.
    setup.run()
    expect outbox_text().lines() == outbox.lines()[..1]
    expect setup.command("forget U") == "Forgot 0 terminals.\n"
  })
}

test "record.bin has no setting or reason of a forgotten terminal, whatever it answers"
    with scenarios {
  with_change_sent((edit setup) => {
    setup.set("a", 987654321)
    setup.run()
    var answers = answer(3, "applied")
    setup.set("b", 2)
    setup.run(answers)
    answers += rejection(4, "b", "a private reason")
    setup.run(answers)
    traces = ["987654321", "private"]
    expect traces.all(text => saved_bytes().contains(text))

    setup.ids = []
    setup.command("forget T")
    forgotten = saved_bytes()
    expect not traces.any(text => forgotten.contains(text))
    late = each(answer(5, "applied"), answer(5, "wrong_base"), rejection(5, "b", "private"))
    setup.run(answers + late)
    expect saved_bytes() == forgotten
  })
}

test "a forgotten id that's put back is a new terminal, and can be forgotten again" with scenarios {
  with_two_retired((edit setup) => {
    setup.command("forget U")
    setup.ids = ["Z"]
    as_new = setup.command("status") + setup.command("show Z")
    setup.ids = ["U"]
    expect setup.command("status") + setup.command("show U") == as_new.replace("Z", "U")

    // The old terminal's answers say nothing of the new one, before its first message or after.
    old_answers = answer(1, "applied", "U")
      + rejection(2, "a", id: "U")
      + rejection(3, "a", id: "U")
      + answer(4, each("applied", "rejected", "wrong_base"), "U")
    for _ in 0..2 {
      setup.run(old_answers)
      expect outbox_text() == replacement(5, `{"a":1,"b":1,"x":1,"y":1}`, "U")
      expect setup.command("status") == """
        Up to date: 0 of 1 terminal.

        TERMINAL  STORE  CONFIRMED  WAITING SINCE         REFUSALS  STATE
        U         C/S    never      2027-03-01 09:00 UTC  0         version 5 is unanswered

        """
    }

    expect setup.run(old_answers + answer(5, "applied", "U")).starts_with("Up to date: 1 of 1")
    setup.ids = []
    expect setup.command("forget U") == "Forgot 1 terminal.\n"
  })
}

test "a version that a forgotten terminal answers about isn't used again" with scenarios {
  with_two_retired((edit setup) => {
    setup.command("forget U")
    setup.run(answer(9, "applied", "U"))
    expect run_command("run -", input: answer(1_000_010, "applied", "U")).stderr
      == "owed: -:1: skipped: the version is far beyond any that was sent\n"
    expect setup.command("forget U") == "Forgot 0 terminals.\n"
    setup.ids = ["U"]
    setup.run()
    expect outbox_text().starts_with(`{"terminal":"U","version":10,"kind":"replace"`)
  })
}

test "resend and retry refuse a forgotten id, except while it's in settings.json" with scenarios {
  with_two_retired((edit setup) => {
    setup.command("forget U")
    command = each("resend T V U", "retry a T V U")
    setup.expect_error(command, "settings.json has no terminal U")
    setup.ids = ["T", "U"]
    setup.command(command)
    setup.ids = ["T"]
    setup.expect_error(command, "settings.json has no terminal U")

    // It takes a run to put it on record again.
    setup.ids = ["T", "U"]
    setup.run()
    setup.ids = ["T"]
    setup.command(command)
  })
}

test "retry for all terminals passes over the forgotten ones" with scenarios {
  with_two_retired((edit setup) => {
    setup.command("forget U V")
    setup.ids = ["T", "V"]
    expect setup.command("retry a") == "Released 1 hold.\n"
    expect setup.command("forget U") == "Forgot 0 terminals.\n"
  })
}

test "restoring an earlier backup undoes forget" with scenarios {
  with_two_retired((edit setup) => {
    backup = saved_bytes()
    setup.command("forget U V")
    write_file("record.bin", backup)
    setup.run()
    expect setup.command("forget U V") == "Forgot 2 terminals.\n"
  })
}

test "forget and another command at once act as if one ran after the other" with scenarios {
  with_two_retired((edit _) => {
    write_file("answers", answer(4, "applied") + rejection(4, "b", id: "U"))
    check_concurrent("forget U", each("run answers", "forget U V", "resend U", "retry a"))
  })
}

test "whatever fails, forget leaves the old record or the new one" with scenarios {
  with_two_retired((edit _) => check_all_or_nothing("forget U V"))
}

test "an older record opens with nothing forgotten" with scenarios {
  with_two_retired((edit setup) => {
    write_file("record.bin", unforgetting_record)
    expect setup.command("forget U V") == "Forgot 2 terminals.\n"
    expect setup.command("show T").ends_with("a          T objects\n")
    expect not saved_bytes().contains("U objects")
  })
}

test "three of four terminals are retired, and are forgotten in two goes" with scenarios {
  scenarios.run(main.main, autostart: false, () => {
    var setup = Setup {
      hold_after: 1,
      names: ["footer", "languages"],
      groups: Map(),
      settings: layer(`{"footer": "Thanks", "languages": ["en"]}`),
      ids: ["T1", "T2", "T3", "T4"],
    }

    setup.write()
    expect_run("", "0 of 4", "0 updates, 4 replacements")
    answers = answer(1, "applied", "T1")
      + answer(1, "applied", "T2")
      + rejection(1, "footer", "too long", "T3")
    expect_run(answers, "2 of 4", "0 updates, 2 replacements", held_back: "1 terminal")

    setup.ids = ["T1"]
    setup.write()
    expect run_command("forget T2 T1") == error_result("settings.json still has terminal T1")
    expect run_command("forget T4 T9") == error_result("record.bin has no terminal T9")
    expect run_command("forget T2 T3 T2") == CommandResult { stdout: "Forgot 2 terminals.\n" }
    expect run_command("run -", input: answers) == CommandResult {
      stdout: "Up to date: 1 of 1 terminal.\nOutbox: 0 updates, 0 replacements.\n",
    }

    expect run_command("resend T2") == error_result("settings.json has no terminal T2")
    expect run_command("forget T3 T4") == CommandResult { stdout: "Forgot 1 terminal.\n" }
  })
}
