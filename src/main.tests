// Tests what a run reads and sends, by running the real main on a simulated machine.
import server/scenarios { CommandResult, read_file, run_command, write_file }
import ./helpers {
  answer, edit_settings, error_result, outbox_text, run_with, settle, with_example,
}

// Saved from the example by the first release, after T1 had confirmed its first message.
const unchecked_record: [u8] = embed "../test/unchecked_record.bin"

test "settings that are missing or wrong are reported" with scenarios {
  with_example(() => {
    expect run_command("--dir other show T1")
      == error_result("other/settings.json: no such file or folder")
    write_file("settings.json", `{"names":[],"chains":{"C":{"settings":{"a":1},"stores":{}}}}`)
    expect run_command("show T1")
      == error_result(`settings.json: "chains.C.settings.a": this setting isn't listed in names`)
  })
}

test "the first run sends everything, and a second offers the same messages" with scenarios {
  with_example(() => {
    expect run_command("run") == CommandResult {
      stdout: "Up to date: 0 of 3 terminals.\nOutbox: 0 updates, 3 replacements.\n",
    }

    first = outbox_text()
    expect first.lines()[1]
      == `{"terminal":"T2","version":1,"kind":"replace","settings":{"languages":["en"],`
        + `"receipt.footer":"Thank you!","receipt.header":"The Beanery","tip.enabled":false}}`
    expect run_command("run").exit_code == 0
    expect outbox_text() == first
  })
}

test "a damaged outbox is reported, and written again" with scenarios {
  with_example(() => {
    run_with("")
    whole = outbox_text()
    write_file("outbox.jsonl", whole.replace(`"T1","version":1`, `"T1","version":1000002`) + "\{")
    expect run_command("run") == CommandResult {
      exit_code: 1,
      stdout: "Up to date: 0 of 3 terminals.\nOutbox: 0 updates, 3 replacements.\n",
      stderr: """
        owed: outbox.jsonl:1: skipped: the version is far beyond any that was sent
        owed: outbox.jsonl:4: skipped: must be JSON, but ends too soon

        """,
    }

    expect outbox_text() == whole
  })
}

test "a record from before there were checksums is still read" with scenarios {
  with_example(() => {
    write_file("record.bin", unchecked_record)
    run_with(answer(1, "applied", "T2") + answer(1, "applied", "T3"))
    expect outbox_text() == ""
  })
}

test "a change goes to the terminals that inherit it, with its group" with scenarios {
  with_example(() => {
    settle()
    edit_settings("[10, 15, 20]", "[12.5, 18]")
    expect run_command("run") == CommandResult {
      stdout: "Up to date: 1 of 3 terminals.\nOutbox: 2 updates, 0 replacements.\n",
    }

    rest = `"version":2,"kind":"update","base":1,`
      + `"set":{"tip.enabled":true,"tip.presets":[12.5,18]},"remove":[]}`
    expect outbox_text().lines() == [`{"terminal":"T1",` + rest, `{"terminal":"T3",` + rest]
  })
}

test "a change that's undone before its answer is followed by a replacement" with scenarios {
  with_example(() => {
    settle()
    edit_settings("Merci !", "Merci bien !")
    run_with("")
    edit_settings("Merci bien !", "Merci !")
    run_with("")
    expect outbox_text().lines() == [
      `{"terminal":"T3","version":3,"kind":"replace","settings":{"languages":["fr","en"],`
        + `"receipt.footer":"Merci !","receipt.header":"The Beanery","tip.enabled":true,`
        + `"tip.presets":[10,15,20]}}`,
    ]
  })
}

test "a bad line is reported and skipped, and the rest count" with scenarios {
  with_example(() => {
    run_with("")
    torn = answer(1, "applied", "T2").first_bytes(43)
    write_file(
      "acks",
      answer(1, "applied", "T9")
        + "\n"
        + answer(Int.max_value(), "applied", "T2")
        + answer(1, "applied", "T1")
        + torn,
    )
    expect run_command("run acks") == CommandResult {
      exit_code: 1,
      stdout: "Up to date: 1 of 3 terminals.\nOutbox: 0 updates, 2 replacements.\n",
      stderr: """
        owed: acks:1: skipped: there's no such terminal
        owed: acks:3: skipped: the version is far beyond any that was sent
        owed: acks:5: skipped: must be JSON, but ends too soon

        """,
    }
  })
}

test "an answer may be a million versions beyond the last, and no more" with scenarios {
  with_example(() => {
    run_with("")
    expect run_command(
      "run -",
      input: answer(1_000_001, "applied", "T1") + answer(1_000_002, "applied", "T2"),
    )
      == CommandResult {
        exit_code: 1,
        stdout: "Up to date: 0 of 3 terminals.\nOutbox: 0 updates, 3 replacements.\n",
        stderr: "owed: -:2: skipped: the version is far beyond any that was sent\n",
      }

    expect outbox_text().contains(`"terminal":"T1","version":1000002,"kind":"replace"`)
    expect outbox_text().contains(`"terminal":"T2","version":1,"kind":"replace"`)

    // The limit moves with the terminal's last version.
    run_with(answer(2_000_002, "applied", "T1"))
    expect outbox_text().contains(`"terminal":"T1","version":2000003,"kind":"replace"`)
  })
}

test "every file of acknowledgments counts, even after a bad line" with scenarios {
  with_example(() => {
    run_with("")
    write_file("first", answer(1, "applied", "T1") + "nonsense\n")
    write_file("second", answer(1, "applied", "T2"))
    expect run_command("run first second -", input: answer(1, "applied", "T3")).exit_code == 1
    expect outbox_text() == ""
  })
}

test "a file of acknowledgments that can't be read stops the run" with scenarios {
  with_example(() => {
    expect run_command("run missing") == error_result("missing: no such file or folder")
    expect read_file("outbox.jsonl") is none
  })
}

test "an answer from before a terminal's first message doesn't confirm it" with scenarios {
  with_example(() => {
    run_with(answer(1, "applied", "T1"))
    run_with(answer(1, "applied", "T1"))
    expect outbox_text().contains(`"terminal":"T1","version":2,"kind":"replace"`)
  })
}
