// Tests terminals that leave settings.json or are reset, by running the real main on a simulated
// machine.
import server/scenarios { CommandResult, read_file_bytes, run_command, write_file }
import ./helpers {
  answer, edit_settings, error_result, example, outbox_text, run_with, settle, with_example,
}

test "a terminal that leaves the fleet gets nothing, and keeps its numbering" with scenarios {
  with_example(() => {
    expect run_command("run").exit_code == 0
    edit_settings(`"T3": {}`, "")
    expect run_command("run").exit_code == 0
    expect not outbox_text().contains("T3")
    edit_settings(`"T1": {}`, `"T1": {}, "T3": {}`)
    expect run_command("run").exit_code == 0
    expect outbox_text().contains(`"terminal":"T3","version":2,"kind":"replace"`)
  })
}

test "a terminal's answer counts while it's out of the fleet" with scenarios {
  with_example(() => {
    run_with("")
    edit_settings(`"T3": {}`, `"T4": {}`)
    run_with(answer(1, "applied", "T3"))
    edit_settings(`"T4": {}`, `"T3": {}`)
    run_with(answer(1, "applied", "T1") + answer(1, "applied", "T2"))
    expect run_command("show T3").stdout.contains("Confirmed  1 (in doubt)\n")
    [line] = outbox_text().lines() else panic("one message is owed")
    expect line.starts_with(`{"terminal":"T3","version":2,"kind":"replace"`)
  })
}

test "a terminal that's back from repair gets a replacement" with scenarios {
  with_example(() => {
    settle()
    edit_settings(`"T1": {},`, "")
    run_with("")
    edit_settings(`"T2":`, `"T1": {}, "T2":`)
    expect run_command("status").stdout.starts_with("Up to date: 2 of 3 terminals.")
    run_with(answer(1, "applied", "T1"))
    [line] = outbox_text().lines() else panic("one message is owed")
    expect line.starts_with(`{"terminal":"T1","version":2,"kind":"replace"`)
    run_with(answer(2, "applied", "T1"))
    expect outbox_text() == ""
  })
}

test "a terminal that moves to another store isn't doubted" with scenarios {
  with_example(() => {
    settle()
    edit_settings(`"T1": {},`, "")
    edit_settings(`"T3": {}`, `"T1": {}, "T3": {}`)
    expect run_command("run").stdout.ends_with("Outbox: 1 update, 0 replacements.\n")
  })
}

test "resend gets a replacement to a terminal, whatever it confirmed before" with scenarios {
  with_example(() => {
    settle()
    expect run_command("resend T2 T9") == error_result("settings.json has no terminal T9")
    expect run_command("resend T1")
      == CommandResult { stdout: "The next run sends 1 replacement.\n" }
    run_with(answer(1, "applied", "T1"))
    [line] = outbox_text().lines() else panic("one message is owed")
    expect line.starts_with(`{"terminal":"T1","version":2,"kind":"replace"`)
    run_with(answer(2, "applied", "T1"))
    expect outbox_text() == ""
  })
}

test "resend takes a terminal that's on record and out of settings.json" with scenarios {
  with_example(() => {
    settle()
    edit_settings(`"T1": {},`, "")
    edit_settings(`"T3": {}`, `"T4": {}`)
    saved = read_file_bytes("record.bin")
    expect run_command("resend T1 T2 T9") == error_result("settings.json has no terminal T9")
    expect read_file_bytes("record.bin") == saved
    expect run_command("resend T3 T2 T1 T4 T3 T2") == CommandResult {
      stdout: """
        The next run sends 2 replacements.
        T3 is out of settings.json, and gets a replacement when it's back.
        T1 is out of settings.json, and gets a replacement when it's back.

        """,
    }

    // No run has found them missing, so this is all resend's doing.
    write_file("settings.json", example)
    expect run_command("run").stdout.ends_with("Outbox: 0 updates, 3 replacements.\n")
  })
}

test "resend disarms the control characters in an id" with scenarios {
  with_example(() => {
    edit_settings(`"T3"`, `"T\u001b3"`)
    run_with("")
    write_file("settings.json", example)
    expect run_command("resend T\u{1b}3").stdout.lines()[1].starts_with("T�3 is out of")
  })
}
