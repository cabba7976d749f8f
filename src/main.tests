// These tests run the real main on a simulated machine.
import server/scenarios {
  CommandResult, check_all_or_nothing, check_concurrent, move_clock, read_file, read_file_bytes,
  remove_file, run_command, write_file,
}
import ./helpers {
  Layer, Offered, Setup, answer, error_result, expect_run, layer, offers, outbox_text, rejection,
  run_with, saved_bytes,
}

const example: [u8] = embed "../example/settings.json"

// Saved from the example by the first release, after T1 had confirmed its first message.
const unchecked_record: [u8] = embed "../test/unchecked_record.bin"

// Saved before messages were let go. T1 and T2 confirmed version 1, with a footer of 0, and were
// sent versions 2 to 15, with footers of 1 to 14. Then T1 rejected version 3, and T2 left
// settings.json.
const unlimited_record: [u8] = embed "../test/unlimited_record.bin"

fn with_example(scene: fn()) {
  scenarios.run(main, autostart: false, files: [("settings.json", example)], scene)
}

fn edit_settings(from: Str, to: Str) {
  text = read_file("settings.json") else panic("there are settings")
  expect text.contains(from)
  write_file("settings.json", text.replace(from, to))
}

// Has every terminal confirm its first message.
fn settle() {
  run_with("")
  run_with(answer(1, "applied", "T1") + answer(1, "applied", "T2") + answer(1, "applied", "T3"))
  expect outbox_text() == ""
}

test "show prints what a terminal inherits" with scenarios {
  with_example(() => {
    expect run_command("show T2") == CommandResult {
      stdout: """
        Terminal   T2
        Store      beanery/harbor
        Confirmed  never
        State      replacement not sent yet

        SETTING         DESIRED        CONFIRMED
        languages       ["en"]         -
        receipt.footer  "Thank you!"   -
        receipt.header  "The Beanery"  -
        tip.enabled     false          -

        """,
    }

    expect run_command("show T9") == error_result("settings.json has no terminal T9")
  })
}

test "settings that are missing or wrong are reported" with scenarios {
  with_example(() => {
    expect run_command("--dir other show T1")
      == error_result("other/settings.json: no such file or folder")
    write_file("settings.json", `{"names":[],"chains":{"C":{"settings":{"a":1},"stores":{}}}}`)
    expect run_command("show T1")
      == error_result(`settings.json: "chains.C.settings.a": this setting isn't listed in names`)
  })
}

test "the first run sends everything, and a second offers the same messages" with scenarios {
  with_example(() => {
    expect run_command("run") == CommandResult {
      stdout: "Up to date: 0 of 3 terminals.\nOutbox: 0 updates, 3 replacements.\n",
    }

    first = outbox_text()
    expect first.lines()[1]
      == `{"terminal":"T2","version":1,"kind":"replace","settings":{"languages":["en"],`
        + `"receipt.footer":"Thank you!","receipt.header":"The Beanery","tip.enabled":false}}`
    expect run_command("run").exit_code == 0
    expect outbox_text() == first
  })
}

test "a terminal that leaves the fleet gets nothing, and keeps its numbering" with scenarios {
  with_example(() => {
    expect run_command("run").exit_code == 0
    edit_settings(`"T3": {}`, "")
    expect run_command("run").exit_code == 0
    expect not outbox_text().contains("T3")
    edit_settings(`"T1": {}`, `"T1": {}, "T3": {}`)
    expect run_command("run").exit_code == 0
    expect outbox_text().contains(`"terminal":"T3","version":2,"kind":"replace"`)
  })
}

test "a terminal's answer counts while it's out of the fleet" with scenarios {
  with_example(() => {
    run_with("")
    edit_settings(`"T3": {}`, `"T4": {}`)
    run_with(answer(1, "applied", "T3"))
    edit_settings(`"T4": {}`, `"T3": {}`)
    run_with(answer(1, "applied", "T1") + answer(1, "applied", "T2"))
    expect run_command("show T3").stdout.contains("Confirmed  1 (in doubt)\n")
    [line] = outbox_text().lines() else panic("one message is owed")
    expect line.starts_with(`{"terminal":"T3","version":2,"kind":"replace"`)
  })
}

test "a terminal that's back from repair gets a replacement" with scenarios {
  with_example(() => {
    settle()
    edit_settings(`"T1": {},`, "")
    run_with("")
    edit_settings(`"T2":`, `"T1": {}, "T2":`)
    expect run_command("status").stdout.starts_with("Up to date: 2 of 3 terminals.")
    run_with(answer(1, "applied", "T1"))
    [line] = outbox_text().lines() else panic("one message is owed")
    expect line.starts_with(`{"terminal":"T1","version":2,"kind":"replace"`)
    run_with(answer(2, "applied", "T1"))
    expect outbox_text() == ""
  })
}

test "a terminal that moves to another store isn't doubted" with scenarios {
  with_example(() => {
    settle()
    edit_settings(`"T1": {},`, "")
    edit_settings(`"T3": {}`, `"T1": {}, "T3": {}`)
    expect run_command("run").stdout.ends_with("Outbox: 1 update, 0 replacements.\n")
  })
}

test "a damaged or lost record stops the run" with scenarios {
  with_example(() => {
    expect run_command("run").exit_code == 0
    write_file("record.bin", "nonsense")
    expect run_command("run") == error_result("record.bin is damaged")
    remove_file("record.bin")
    expect run_command("run")
      == error_result("record.bin is missing, but outbox.jsonl shows that there was one")
  })
}

test "a record that's damaged into another valid one stops the run" with scenarios {
  with_example(() => {
    settle()

    // If T3's history went under another id, its next message would be a second version 1.
    var saved = saved_bytes()
    at = saved.find_bytes("T3") else panic("it has T3's history")
    saved[at + 1] = '7'
    write_file("record.bin", saved)
    expect run_command("run") == error_result("record.bin is damaged")
    expect outbox_text() == ""
  })
}

test "a record that's restored from a backup uses no version in the outbox again" with scenarios {
  with_example(() => {
    settle()
    backup = saved_bytes()
    edit_settings("Merci !", "Merci bien !")
    run_with("")

    // T3 applies that version 2, and its answer comes only after the restore and another change.
    write_file("record.bin", backup)
    edit_settings("Merci bien !", "Au revoir !")
    run_with("")
    run_with(answer(2, "applied", "T3"))
    expect run_command("status").stdout.starts_with("Up to date: 2 of 3 terminals.")
    expect outbox_text().starts_with(`{"terminal":"T3","version":3,"kind":"replace"`)
  })
}

test "a restored record learns of a terminal that has come and gone since" with scenarios {
  with_example(() => {
    settle()
    backup = saved_bytes()
    edit_settings(`"T3": {}`, `"T4": {}`)
    run_with("")
    write_file("record.bin", backup)
    edit_settings(`"T4": {}`, `"T3": {}`)
    run_with("")
    edit_settings(`"T3": {}`, `"T4": {}`)
    run_with("")
    expect outbox_text().starts_with(`{"terminal":"T4","version":2,"kind":"replace"`)
  })
}

test "a damaged outbox is reported, and written again" with scenarios {
  with_example(() => {
    run_with("")
    whole = outbox_text()
    write_file("outbox.jsonl", whole.replace(`"T1","version":1`, `"T1","version":1000002`) + "\{")
    expect run_command("run") == CommandResult {
      exit_code: 1,
      stdout: "Up to date: 0 of 3 terminals.\nOutbox: 0 updates, 3 replacements.\n",
      stderr: """
        owed: outbox.jsonl:1: skipped: the version is far beyond any that was sent
        owed: outbox.jsonl:4: skipped: must be JSON, but ends too soon

        """,
    }

    expect outbox_text() == whole
  })
}

test "a record from before there were checksums is still read" with scenarios {
  with_example(() => {
    write_file("record.bin", unchecked_record)
    run_with(answer(1, "applied", "T2") + answer(1, "applied", "T3"))
    expect outbox_text() == ""
  })
}

test "a change goes to the terminals that inherit it, with its group" with scenarios {
  with_example(() => {
    settle()
    edit_settings("[10, 15, 20]", "[12.5, 18]")
    expect run_command("run") == CommandResult {
      stdout: "Up to date: 1 of 3 terminals.\nOutbox: 2 updates, 0 replacements.\n",
    }

    rest = `"version":2,"kind":"update","base":1,`
      + `"set":{"tip.enabled":true,"tip.presets":[12.5,18]},"remove":[]}`
    expect outbox_text().lines() == [`{"terminal":"T1",` + rest, `{"terminal":"T3",` + rest]
  })
}

test "a change that's undone before its answer is followed by a replacement" with scenarios {
  with_example(() => {
    settle()
    edit_settings("Merci !", "Merci bien !")
    run_with("")
    edit_settings("Merci bien !", "Merci !")
    run_with("")
    expect outbox_text().lines() == [
      `{"terminal":"T3","version":3,"kind":"replace","settings":{"languages":["fr","en"],`
        + `"receipt.footer":"Merci !","receipt.header":"The Beanery","tip.enabled":true,`
        + `"tip.presets":[10,15,20]}}`,
    ]
  })
}

test "a bad line is reported and skipped, and the rest count" with scenarios {
  with_example(() => {
    run_with("")
    torn = answer(1, "applied", "T2").first_bytes(43)
    write_file(
      "acks",
      answer(1, "applied", "T9")
        + "\n"
        + answer(Int.max_value(), "applied", "T2")
        + answer(1, "applied", "T1")
        + torn,
    )
    expect run_command("run acks") == CommandResult {
      exit_code: 1,
      stdout: "Up to date: 1 of 3 terminals.\nOutbox: 0 updates, 2 replacements.\n",
      stderr: """
        owed: acks:1: skipped: there's no such terminal
        owed: acks:3: skipped: the version is far beyond any that was sent
        owed: acks:5: skipped: must be JSON, but ends too soon

        """,
    }
  })
}

test "an answer may be a million versions beyond the last, and no more" with scenarios {
  with_example(() => {
    run_with("")
    expect run_command(
      "run -",
      input: answer(1_000_001, "applied", "T1") + answer(1_000_002, "applied", "T2"),
    )
      == CommandResult {
        exit_code: 1,
        stdout: "Up to date: 0 of 3 terminals.\nOutbox: 0 updates, 3 replacements.\n",
        stderr: "owed: -:2: skipped: the version is far beyond any that was sent\n",
      }

    expect outbox_text().contains(`"terminal":"T1","version":1000002,"kind":"replace"`)
    expect outbox_text().contains(`"terminal":"T2","version":1,"kind":"replace"`)

    // The limit moves with the terminal's last version.
    run_with(answer(2_000_002, "applied", "T1"))
    expect outbox_text().contains(`"terminal":"T1","version":2000003,"kind":"replace"`)
  })
}

test "starting afresh with all the old answers uses no version again" with scenarios {
  with_example(() => {
    run_with(
      answer(7, "applied", "T1") + answer(40, "rejected", "T1") + answer(39, "applied", "T1")
    )
    expect outbox_text().contains(`"terminal":"T1","version":41,"kind":"replace"`)
  })
}

test "every file of acknowledgments counts, even after a bad line" with scenarios {
  with_example(() => {
    run_with("")
    write_file("first", answer(1, "applied", "T1") + "nonsense\n")
    write_file("second", answer(1, "applied", "T2"))
    expect run_command("run first second -", input: answer(1, "applied", "T3")).exit_code == 1
    expect outbox_text() == ""
  })
}

test "a file of acknowledgments that can't be read stops the run" with scenarios {
  with_example(() => {
    expect run_command("run missing") == error_result("missing: no such file or folder")
    expect read_file("outbox.jsonl") is none
  })
}

test "an answer from before a terminal's first message doesn't confirm it" with scenarios {
  with_example(() => {
    run_with(answer(1, "applied", "T1"))
    run_with(answer(1, "applied", "T1"))
    expect outbox_text().contains(`"terminal":"T1","version":2,"kind":"replace"`)
  })
}

// T1 rejects new presets twice, T3 has never answered, and T2 has a change that isn't sent yet.
fn fall_behind() {
  run_with("")
  run_with(answer(1, "applied", "T1") + answer(1, "applied", "T2"))
  move_clock(24h)
  edit_settings("[10, 15, 20]", "[150]")
  run_with("")
  move_clock(24h)
  run_with(rejection(2, "tip.enabled tip.presets", "no", "T1"))
  run_with(rejection(3, "tip.presets", "over\u{1b} 100%", "T1"))
  run_with(answer(2, "rejected", "T3"))
  edit_settings(`"tip.enabled": false`, `"languages": null`)
}

test "status lists the longest wait and the most rejected setting first" with scenarios {
  with_example(() => {
    fall_behind()
    expect run_command("status") == CommandResult {
      stdout: """
        Up to date: 0 of 3 terminals.

        TERMINAL  STORE             CONFIRMED  WAITING SINCE         REFUSALS  STATE
        T3        beanery/montreal  never      2027-03-01 09:00 UTC  1         version 3 is unanswered
        T1        beanery/harbor    1          2027-03-02 09:00 UTC  2         version 4 is unanswered
        T2        beanery/harbor    1          -                     0         update not sent yet

        REJECTED SETTING  TIMES  TERMINALS  LATEST REASON
        tip.presets       2      1          over� 100%
        (not named)       1      1          -
        tip.enabled       1      1          no

        """,
    }
  })
}

test "one long rejection doesn't swamp status" with scenarios {
  with_example(() => {
    run_with("")
    names = List.filled_by(100, i => "n{i}").join(" ")
    reason = "x".repeat(10_000)
    run_with(rejection(1, names, reason, "T1"))
    expect run_command("status").stdout.size < 50_000
    expect run_command("show T1").stdout.contains(reason)
  })
}

table Letter | text: Str {
  plain      | "x"
  wide       | "語"
  no_width   | "\u{301}"
  control    | "\n"
}

table Length | letters: Size {
  short      | 20
  long       | 300
  huge       | 10_000
}

data Words { letter: Letter, length: Length }
data Objection { names: List<Words>, reason: Words } where names.size <= 4
type Objections = List<Objection> where it.size <= 3

fn Words.after(self, start: Str) -> Text { start + @letter.text.repeat(@length.letters) }

test "status gives each rejected setting a short line, whatever a terminal says" (
  objections: Objections,
) with scenarios {
  with_example(() => {
    run_with("")
    var starts = List<Text>()
    for index, objection in objections {
      var names = List<Text>()
      for words in objection.names {
        start = "name{starts.size}:"
        names.push(words.after(start))
        starts.push(start)
      }

      reason = json.quote(objection.reason.after(""))
      run_with(
        answer(
          index + 1,
          "rejected",
          "T1",
          ",\"settings\":{json.encode(names)},\"reason\":{reason}",
        )
      )
    }

    lines = run_command("status").stdout.lines().map(line => "{line}")
    for line in lines { expect line.size <= 2_000 }
    for start in starts { expect lines.count(line => line.starts_with(start)) == 1 }
  })
}

test "status counts no rejection for a wrong base" with scenarios {
  with_example(() => {
    settle()
    edit_settings("Merci !", "Merci bien !")
    run_with("")
    expect run_command("show T3").stdout.ends_with("  none yet (update)\n")
    run_with(answer(2, "wrong_base", "T3"))
    expect run_command("status") == CommandResult {
      stdout: """
        Up to date: 2 of 3 terminals.

        TERMINAL  STORE             CONFIRMED     WAITING SINCE         REFUSALS  STATE
        T3        beanery/montreal  1 (in doubt)  2027-03-01 09:00 UTC  1         version 3 is unanswered

        """,
    }
  })
}

test "status counts a withdrawn setting's rejections until the terminal is up to date"
    with scenarios {
  with_example(() => {
    settle()
    edit_settings("Merci !", "Merci bien !")
    run_with("")
    run_with(rejection(2, "receipt.footer", id: "T3"))
    edit_settings("Merci bien !", "Merci !")
    run_with("")
    expect run_command("status").stdout.ends_with("receipt.footer    1      1          -\n")
    run_with(answer(4, "applied", "T3"))
    expect run_command("status").stdout == "Up to date: 3 of 3 terminals.\n"
  })
}

test "status has only a line when nothing lags" with scenarios {
  with_example(() => {
    settle()
    expect run_command("status") == CommandResult { stdout: "Up to date: 3 of 3 terminals.\n" }
  })
}

test "show compares what's desired with what's confirmed, and lists the messages" with scenarios {
  with_example(() => {
    fall_behind()
    edit_settings(`"receipt.header": "The Beanery",`, "")
    run_with(answer(4, "wrong_base", "T1"))
    expect run_command("show T1") == CommandResult {
      stdout: """
        Terminal   T1
        Store      beanery/harbor
        Confirmed  1 (in doubt)
        State      version 5 is unanswered

        SETTING         DESIRED       CONFIRMED
        languages       ["en"]        (same)
        receipt.footer  "Thank you!"  (same)
        receipt.header  -             "The Beanery"
        tip.enabled     true          (same)
        tip.presets     [150]         [10,15,20]

        VERSION  SENT                  ANSWER
        2        2027-03-02 09:00 UTC  rejected tip.enabled, tip.presets: no
        3        2027-03-03 09:00 UTC  rejected tip.presets: over� 100%
        4        2027-03-03 09:00 UTC  not at the update's base
        5        2027-03-03 09:00 UTC  none yet (replacement)

        """,
    }
  })
}

test "resend gets a replacement to a terminal, whatever it confirmed before" with scenarios {
  with_example(() => {
    settle()
    expect run_command("resend T2 T9") == error_result("settings.json has no terminal T9")
    expect run_command("resend T1")
      == CommandResult { stdout: "The next run sends 1 replacement.\n" }
    run_with(answer(1, "applied", "T1"))
    [line] = outbox_text().lines() else panic("one message is owed")
    expect line.starts_with(`{"terminal":"T1","version":2,"kind":"replace"`)
    run_with(answer(2, "applied", "T1"))
    expect outbox_text() == ""
  })
}

test "resend takes a terminal that's on record and out of settings.json" with scenarios {
  with_example(() => {
    settle()
    edit_settings(`"T1": {},`, "")
    edit_settings(`"T3": {}`, `"T4": {}`)
    saved = read_file_bytes("record.bin")
    expect run_command("resend T1 T2 T9") == error_result("settings.json has no terminal T9")
    expect read_file_bytes("record.bin") == saved
    expect run_command("resend T3 T2 T1 T4 T3 T2") == CommandResult {
      stdout: """
        The next run sends 2 replacements.
        T3 is out of settings.json, and gets a replacement when it's back.
        T1 is out of settings.json, and gets a replacement when it's back.

        """,
    }

    // No run has found them missing, so this is all resend's doing.
    write_file("settings.json", example)
    expect run_command("run").stdout.ends_with("Outbox: 0 updates, 3 replacements.\n")
  })
}

test "resend disarms the control characters in an id" with scenarios {
  with_example(() => {
    edit_settings(`"T3"`, `"T\u001b3"`)
    run_with("")
    write_file("settings.json", example)
    expect run_command("resend T\u{1b}3").stdout.lines()[1].starts_with("T�3 is out of")
  })
}

// Runs once for each number in this range, with that in T3's footer. An hour passes before each.
fn change_footer(first: Int, last: Int) {
  for number in first..=last {
    move_clock(1h)
    write_file("settings.json", example.replace("Merci !", "Merci {number.zero_pad(2)}"))
    run_with("")
  }
}

test "the record stops growing for a terminal that never answers" with scenarios {
  with_example(() => {
    // The versions from 24 to 255 all take the same number of bytes.
    change_footer(1, 30)
    size = saved_bytes().size
    change_footer(31, 60)
    expect saved_bytes().size == size
  })
}

test "an answer about a message that was let go is passed over in silence" with scenarios {
  with_example(() => {
    settle()
    change_footer(1, 6)
    late = answer(each(2, 3), each("applied", "rejected", "wrong_base"), "T3")
    expect run_command("run -", input: late) == CommandResult {
      stdout: "Up to date: 2 of 3 terminals.\nOutbox: 0 updates, 1 replacement.\n",
    }

    shown = run_command("show T3").stdout
    expect shown.contains("Confirmed  1 (in doubt)\n")
    expect shown.ends_with("""
      VERSION  SENT                  ANSWER
      4        2027-03-01 12:00 UTC  none yet (replacement)
      5        2027-03-01 13:00 UTC  none yet (replacement)
      6        2027-03-01 14:00 UTC  none yet (replacement)
      7        2027-03-01 15:00 UTC  none yet (replacement)

      """)
  })
}

test "a wait counts from a message that was let go, until a newer one is confirmed" with scenarios {
  with_example(() => {
    settle()
    change_footer(1, 1)
    move_clock(30m)
    expect run_command("resend T1").exit_code == 0
    run_with("")
    change_footer(2, 7)
    expect run_command("status").stdout == """
      Up to date: 1 of 3 terminals.

      TERMINAL  STORE             CONFIRMED     WAITING SINCE         REFUSALS  STATE
      T3        beanery/montreal  1 (in doubt)  2027-03-01 10:00 UTC  0         version 8 is unanswered
      T1        beanery/harbor    1 (in doubt)  2027-03-01 10:30 UTC  0         version 2 is unanswered

      """

    run_with(answer(5, "applied", "T3"))
    expect run_command("status").stdout.ends_with("""
      T1        beanery/harbor    1 (in doubt)  2027-03-01 10:30 UTC  0         version 2 is unanswered
      T3        beanery/montreal  5             2027-03-01 14:30 UTC  0         version 8 is unanswered

      """)
  })
}

// A store that has just these terminals, each with its own footer.
fn store_of(footers: [(Text, Int)]) -> Setup {
  Setup {
    hold_after: none,
    names: ["footer"],
    groups: Map(),
    settings: Layer(),
    ids: footers.map(((id, _)) => id),
    own_settings: Map.of(footers, ((id, footer)) => (id, layer("\{\"footer\":{footer}}"))),
  }
}

// The versions that `show` lists.
fn listed_versions(id: Str) -> List<Int> {
  run_command("show {id}").stdout.lines().filter_map(line => line.cut(' ').0.to_int())
}

test "a run lets go of an old record's messages, in settings.json or out of it" with scenarios {
  with_example(() => {
    write_file("record.bin", unlimited_record)
    store_of([("T1", 14)]).write()
    expect listed_versions("T1").size == 14
    run_with("")
    expect outbox_text().starts_with(`{"terminal":"T1","version":15,"kind":"replace"`)

    store_of([("T1", 0), ("T2", 0)]).write()
    expect listed_versions("T1") == [3, 12, 13, 14, 15]
    expect listed_versions("T2") == [12, 13, 14, 15]
    expect run_command("status").stdout.count("1 (in doubt)  2027-01-07 23:23 UTC") == 2

    // Either may still have applied a message that was let go.
    expect_run(
      rejections("T1", 12, 15) + rejections("T2", 12, 15),
      "0 of 2",
      "0 updates, 2 replacements",
    )
  })
}

test "a run takes in its answers before it lets messages go" with scenarios {
  with_example(() => {
    write_file("record.bin", unlimited_record)
    store_of([("T1", 14)]).write()
    run_with(answer(5, "applied", "T1"))
    expect run_command("show T1").stdout.contains("Confirmed  5 (in doubt)\n")
  })
}

fn rejections(id: Str, first: Int, last: Int) -> Text {
  var lines = ""
  for version in first..=last { lines += rejection(version, "footer", id: id) }

  lines
}

// T1 and T3 go away and come back. T2 and T5 have a message let go, and T4 stops just short of
// that.
test "five terminals go away or stay silent, and catch up" with scenarios {
  with_example(() => {
    store_of([("T1", 0), ("T2", 0), ("T3", 0), ("T4", 0), ("T5", 0)]).write()
    expect_run("", "0 of 5", "0 updates, 5 replacements")
    store_of([("T2", 1), ("T4", 1), ("T5", 1)]).write()
    expect_run(
      answer(1, "applied", "T1") + answer(1, "applied", "T3") + answer(1, "applied", "T5"),
      "0 of 3",
      "1 update, 2 replacements",
    )
    expect run_command("resend T1 T1") == CommandResult {
      stdout: """
        The next run sends 0 replacements.
        T1 is out of settings.json, and gets a replacement when it's back.

        """,
    }

    store_of([("T1", 0), ("T2", 2), ("T3", 0), ("T4", 2), ("T5", 2)]).write()
    expect_run("", "0 of 5", "0 updates, 5 replacements")
    store_of([("T1", 0), ("T2", 3), ("T3", 0), ("T4", 3), ("T5", 3)]).write()
    expect_run(
      answer(2, "applied", "T1") + answer(2, "applied", "T3"),
      "2 of 5",
      "0 updates, 3 replacements",
    )
    store_of([("T1", 0), ("T2", 4), ("T3", 0), ("T4", 3), ("T5", 4)]).write()
    expect_run("", "2 of 5", "0 updates, 3 replacements")
    store_of([("T1", 0), ("T2", 0), ("T3", 0), ("T4", 3), ("T5", 5)]).write()
    expect_run(
      answer(1, "applied", "T2")
        + rejections("T2", 2, 5)
        + answer(1, "applied", "T4")
        + rejections("T4", 2, 4),
      "2 of 5",
      "1 update, 2 replacements",
    )

    store_of([("T1", 0), ("T2", 0), ("T3", 0), ("T4", 3), ("T5", 0)]).write()
    expect_run(
      answer(6, "applied", "T2") + answer(5, "applied", "T4") + rejections("T5", 3, 6),
      "4 of 5",
      "0 updates, 1 replacement",
    )
    expect outbox_text().starts_with(`{"terminal":"T5","version":7,"kind":"replace"`)
  })
}

// T1 and T3 lack a language, T2 refuses the new tips, and T4 rejects without naming anything.
test "three terminals have a bundle held back, and are tried again" with scenarios {
  with_example(() => {
    var setup = Setup {
      names: ["footer", "languages", "tip.enabled", "tip.presets"],
      groups: Map.of_pairs([("tipping", ["tip.presets", "tip.enabled"])]),
      chain: "beanery",
      settings: layer(
        `{"footer":"a", "languages":["en"], "tip.enabled":false, "tip.presets":[10]}`
      ),
      store: "harbor",
      ids: ["T1", "T2", "T3", "T4"],
      own_settings: Map.of_pairs([("T3", layer(`{"languages": ["cy"]}`))]),
    }

    setup.write()
    expect_run("", "0 of 4", "0 updates, 4 replacements")
    setup.settings = layer(
      `{"footer":"b", "languages":["en","cy"], "tip.enabled":true, "tip.presets":[10,15,20,25]}`
    )
    setup.write()
    first = answer(1, "applied", "T1")
      + answer(1, "applied", "T2")
      + rejection(1, "languages footer", "bad value", "T3")
      + answer(1, "applied", "T4")
    expect_run(first, "0 of 4", "3 updates, 1 replacement")

    second = rejection(2, "languages", "bad value", "T1").repeat(2)
      + rejection(2, "tip.enabled tip.presets", id: "T2")
      + rejection(2, "languages footer", id: "T3")
      + answer(2, "rejected", "T4")
    expect_run(second, "0 of 4", "3 updates, 1 replacement", held_back: "1 terminal")

    third = rejection(3, "languages", "no such language", "T1")
      + rejection(3, "tip.presets", "three at most", "T2")
      + answer(3, "applied", "T3")
      + answer(3, "rejected", "T4")
    expect_run(third, "0 of 4", "3 updates, 0 replacements", held_back: "3 terminals")

    fourth = answer(4, "applied", "T1") + answer(4, "applied", "T2") + answer(4, "applied", "T4")
    expect_run(fourth, "1 of 4", "0 updates, 0 replacements", held_back: "3 terminals")
    expect run_command("status") == CommandResult {
      stdout: """
        Up to date: 1 of 4 terminals.

        TERMINAL  STORE           CONFIRMED  WAITING SINCE  REFUSALS  STATE
        T1        beanery/harbor  4          -              0         held back
        T2        beanery/harbor  4          -              0         held back
        T3        beanery/harbor  3          -              0         held back

        TERMINAL  HELD BACK                 REASON
        T1        languages                 no such language
        T2        tip.enabled, tip.presets  three at most
        T3        languages                 -

        """,
    }

    expect run_command("retry languages") == CommandResult { stdout: "Released 2 holds.\n" }
    setup.own_settings["T2"] = layer(`{"tip.presets": [10, 15, 20]}`)
    setup.write()
    expect_run(second + third, "1 of 4", "3 updates, 0 replacements")
  })
}

// T1's id moves to another chain, T2 is swapped after rejecting French, T3 has a needless `resend`,
// and T4 rejects French and stays.
test "three of four terminals are resent, and their holds start afresh" with scenarios {
  with_example(() => {
    var setup = Setup {
      hold_after: 1,
      names: ["languages", "receipt"],
      groups: Map(),
      chain: "old",
      settings: layer(`{"languages": ["en"], "receipt": "Old Chain"}`),
      store: "harbor",
      ids: ["T1", "T2", "T3", "T4"],
    }

    setup.write()
    expect_run("", "0 of 4", "0 updates, 4 replacements")
    for id in ["T2", "T4"] { setup.own_settings[id] = layer(`{"languages": ["fr"]}`) }
    setup.write()
    first = answer(1, "applied", "T1")
      + answer(1, "applied", "T2")
      + answer(1, "applied", "T3")
      + answer(1, "applied", "T4")
    expect_run(first, "2 of 4", "2 updates, 0 replacements")

    setup.ids = ["T2", "T3", "T4"]
    setup.other_chains.push(Setup {
      chain: "new",
      settings: layer(`{"languages": ["en"], "receipt": "New Chain"}`),
      store: "market",
      ids: ["T1"],
    })

    setup.write()
    expect run_command("resend T1 T2 T3")
      == CommandResult { stdout: "The next run sends 3 replacements.\n" }
    second =
      rejection(2, "languages", "no French", "T2") + rejection(2, "languages", "no French", "T4")
    expect_run(second, "0 of 4", "0 updates, 3 replacements", held_back: "1 terminal")

    third = rejection(2, "receipt", "too long", "T1")
      + answer(3, "applied", "T2")
      + rejection(2, "receipt", "too long", "T3")
    expect_run(third, "1 of 4", "0 updates, 2 replacements", held_back: "3 terminals")
    expect not outbox_text().contains("receipt")

    fourth = answer(3, "applied", "T1") + answer(3, "applied", "T3")
    expect_run(fourth, "1 of 4", "0 updates, 0 replacements", held_back: "3 terminals")
    expect run_command("show T1") == CommandResult {
      stdout: """
        Terminal   T1
        Store      new/market
        Confirmed  3
        State      held back

        SETTING    DESIRED      CONFIRMED
        languages  ["en"]       (same)
        receipt    "New Chain"  -

        TERMINAL  HELD BACK  REASON
        T1        receipt    too long

        """,
    }

    edit_settings(`"hold_after":1`, `"hold_after":null`)
    expect run_command("run -")
      == error_result(`settings.json: "hold_after": must be a whole number, 1 or more`)
  })
}

// Leaves answers in two files, which confirm T1 and call for a new replacement to T2 and a new
// update to T3. Those two are waiting already, so `status` doesn't depend on when the next run
// happens.
fn leave_work() {
  run_with("")
  edit_settings("Merci !", "Merci bien !")
  run_with(answer(1, "applied", "T3"))
  write_file("first", answer(1, "applied", "T1") + answer(2, "rejected", "T3"))
  write_file("second", answer(1, "rejected", "T2"))
}

table Concurrent | arguments: Str {
  first          | "run first"
  second         | "run second"
  resend         | "resend T1"
  status         | "status"
}

// The real command, with one more subcommand. The checks below can only compare what's printed.
fn main_with_outbox() -> u8 {
  if Env.args() is not ["outbox"] { return main() }
  io.write_stdout(io.read("outbox.jsonl")) catch e { return io.report(2, "{e}") }
  0
}

fn with_work_left(scene: fn()) {
  scenarios.run(main_with_outbox, autostart: false, files: [("settings.json", example)], () => {
    leave_work()
    scene()
  })
}

test "two commands at once act as if one ran after the other" with scenarios {
  with_work_left(() => {
    check_concurrent(each(Concurrent.all).arguments, each(Concurrent.all).arguments, reads: [
      "status",
      "outbox",
    ])
  })
}

test "whatever fails, the record is the old one or the new one" with scenarios {
  with_work_left(() => {
    check_all_or_nothing(each("run first second", "resend T1"), reads: ["status", "show T1"])
  })
}

// This is apart from the record, since a run may stop between saving the one and the other.
test "whatever fails, the outbox is the old one or the new one" with scenarios {
  with_work_left(() => check_all_or_nothing("run first second", reads: ["outbox"]))
}

test "a version that a stopped run left in the outbox isn't used again" with scenarios {
  with_example(() => {
    is_first_run = each(true, false)
    if not is_first_run { leave_work() }
    command = if is_first_run { "run" } else { "run first second" }
    _ = simulate(() => run_command(command))
    left: Map<Text, Offered> = if read_file("outbox.jsonl") is none { Map() } else { offers() }

    // The terminals may have those messages by now, and this outdates them all.
    edit_settings("The Beanery", "Beans & Co.")
    expect run_command(command).exit_code == 0
    expect outbox_text().lines().count(line => line.contains("Beans & Co.")) == 3
    offered = offers()
    for id, offer in left { expect offered[id].version > offer.version }
  })
}

test "a message that a stopped run left in the outbox can be confirmed" with scenarios {
  with_example(() => {
    leave_work()
    answered = offers()  // The two files have the terminals' answers to all of these.
    _ = simulate(() => run_command("run first second"))
    var left = offers()
    left.retain((id, offer) => offer.version != answered[id].version)
    run_with(left.map((id, offer) => answer(offer.version, "applied", id)).join(""))
    for id, offer in left {
      expect run_command("show {id}").stdout.contains("Confirmed  {offer.version}\n")
    }
  })
}
