// Tests terminals that leave their messages unanswered, by running the real main on a simulated
// machine.
import server/scenarios { CommandResult, move_clock, run_command, write_file }
import ./helpers {
  Layer, Setup, answer, example, expect_run, layer, outbox_text, rejection, run_with, saved_bytes,
  settle, with_example,
}

// Saved before messages were let go. T1 and T2 confirmed version 1, with a footer of 0, and were
// sent versions 2 to 15, with footers of 1 to 14. Then T1 rejected version 3, and T2 left
// settings.json.
const unlimited_record: [u8] = embed "../test/unlimited_record.bin"

// Runs once for each number in this range, with that in T3's footer. An hour passes before each.
fn change_footer(first: Int, last: Int) {
  for number in first..=last {
    move_clock(1h)
    write_file("settings.json", example.replace("Merci !", "Merci {number.zero_pad(2)}"))
    run_with("")
  }
}

test "the record stops growing for a terminal that never answers" with scenarios {
  with_example(() => {
    // The versions from 24 to 255 all take the same number of bytes.
    change_footer(1, 30)
    size = saved_bytes().size
    change_footer(31, 60)
    expect saved_bytes().size == size
  })
}

test "an answer about a message that was let go is passed over in silence" with scenarios {
  with_example(() => {
    settle()
    change_footer(1, 6)
    late = answer(each(2, 3), each("applied", "rejected", "wrong_base"), "T3")
    expect run_command("run -", input: late) == CommandResult {
      stdout: "Up to date: 2 of 3 terminals.\nOutbox: 0 updates, 1 replacement.\n",
    }

    shown = run_command("show T3").stdout
    expect shown.contains("Confirmed  1 (in doubt)\n")
    expect shown.ends_with("""
      VERSION  SENT                  ANSWER
      4        2027-03-01 12:00 UTC  none yet (replacement)
      5        2027-03-01 13:00 UTC  none yet (replacement)
      6        2027-03-01 14:00 UTC  none yet (replacement)
      7        2027-03-01 15:00 UTC  none yet (replacement)

      """)
  })
}

test "a wait counts from a message that was let go, until a newer one is confirmed" with scenarios {
  with_example(() => {
    settle()
    change_footer(1, 1)
    move_clock(30m)
    expect run_command("resend T1").exit_code == 0
    run_with("")
    change_footer(2, 7)
    expect run_command("status").stdout == """
      Up to date: 1 of 3 terminals.

      TERMINAL  STORE             CONFIRMED     WAITING SINCE         REFUSALS  STATE
      T3        beanery/montreal  1 (in doubt)  2027-03-01 10:00 UTC  0         version 8 is unanswered
      T1        beanery/harbor    1 (in doubt)  2027-03-01 10:30 UTC  0         version 2 is unanswered

      """

    run_with(answer(5, "applied", "T3"))
    expect run_command("status").stdout.ends_with("""
      T1        beanery/harbor    1 (in doubt)  2027-03-01 10:30 UTC  0         version 2 is unanswered
      T3        beanery/montreal  5             2027-03-01 14:30 UTC  0         version 8 is unanswered

      """)
  })
}

// A store that has just these terminals, each with its own footer.
fn store_of(footers: [(Text, Int)]) -> Setup {
  Setup {
    hold_after: none,
    names: ["footer"],
    groups: Map(),
    settings: Layer(),
    ids: footers.map(((id, _)) => id),
    own_settings: Map.of(footers, ((id, footer)) => (id, layer("\{\"footer\":{footer}}"))),
  }
}

// The versions that `show` lists.
fn listed_versions(id: Str) -> List<Int> {
  run_command("show {id}").stdout.lines().filter_map(line => line.cut(' ').0.to_int())
}

fn rejections(id: Str, first: Int, last: Int) -> Text {
  var lines = ""
  for version in first..=last { lines += rejection(version, "footer", id: id) }

  lines
}

test "a run lets go of an old record's messages, in settings.json or out of it" with scenarios {
  with_example(() => {
    write_file("record.bin", unlimited_record)
    store_of([("T1", 14)]).write()
    expect listed_versions("T1").size == 14
    run_with("")
    expect outbox_text().starts_with(`{"terminal":"T1","version":15,"kind":"replace"`)

    store_of([("T1", 0), ("T2", 0)]).write()
    expect listed_versions("T1") == [3, 12, 13, 14, 15]
    expect listed_versions("T2") == [12, 13, 14, 15]
    expect run_command("status").stdout.count("1 (in doubt)  2027-01-07 23:23 UTC") == 2

    // Either may still have applied a message that was let go.
    expect_run(
      rejections("T1", 12, 15) + rejections("T2", 12, 15),
      "0 of 2",
      "0 updates, 2 replacements",
    )
  })
}

test "a run takes in its answers before it lets messages go" with scenarios {
  with_example(() => {
    write_file("record.bin", unlimited_record)
    store_of([("T1", 14)]).write()
    run_with(answer(5, "applied", "T1"))
    expect run_command("show T1").stdout.contains("Confirmed  5 (in doubt)\n")
  })
}

// T1 and T3 go away and come back. T2 and T5 have a message let go, and T4 stops just short of
// that.
test "five terminals go away or stay silent, and catch up" with scenarios {
  with_example(() => {
    store_of([("T1", 0), ("T2", 0), ("T3", 0), ("T4", 0), ("T5", 0)]).write()
    expect_run("", "0 of 5", "0 updates, 5 replacements")
    store_of([("T2", 1), ("T4", 1), ("T5", 1)]).write()
    expect_run(
      answer(1, "applied", "T1") + answer(1, "applied", "T3") + answer(1, "applied", "T5"),
      "0 of 3",
      "1 update, 2 replacements",
    )
    expect run_command("resend T1 T1") == CommandResult {
      stdout: """
        The next run sends 0 replacements.
        T1 is out of settings.json, and gets a replacement when it's back.

        """,
    }

    store_of([("T1", 0), ("T2", 2), ("T3", 0), ("T4", 2), ("T5", 2)]).write()
    expect_run("", "0 of 5", "0 updates, 5 replacements")
    store_of([("T1", 0), ("T2", 3), ("T3", 0), ("T4", 3), ("T5", 3)]).write()
    expect_run(
      answer(2, "applied", "T1") + answer(2, "applied", "T3"),
      "2 of 5",
      "0 updates, 3 replacements",
    )
    store_of([("T1", 0), ("T2", 4), ("T3", 0), ("T4", 3), ("T5", 4)]).write()
    expect_run("", "2 of 5", "0 updates, 3 replacements")
    store_of([("T1", 0), ("T2", 0), ("T3", 0), ("T4", 3), ("T5", 5)]).write()
    expect_run(
      answer(1, "applied", "T2")
        + rejections("T2", 2, 5)
        + answer(1, "applied", "T4")
        + rejections("T4", 2, 4),
      "2 of 5",
      "1 update, 2 replacements",
    )

    store_of([("T1", 0), ("T2", 0), ("T3", 0), ("T4", 3), ("T5", 0)]).write()
    expect_run(
      answer(6, "applied", "T2") + answer(5, "applied", "T4") + rejections("T5", 3, 6),
      "4 of 5",
      "0 updates, 1 replacement",
    )
    expect outbox_text().starts_with(`{"terminal":"T5","version":7,"kind":"replace"`)
  })
}
