// Tests what `status` and `show` print, by running the real main on a simulated machine.
import json
import server/scenarios { CommandResult, move_clock, run_command }
import ./helpers { answer, edit_settings, error_result, rejection, run_with, settle, with_example }

test "show prints what a terminal inherits" with scenarios {
  with_example(() => {
    expect run_command("show T2") == CommandResult {
      stdout: """
        Terminal   T2
        Store      beanery/harbor
        Confirmed  never
        State      replacement not sent yet

        SETTING         DESIRED        CONFIRMED
        languages       ["en"]         -
        receipt.footer  "Thank you!"   -
        receipt.header  "The Beanery"  -
        tip.enabled     false          -

        """,
    }

    expect run_command("show T9") == error_result("settings.json has no terminal T9")
  })
}

// T1 rejects new presets twice, T3 has never answered, and T2 has a change that isn't sent yet.
fn fall_behind() {
  run_with("")
  run_with(answer(1, "applied", "T1") + answer(1, "applied", "T2"))
  move_clock(24h)
  edit_settings("[10, 15, 20]", "[150]")
  run_with("")
  move_clock(24h)
  run_with(rejection(2, "tip.enabled tip.presets", "no", "T1"))
  run_with(rejection(3, "tip.presets", "over\u{1b} 100%", "T1"))
  run_with(answer(2, "rejected", "T3"))
  edit_settings(`"tip.enabled": false`, `"languages": null`)
}

test "status lists the longest wait and the most rejected setting first" with scenarios {
  with_example(() => {
    fall_behind()
    expect run_command("status") == CommandResult {
      stdout: """
        Up to date: 0 of 3 terminals.

        TERMINAL  STORE             CONFIRMED  WAITING SINCE         REFUSALS  STATE
        T3        beanery/montreal  never      2027-03-01 09:00 UTC  1         version 3 is unanswered
        T1        beanery/harbor    1          2027-03-02 09:00 UTC  2         version 4 is unanswered
        T2        beanery/harbor    1          -                     0         update not sent yet

        REJECTED SETTING  TIMES  TERMINALS  LATEST REASON
        tip.presets       2      1          over� 100%
        (not named)       1      1          -
        tip.enabled       1      1          no

        """,
    }
  })
}

test "one long rejection doesn't swamp status" with scenarios {
  with_example(() => {
    run_with("")
    names = List.filled_by(100, i => "n{i}").join(" ")
    reason = "x".repeat(10_000)
    run_with(rejection(1, names, reason, "T1"))
    expect run_command("status").stdout.size < 50_000
    expect run_command("show T1").stdout.contains(reason)
  })
}

table Letter | text: Str {
  plain      | "x"
  wide       | "語"
  no_width   | "\u{301}"
  control    | "\n"
}

table Length | letters: Size {
  short      | 20
  long       | 300
  huge       | 10_000
}

data Words { letter: Letter, length: Length }
data Objection { names: List<Words>, reason: Words } where names.size <= 4
type Objections = List<Objection> where it.size <= 3

fn Words.after(self, start: Str) -> Text { start + @letter.text.repeat(@length.letters) }

test "status gives each rejected setting a short line, whatever a terminal says" (
  objections: Objections,
) with scenarios {
  with_example(() => {
    run_with("")
    var starts = List<Text>()
    for index, objection in objections {
      var names = List<Text>()
      for words in objection.names {
        start = "name{starts.size}:"
        names.push(words.after(start))
        starts.push(start)
      }

      reason = json.quote(objection.reason.after(""))
      run_with(
        answer(
          index + 1,
          "rejected",
          "T1",
          ",\"settings\":{json.encode(names)},\"reason\":{reason}",
        )
      )
    }

    lines = run_command("status").stdout.lines().map(line => "{line}")
    for line in lines { expect line.size <= 2_000 }
    for start in starts { expect lines.count(line => line.starts_with(start)) == 1 }
  })
}

test "status counts no rejection for a wrong base" with scenarios {
  with_example(() => {
    settle()
    edit_settings("Merci !", "Merci bien !")
    run_with("")
    expect run_command("show T3").stdout.ends_with("  none yet (update)\n")
    run_with(answer(2, "wrong_base", "T3"))
    expect run_command("status") == CommandResult {
      stdout: """
        Up to date: 2 of 3 terminals.

        TERMINAL  STORE             CONFIRMED     WAITING SINCE         REFUSALS  STATE
        T3        beanery/montreal  1 (in doubt)  2027-03-01 09:00 UTC  1         version 3 is unanswered

        """,
    }
  })
}

test "status counts a withdrawn setting's rejections until the terminal is up to date"
    with scenarios {
  with_example(() => {
    settle()
    edit_settings("Merci !", "Merci bien !")
    run_with("")
    run_with(rejection(2, "receipt.footer", id: "T3"))
    edit_settings("Merci bien !", "Merci !")
    run_with("")
    expect run_command("status").stdout.ends_with("receipt.footer    1      1          -\n")
    run_with(answer(4, "applied", "T3"))
    expect run_command("status").stdout == "Up to date: 3 of 3 terminals.\n"
  })
}

test "status has only a line when nothing lags" with scenarios {
  with_example(() => {
    settle()
    expect run_command("status") == CommandResult { stdout: "Up to date: 3 of 3 terminals.\n" }
  })
}

test "show compares what's desired with what's confirmed, and lists the messages" with scenarios {
  with_example(() => {
    fall_behind()
    edit_settings(`"receipt.header": "The Beanery",`, "")
    run_with(answer(4, "wrong_base", "T1"))
    expect run_command("show T1") == CommandResult {
      stdout: """
        Terminal   T1
        Store      beanery/harbor
        Confirmed  1 (in doubt)
        State      version 5 is unanswered

        SETTING         DESIRED       CONFIRMED
        languages       ["en"]        (same)
        receipt.footer  "Thank you!"  (same)
        receipt.header  -             "The Beanery"
        tip.enabled     true          (same)
        tip.presets     [150]         [10,15,20]

        VERSION  SENT                  ANSWER
        2        2027-03-02 09:00 UTC  rejected tip.enabled, tip.presets: no
        3        2027-03-03 09:00 UTC  rejected tip.presets: over� 100%
        4        2027-03-03 09:00 UTC  not at the update's base
        5        2027-03-03 09:00 UTC  none yet (replacement)

        """,
    }
  })
}
