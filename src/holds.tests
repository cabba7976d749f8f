// Tests strikes and holds, by running the real main on a simulated machine.
import server/scenarios {
  CommandResult, check_all_or_nothing, check_concurrent, read_file_bytes, run_command, write_file,
}
import ./helpers {
  Setup, answer, edit_settings, error_result, expect_run, layer, outbox_text, rejection,
  replacement, saved_record, update, with_change_sent, with_example,
}

// Saved before there were strikes, as `with_change_sent` leaves it once T has rejected `a` twice.
const strikeless_record: [u8] = embed "../test/strikeless_record.bin"

// Saved before holds took account of `resend`, as `with_change_sent` leaves it after `resend T`.
const unswapped_record: [u8] = embed "../test/unswapped_record.bin"

// Describes the strikes in record.bin by their bundles and versions, as in "a:2,3 xy:3".
fn saved_strikes(id: Str = "T") -> Text {
  described = saved_record().history_of(id).strikes.map((bundle, strikes) => {
    "{bundle.join("")}:{strikes.reasons.keys().sorted().map(version => "{version}").join(",")}"
  })

  described.sorted().join(" ")
}

test "a rejection strikes each bundle that it names once, however often it's read" with scenarios {
  with_change_sent((edit setup) => {
    setup.run(rejection(2, "a x y made_up") + rejection(2, "a b"))
    expect saved_strikes() == "a:2 xy:2"
    setup.run(rejection(2, "a b") + rejection(3, "y"))
    expect saved_strikes() == "a:2 xy:2,3"
  })
}

test "no other answer gives a strike" with scenarios {
  with_change_sent((edit setup) => {
    wrong_base = answer(2, "wrong_base", more: `,"settings":["a"]`)
    setup.run(each(rejection(2, ""), rejection(1, "a"), rejection(3, "a"), wrong_base))
    expect saved_strikes() == ""
  })
}

test "a rejection strikes only what the whole bundle is now to be" with scenarios {
  with_change_sent((edit setup) => {
    if each(true, false) { setup.set("y", 2) } else { setup.settings.swap_remove("y") }
    setup.run(rejection(2, "a x"))
    expect saved_strikes() == "a:2"

    // It gives none later either, when the values are back.
    setup.set("y", 1)
    setup.run(rejection(2, "a x"))
    expect saved_strikes() == "a:2"
  })
}

test "a setting's removal can be struck, even once it's out of names" with scenarios {
  with_change_sent((edit setup) => {
    setup.settings.swap_remove("a")
    if each(true, false) { setup.names = ["b", "x", "y"] }
    setup.run()
    setup.run(rejection(3, "a"))
    expect saved_strikes() == "a:3"
  })
}

test "a strike against new values outlasts those against the old" with scenarios {
  with_change_sent((edit setup) => {
    setup.set("a", 2)
    setup.run()
    setup.run(rejection(3, "a"))
    setup.set("a", 1)
    setup.run(rejection(2, "a"))
    expect saved_strikes() == "a:2"
  })
}

test "a change to a bundle's members or values clears its strikes" with scenarios {
  with_change_sent((edit setup) => {
    setup.run(rejection(2, "a x"))
    match each(0..4) {
      0 => setup.set("y", 2)
      1 => setup.settings.swap_remove("y")
      2 => setup.groups["g"] = ["x"]
      else => setup.groups["g"] = ["x", "y", "b"]
    }

    setup.run()
    expect saved_strikes() == "a:2"
  })
}

test "renaming a group, or making one of a single setting, clears nothing" with scenarios {
  with_change_sent((edit setup) => {
    setup.run(rejection(2, "a x"))
    setup.groups = Map.of_pairs([("a", ["x", "y"]), ("g", ["a"])])
    setup.run()
    expect saved_strikes() == "a:2 xy:2"
  })
}

test "confirming a bundle clears its strikes, and no others" with scenarios {
  with_change_sent((edit setup) => {
    setup.set("y", 2)
    setup.run()
    setup.run(rejection(3, "a x"))
    setup.run(answer(2, "applied"))
    expect saved_strikes() == "xy:3"
  })
}

test "a run without the terminal or hold_after clears strikes, and gives none" with scenarios {
  with_change_sent((edit setup) => {
    setup.run(rejection(2, "a"))
    if each(true, false) { setup.hold_after = none } else { setup.ids = [] }
    setup.run(rejection(3, "x"))
    expect saved_strikes() == ""
  })
}

test "resend clears a terminal's strikes, and no other doubt does" with scenarios {
  with_change_sent(
    (edit setup) => {
      setup.run(rejection(2, "a x") + rejection(2, "a", id: "U"))
      setup.run(answer(3, "wrong_base") + answer(9, "applied"))
      expect saved_strikes() == "a:2 xy:2"
      setup.command("resend T")
      expect saved_strikes() == "" and saved_strikes("U") == "a:2"
    },
    ids: ["T", "U"],
  )
}

// T rejects these settings in versions 2 and 3. Returns what the second run prints.
fn Setup.reject_twice(self, names: Str) -> ignorable Text {
  @run(rejection(2, names))
  @run(rejection(3, names))
}

test "a group is held whole from its Nth strike, and the rest goes through" with scenarios {
  with_change_sent((edit setup) => {
    expect setup.run(rejection(2, "x"))
      == "Up to date: 0 of 1 terminal.\nOutbox: 1 update, 0 replacements.\n"
    expect setup.run(rejection(3, "y")).ends_with("0 replacements.\nHeld back on 1 terminal.\n")
    setup.run()
    expect outbox_text() == update(4, base: 1, set: `{"a":1,"b":1}`)
    expect setup.run(answer(4, "applied"))
      == "Up to date: 0 of 1 terminal.\nOutbox: 0 updates, 0 replacements.\nHeld back on 1 terminal.\n"
    expect setup.command("show T").contains("Confirmed  4\nState      held back\n")
  })
}

test "a replacement has what was confirmed of a held bundle" with scenarios {
  with_change_sent((edit setup) => {
    setup.reject_twice("x")
    setup.run(answer(4, "wrong_base"))
    expect outbox_text() == replacement(5, `{"a":1,"b":1,"x":0,"y":0}`)
  })
}

test "a first replacement leaves out what's held, even if that's everything" with scenarios {
  with_change_sent((edit setup) => {
    setup.ids = ["T"]
    setup.hold_after = 1
    setup.run()
    setup.run(rejection(1, "x"))
    expect outbox_text() == replacement(2, `{"a":1,"b":1}`)
    setup.run(rejection(2, "a b"))
    expect outbox_text() == replacement(3, `{}`)
  }, ids: [])
}

test "a hold follows a late confirmation" with scenarios {
  with_change_sent((edit setup) => {
    setup.hold_after = 1
    setup.set("a", 2)
    setup.run()
    setup.run(rejection(3, "a"))
    expect outbox_text() == replacement(4, `{"a":0,"b":1,"x":1,"y":1}`)
    setup.run(answer(2, "applied"))
    expect outbox_text() == replacement(5, `{"a":1,"b":1,"x":1,"y":1}`)
  })
}

test "after resend, a hold leaves out what the old hardware confirmed" with scenarios {
  with_change_sent((edit setup) => {
    setup.hold_after = 1
    setup.command("resend T")
    is_confirmed_late = each(false, true)
    setup.set("a", 2)
    setup.run(if is_confirmed_late { answer(2, "applied") } else { "" })
    setup.run(rejection(3, "a"))
    expect outbox_text() == replacement(4, `{"b":1,"x":1,"y":1}`)

    shown = setup.command("show T")
    expect shown.contains("Confirmed  {if is_confirmed_late { 2 } else { 1 }} (in doubt)\n")
    expect shown.contains("a        2        {if is_confirmed_late { 1 } else { 0 }}\n")
  })
}

test "after resend, a value that was confirmed can be held, unlike after other doubts"
    with scenarios {
  with_change_sent((edit setup) => {
    setup.run(answer(2, "applied"))
    is_resent = each(true, false)
    if is_resent { setup.command("resend T") } else { Setup { ..setup, ids: [] }.run() }
    setup.run()
    setup.run(rejection(3, "x"))
    setup.run(rejection(4, "x"))
    group = if is_resent { "" } else { `,"x":1,"y":1` }
    expect outbox_text() == replacement(5, "\{\"a\":1,\"b\":1{group}}")
  })
}

test "holds go by what's confirmed again once a message since the resend is" with scenarios {
  with_change_sent((edit setup) => {
    setup.hold_after = 1
    setup.command("resend T")
    setup.run()
    setup.set("a b", 2)
    setup.run(answer(3, "applied"))
    setup.run(rejection(4, "a"))
    expect outbox_text() == update(5, base: 3, set: `{"b":2}`)
  })
}

test "a rejection of a message from before a resend is a refusal, but no strike" with scenarios {
  with_change_sent((edit setup) => {
    setup.hold_after = 1
    setup.command("resend T")
    if each(false, true) { setup.run() }
    setup.run(rejection(2, "a", "no French"))
    expect outbox_text() == replacement(3, `{"a":1,"b":1,"x":1,"y":1}`)
    expect saved_strikes() == ""
    expect setup.command("status").ends_with("a                 1      1          no French\n")
  })
}

test "holds go by the current hold_after" with scenarios {
  with_change_sent((edit setup) => {
    setup.reject_twice("a")
    setup.hold_after = 3
    expect not setup.run(answer(4, "applied")).contains("Held")
    expect outbox_text() == update(5, base: 4, set: `{"a":1}`)
    setup.hold_after = each(1, 2)
    expect setup.run().contains("Held")
    expect outbox_text() == replacement(6, `{"a":0,"b":1,"x":1,"y":1}`)
  })
}

test "a terminal whose whole change is held still lags, and keeps its refusals" with scenarios {
  with_change_sent((edit setup) => {
    expect setup.reject_twice("a b x").starts_with("Up to date: 0 of 1")
    expect outbox_text() == ""
    expect setup.command("status").starts_with("""
      Up to date: 0 of 1 terminal.

      TERMINAL  STORE  CONFIRMED  WAITING SINCE         REFUSALS  STATE
      T         C/S    1          2027-03-01 09:00 UTC  2         held back

      REJECTED SETTING  TIMES  TERMINALS  LATEST REASON
      a                 2      1          -
      b                 2      1          -
      x                 2      1          -

      """)
  })
}

test "status and show end with the holds, each with its highest version's reason" with scenarios {
  with_change_sent(
    (edit setup) => {
      setup.set("b", 2)
      setup.run()
      setup.run(rejection(3, "y a", "newer") + rejection(2, "x a", "older"))
      setup.run(
        rejection(2, "a", "older", "U") + rejection(3, "a", "", "U") + rejection(2, "a", id: "V")
      )

      // U now comes last among those that lag.
      setup.run(answer(4, "applied", "U"))
      expect setup.command("status").ends_with("""

        TERMINAL  HELD BACK  REASON
        U         a          -
        T         a          newer
        T         x, y       newer

        """)
      expect setup.command("show U") == """
        Terminal   U
        Store      C/S
        Confirmed  4
        State      held back

        SETTING  DESIRED  CONFIRMED
        a        1        0
        b        2        (same)
        x        1        (same)
        y        1        (same)

        TERMINAL  HELD BACK  REASON
        U         a          -

        """
      expect not setup.command("show V").contains("HELD BACK")
    },
    ids: ["U", "T", "V"],
  )
}

test "status cuts a hold's reason, and show prints it whole" with scenarios {
  with_change_sent((edit setup) => {
    setup.hold_after = 1
    setup.run(rejection(2, "a", "\n" + "r".repeat(300)))
    expect setup.command("status").ends_with("a          �{"r".repeat(199)}…\n")
    expect setup.command("show T").ends_with("a          �{"r".repeat(300)}\n")
  })
}

// Edits settings.json in each way that ends a hold on the group after two strikes.
fn Setup.outdate_hold(edit self) {
  match each(0..4) {
    0 => @set("y", 2)
    1 => @groups["g"] = ["x"]
    2 => @hold_after = 3
    else => @hold_after = none
  }
}

test "status and show go by settings that no run has seen" with scenarios {
  with_change_sent((edit setup) => {
    setup.reject_twice("x")
    setup.run(answer(4, "applied"))
    setup.outdate_hold()
    shown = setup.command(each("status", "show T"))
    expect shown.contains("update not sent yet") and not shown.contains("HELD BACK")
  })
}

test "retry ends one bundle's hold without a doubt, and leaves the outbox to a run" with scenarios {
  with_change_sent((edit setup) => {
    setup.reject_twice("a x")
    setup.run(answer(4, "applied"))
    expect setup.command(each("retry y", "retry x T T")) == "Released 1 hold.\n"
    expect outbox_text() == ""
    setup.run(rejection(2, "a x") + rejection(3, "a x"))
    expect outbox_text() == update(5, base: 4, set: `{"x":1,"y":1}`)
    expect saved_strikes() == "a:2,3"
  })
}

test "retry takes the terminals that it's given, or all on record" with scenarios {
  ids: List<Text> = ["T", "U", "V", "W"]
  with_change_sent((edit setup) => {
    for version in 2..=3 {
      setup.run(ids.map(id => rejection(version, "a", id: id)).join(""))
    }

    setup.ids = ["T", "U", "V", "new"]
    expect setup.command("retry a T new") == "Released 1 hold.\n"
    expect ids.map(id => saved_strikes(id)) == ["", "a:2,3", "a:2,3", "a:2,3"]
    expect setup.command(each("retry a", "retry a U V W")) == "Released 2 holds.\n"
    expect ids.all(id => saved_strikes(id) == "")
  }, ids)
}

test "retry clears strikes that hold nothing now, but doesn't count them" with scenarios {
  with_change_sent((edit setup) => {
    setup.reject_twice("a x")
    setup.outdate_hold()
    expect setup.command("retry x") == "Released 0 holds.\n"
    expect saved_strikes() == "a:2,3"
  })
}

test "retry refuses an unknown setting or terminal, and changes nothing" with scenarios {
  with_change_sent((edit setup) => {
    setup.reject_twice("x")
    saved = read_file_bytes("record.bin")
    expect run_command("retry g") == error_result("settings.json has no setting g")
    expect run_command("retry x T T9") == error_result("settings.json has no terminal T9")
    expect read_file_bytes("record.bin") == saved
  })
}

test "retry and another command at once act as if one ran after the other" with scenarios {
  with_change_sent((edit setup) => {
    setup.hold_after = 1
    setup.run(rejection(2, "a x"))
    write_file("answers", rejection(3, "b"))
    check_concurrent("retry a", each("run answers", "retry a", "retry x", "resend T"), reads: [
      "status",
    ])
  })
}

test "whatever fails, retry leaves the old record or the new one" with scenarios {
  with_change_sent((edit setup) => {
    setup.reject_twice("a x")
    check_all_or_nothing("retry a", reads: ["status"])
  })
}

test "an older record opens with no strikes, and its refusals give none" with scenarios {
  with_change_sent((edit setup) => {
    write_file("record.bin", strikeless_record)
    setup.run(rejection(2, "a") + rejection(3, "a") + rejection(4, "a"))
    expect saved_strikes() == "a:4"
  })
}

test "an older record opens as if it had had no resend, though its doubt stays" with scenarios {
  with_change_sent((edit setup) => {
    write_file("record.bin", unswapped_record)
    setup.hold_after = 1
    setup.run(rejection(2, "a"))
    expect outbox_text() == replacement(3, `{"a":0,"b":1,"x":1,"y":1}`)
  })
}

// T1 and T3 lack a language, T2 refuses the new tips, and T4 rejects without naming anything.
test "three terminals have a bundle held back, and are tried again" with scenarios {
  with_example(() => {
    var setup = Setup {
      names: ["footer", "languages", "tip.enabled", "tip.presets"],
      groups: Map.of_pairs([("tipping", ["tip.presets", "tip.enabled"])]),
      chain: "beanery",
      settings: layer(
        `{"footer":"a", "languages":["en"], "tip.enabled":false, "tip.presets":[10]}`
      ),
      store: "harbor",
      ids: ["T1", "T2", "T3", "T4"],
      own_settings: Map.of_pairs([("T3", layer(`{"languages": ["cy"]}`))]),
    }

    setup.write()
    expect_run("", "0 of 4", "0 updates, 4 replacements")
    setup.settings = layer(
      `{"footer":"b", "languages":["en","cy"], "tip.enabled":true, "tip.presets":[10,15,20,25]}`
    )
    setup.write()
    first = answer(1, "applied", "T1")
      + answer(1, "applied", "T2")
      + rejection(1, "languages footer", "bad value", "T3")
      + answer(1, "applied", "T4")
    expect_run(first, "0 of 4", "3 updates, 1 replacement")

    second = rejection(2, "languages", "bad value", "T1").repeat(2)
      + rejection(2, "tip.enabled tip.presets", id: "T2")
      + rejection(2, "languages footer", id: "T3")
      + answer(2, "rejected", "T4")
    expect_run(second, "0 of 4", "3 updates, 1 replacement", held_back: "1 terminal")

    third = rejection(3, "languages", "no such language", "T1")
      + rejection(3, "tip.presets", "three at most", "T2")
      + answer(3, "applied", "T3")
      + answer(3, "rejected", "T4")
    expect_run(third, "0 of 4", "3 updates, 0 replacements", held_back: "3 terminals")

    fourth = answer(4, "applied", "T1") + answer(4, "applied", "T2") + answer(4, "applied", "T4")
    expect_run(fourth, "1 of 4", "0 updates, 0 replacements", held_back: "3 terminals")
    expect run_command("status") == CommandResult {
      stdout: """
        Up to date: 1 of 4 terminals.

        TERMINAL  STORE           CONFIRMED  WAITING SINCE  REFUSALS  STATE
        T1        beanery/harbor  4          -              0         held back
        T2        beanery/harbor  4          -              0         held back
        T3        beanery/harbor  3          -              0         held back

        TERMINAL  HELD BACK                 REASON
        T1        languages                 no such language
        T2        tip.enabled, tip.presets  three at most
        T3        languages                 -

        """,
    }

    expect run_command("retry languages") == CommandResult { stdout: "Released 2 holds.\n" }
    setup.own_settings["T2"] = layer(`{"tip.presets": [10, 15, 20]}`)
    setup.write()
    expect_run(second + third, "1 of 4", "3 updates, 0 replacements")
  })
}

// T1's id moves to another chain, T2 is swapped after rejecting French, T3 has a needless `resend`,
// and T4 rejects French and stays.
test "three of four terminals are resent, and their holds start afresh" with scenarios {
  with_example(() => {
    var setup = Setup {
      hold_after: 1,
      names: ["languages", "receipt"],
      groups: Map(),
      chain: "old",
      settings: layer(`{"languages": ["en"], "receipt": "Old Chain"}`),
      store: "harbor",
      ids: ["T1", "T2", "T3", "T4"],
    }

    setup.write()
    expect_run("", "0 of 4", "0 updates, 4 replacements")
    for id in ["T2", "T4"] { setup.own_settings[id] = layer(`{"languages": ["fr"]}`) }
    setup.write()
    first = answer(1, "applied", "T1")
      + answer(1, "applied", "T2")
      + answer(1, "applied", "T3")
      + answer(1, "applied", "T4")
    expect_run(first, "2 of 4", "2 updates, 0 replacements")

    setup.ids = ["T2", "T3", "T4"]
    setup.other_chains.push(Setup {
      chain: "new",
      settings: layer(`{"languages": ["en"], "receipt": "New Chain"}`),
      store: "market",
      ids: ["T1"],
    })

    setup.write()
    expect run_command("resend T1 T2 T3")
      == CommandResult { stdout: "The next run sends 3 replacements.\n" }
    second =
      rejection(2, "languages", "no French", "T2") + rejection(2, "languages", "no French", "T4")
    expect_run(second, "0 of 4", "0 updates, 3 replacements", held_back: "1 terminal")

    third = rejection(2, "receipt", "too long", "T1")
      + answer(3, "applied", "T2")
      + rejection(2, "receipt", "too long", "T3")
    expect_run(third, "1 of 4", "0 updates, 2 replacements", held_back: "3 terminals")
    expect not outbox_text().contains("receipt")

    fourth = answer(3, "applied", "T1") + answer(3, "applied", "T3")
    expect_run(fourth, "1 of 4", "0 updates, 0 replacements", held_back: "3 terminals")
    expect run_command("show T1") == CommandResult {
      stdout: """
        Terminal   T1
        Store      new/market
        Confirmed  3
        State      held back

        SETTING    DESIRED      CONFIRMED
        languages  ["en"]       (same)
        receipt    "New Chain"  -

        TERMINAL  HELD BACK  REASON
        T1        receipt    too long

        """,
    }

    edit_settings(`"hold_after":1`, `"hold_after":null`)
    expect run_command("run -")
      == error_result(`settings.json: "hold_after": must be a whole number, 1 or more`)
  })
}
