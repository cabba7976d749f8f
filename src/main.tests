// These tests run the real main on a simulated machine.
import server/scenarios { CommandResult, run_command, write_file }

const example: [u8] = embed "../example/settings.json"

fn with_example(scene: fn()) {
  scenarios.run(main, autostart: false, files: [("settings.json", example)], scene)
}

fn refusal(message: Str) -> CommandResult {
  CommandResult { exit_code: 2, stderr: "owed: {message}\n" }
}

test "show prints what a terminal inherits" with scenarios {
  with_example(() => {
    expect run_command("show T2") == CommandResult {
      stdout: """
        Terminal  T2
        Store     beanery/harbor

        SETTING         DESIRED
        languages       ["en"]
        receipt.footer  "Thank you!"
        receipt.header  "The Beanery"
        tip.enabled     false

        """,
    }

    expect run_command("show T9") == refusal("settings.json has no terminal T9")
  })
}

test "settings that are missing or wrong are reported" with scenarios {
  with_example(() => {
    expect run_command("--dir other show T1")
      == refusal("other/settings.json: no such file or folder")
    write_file("settings.json", `{"names":[],"chains":{"C":{"settings":{"a":1},"stores":{}}}}`)
    expect run_command("show T1")
      == refusal(`settings.json: "chains.C.settings.a": this setting isn't listed in names`)
  })
}
