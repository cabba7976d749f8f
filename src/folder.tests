// Tests that a command keeps to one folder, by running the real main on a simulated machine.
import file_details
import sim
import server/scenarios { read_file_bytes, run_command, start_command, write_file }
import ./helpers { Setup, answer, error_result }
import ./main

const file_names: List<Text> = ["settings.json", "record.bin", "outbox.jsonl"]

fn files_in(dir: Str) -> List<List<u8>> {
  file_names.map(name => read_file_bytes("{dir}/{name}") else panic("the folder has it"))
}

fn fill(dir: Str, files: [List<u8>]) {
  for at, name in file_names { write_file("{dir}/{name}", files[at]) }
}

// The files of a fleet in which every setting has this value. T has confirmed version 1, and U was
// taken out of settings.json before it did.
fn settled_files(value: Int) -> List<List<u8>> {
  var setup = Setup { ids: ["T", "U"] }
  setup.set("a b x y", value)
  setup.run()
  setup.ids = ["T"]
  setup.run(answer(1, "applied"))
  files = files_in(".")
  for name in file_names { scenarios.remove_file(name) }
  files
}

// `current` is a link to east.
fn with_two_fleets(scene: fn()) {
  scenarios.run(main.main, autostart: false, () => {
    fill("east", settled_files(1))
    fill("west", settled_files(2))
    file_details.make_symlink("east", "current")
    scene()
  })
}

fn relink_to_west() {
  file_details.make_symlink("west", "next")
  io.rename("next", "current")
}

test "a run leaves alone the fleet that its link is pointed at meanwhile" with scenarios {
  with_two_fleets(() => {
    west = files_in("west")
    run = start_command("--dir current run -")
    scenarios.wait(1s)
    relink_to_west()
    run.close_input()
    exit_code = run.wait_for_exit(1s)
    expect files_in("west") == west
    expect exit_code == 2
  })
}

test "a run doesn't undo a resend in a copy that has taken its folder's place" with scenarios {
  with_two_fleets(() => {
    run = start_command("--dir east run -")
    scenarios.wait(1s)
    io.rename("east", "old")
    fill("east", files_in("old"))
    expect run_command("--dir east resend T").exit_code == 0
    run.close_input()
    exit_code = run.wait_for_exit(1s)
    expect run_command("--dir east run").stdout.ends_with("0 updates, 1 replacement.\n")
    expect exit_code == 2
  })
}

table Command | arguments: Str {
  run         | "run answers"
  resend      | "resend T"
  retry       | "retry a"
  forget      | "forget U"
  status      | "status"
  show        | "show T"
}

// What a command prints, and the files that it leaves, when it has a copy of this folder to itself.
fn undisturbed(command: Command, dir: Str) -> (Text, List<List<u8>>) {
  fill("copy", files_in(dir))
  outcome = run_command("--dir copy {command.arguments}")
  expect outcome.exit_code == 0
  (outcome.stdout, files_in("copy"))
}

test "whenever its folder is replaced, a command works on one folder alone" with scenarios {
  with_two_fleets(() => {
    write_file("answers", answer(1, "applied", "U"))
    command = each(Command.all)
    (east, west) = (files_in("east"), files_in("west"))
    (east_output, east_after) = undisturbed(command, "east")
    (west_output, west_after) = undisturbed(command, "west")

    is_link = each(true, false)
    operation = each(1..=60)
    (outcome, replaced) = sim.pause_at_file_operation(
      operation,
      1m,
      () => run_command("--dir {if is_link { "current" } else { "east" }} {command.arguments}"),
      _ => if is_link { relink_to_west() } else { _ = io.swap("east", "west") },
    )

    if operation == 60 { expect replaced is none }  // So no operation was left out.
    if replaced is not none and not is_link { _ = io.swap("east", "west") }
    now = (outcome.stdout, files_in("east"), files_in("west"))
    if outcome.exit_code == 2 {
      // A run may stop between saving the record and the outbox.
      expect replaced is not none
      expect now == ("", east, west) or now == ("", east_after[..2] + east[2..], west)
    } else {
      expect outcome.exit_code == 0
      expect now == (east_output, east_after, west) or now == (west_output, east, west_after)
    }
  })
}

test "the folder's files may be links to others inside it" with scenarios {
  with_two_fleets(() => {
    (_, expected) = undisturbed(:resend, "east")
    io.make_folders("east/kept")
    for name in file_names {
      io.rename("east/{name}", "east/kept/{name}")
      file_details.make_symlink_below(io.Folder.open_to_edit("east"), name, "kept/{name}")
    }

    expect run_command("--dir current resend T").exit_code == 0
    expect files_in("east/kept") == expected
    expect run_command("--dir current run").exit_code == 0
    expect files_in("east/kept")[2].contains(`"version":2`)

    // A first run makes the record where its link leads.
    io.remove("east/kept/record.bin")
    io.remove("east/outbox.jsonl")
    expect run_command("--dir current run").exit_code == 0
    expect io.exists("east/kept/record.bin")
  })
}

test "a file of the folder can't be a link to one outside it" with scenarios {
  with_two_fleets(() => {
    west = files_in("west")
    name = each(file_names)
    file_details.make_symlink_below(io.Folder.open_to_edit("."), "east/next", "../west/{name}")
    io.rename("east/next", "east/{name}")
    expect run_command("--dir east run") == error_result("east/{name}: access is denied")
    expect files_in("west") == west
  })
}

test "a missing folder is named by a command that edits, and its settings by one that reads"
    with scenarios {
  with_two_fleets(() => {
    command = each(Command.all)
    blamed = if command is :status | :show { "north/settings.json" } else { "north/" }
    expect run_command("--dir north {command.arguments}")
      == error_result("{blamed}: no such file or folder")
  })
}
