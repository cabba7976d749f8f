// Tests that a command keeps to one folder, by running the real main on a simulated machine.
import file_details
import server/scenarios { read_file_bytes, run_command, start_command, write_file }
import ./main
import ./setups { Setup, answer }

const file_names: List<Text> = ["settings.json", "record.bin", "outbox.jsonl"]

fn files_in(dir: Str) -> List<List<u8>> {
  file_names.map(name => read_file_bytes("{dir}/{name}") else panic("the folder has it"))
}

fn fill(dir: Str, files: [List<u8>]) {
  for at, name in file_names { write_file("{dir}/{name}", files[at]) }
}

// The files of a fleet in which every setting has this value. T has confirmed version 1, and U was
// taken out of settings.json before it did.
fn settled_files(value: Int) -> List<List<u8>> {
  var setup = Setup { ids: ["T", "U"] }
  setup.set("a b x y", value)
  setup.run()
  setup.ids = ["T"]
  setup.run(answer(1, "applied"))
  files = files_in(".")
  for name in file_names { scenarios.remove_file(name) }
  files
}

// `current` is a link to east.
fn with_two_fleets(scene: fn()) {
  scenarios.run(main.main, autostart: false, () => {
    fill("east", settled_files(1))
    fill("west", settled_files(2))
    file_details.make_symlink("east", "current")
    scene()
  })
}

fn relink_to_west() {
  file_details.make_symlink("west", "next")
  io.rename("next", "current")
}

test "a run leaves alone the fleet that its link is pointed at meanwhile" with scenarios {
  with_two_fleets(() => {
    west = files_in("west")
    run = start_command("--dir current run -")
    scenarios.wait(1s)
    relink_to_west()
    run.close_input()
    exit_code = run.wait_for_exit(1s)
    expect files_in("west") == west
    expect exit_code == 2
  })
}

test "a run doesn't undo a resend in a copy that has taken its folder's place" with scenarios {
  with_two_fleets(() => {
    run = start_command("--dir east run -")
    scenarios.wait(1s)
    io.rename("east", "old")
    fill("east", files_in("old"))
    expect run_command("--dir east resend T").exit_code == 0
    run.close_input()
    exit_code = run.wait_for_exit(1s)
    expect run_command("--dir east run").stdout.ends_with("0 updates, 1 replacement.\n")
    expect exit_code == 2
  })
}
