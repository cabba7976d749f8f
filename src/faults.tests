// Tests commands that overlap or are stopped partway, by running the real main on a simulated
// machine.
import io
import server/scenarios {
  check_all_or_nothing, check_concurrent, read_file, run_command, write_file,
}
import ./helpers {
  Offered, answer, edit_settings, example, offers, outbox_text, run_with, with_example,
}
import ./main

// Leaves answers in two files, which confirm T1 and call for a new replacement to T2 and a new
// update to T3. Those two are waiting already, so `status` doesn't depend on when the next run
// happens.
fn leave_work() {
  run_with("")
  edit_settings("Merci !", "Merci bien !")
  run_with(answer(1, "applied", "T3"))
  write_file("first", answer(1, "applied", "T1") + answer(2, "rejected", "T3"))
  write_file("second", answer(1, "rejected", "T2"))
}

table Concurrent | arguments: Str {
  first          | "run first"
  second         | "run second"
  resend         | "resend T1"
  status         | "status"
}

// The real command, with one more subcommand. The checks below can only compare what's printed.
fn main_with_outbox() -> u8 {
  if Env.args() is not ["outbox"] { return main.main() }
  io.write_stdout(io.read("outbox.jsonl")) catch e { return io.report(2, "{e}") }
  0
}

fn with_work_left(scene: fn()) {
  scenarios.run(main_with_outbox, autostart: false, files: [("settings.json", example)], () => {
    leave_work()
    scene()
  })
}

test "two commands at once act as if one ran after the other" with scenarios {
  with_work_left(() => {
    check_concurrent(each(Concurrent.all).arguments, each(Concurrent.all).arguments, reads: [
      "status",
      "outbox",
    ])
  })
}

test "whatever fails, the record is the old one or the new one" with scenarios {
  with_work_left(() => {
    check_all_or_nothing(each("run first second", "resend T1"), reads: ["status", "show T1"])
  })
}

// This is apart from the record, since a run may stop between saving the one and the other.
test "whatever fails, the outbox is the old one or the new one" with scenarios {
  with_work_left(() => check_all_or_nothing("run first second", reads: ["outbox"]))
}

test "a version that a stopped run left in the outbox isn't used again" with scenarios {
  with_example(() => {
    is_first_run = each(true, false)
    if not is_first_run { leave_work() }
    command = if is_first_run { "run" } else { "run first second" }
    _ = simulate(() => run_command(command))
    left: Map<Text, Offered> = if read_file("outbox.jsonl") is none { Map() } else { offers() }

    // The terminals may have those messages by now, and this outdates them all.
    edit_settings("The Beanery", "Beans & Co.")
    expect run_command(command).exit_code == 0
    expect outbox_text().lines().count(line => line.contains("Beans & Co.")) == 3
    offered = offers()
    for id, offer in left { expect offered[id].version > offer.version }
  })
}

test "a message that a stopped run left in the outbox can be confirmed" with scenarios {
  with_example(() => {
    leave_work()
    answered = offers()  // The two files have the terminals' answers to all of these.
    _ = simulate(() => run_command("run first second"))
    var left = offers()
    left.retain((id, offer) => offer.version != answered[id].version)
    run_with(left.map((id, offer) => answer(offer.version, "applied", id)).join(""))
    for id, offer in left {
      expect run_command("show {id}").stdout.contains("Confirmed  {offer.version}\n")
    }
  })
}
