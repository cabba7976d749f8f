// The command line. Each command loads its files through folder.stet, and leaves every decision to
// modules that use no ports.
//
// The claims about the whole program come last. `run`, `resend` and `retry` repeat those about what
// is saved, so that each command is proved by itself, which keeps the proof short.
part save_rules

import cli
import io
import json
import system
import ./bundles { Bundle }
import ./fleet { Fleet }
import ./folder { Folder }
import ./history { History }
import ./lag
import ./record { Record, Stray }
import ./reports
import ./rules
import ./wire

// Prepares the settings updates that payment terminals are still owed.
data Options {
  dir: cli.File?,    // the folder that has settings.json (default: this one)
  recovering: Bool,  // record.bin was restored or lost, so take terminals that it doesn't have
  command: Command,
}

type Command =
  | run(acks: List<cli.FileOrDash>)  // read acknowledgments, and write what's owed to outbox.jsonl
  | status  // list the terminals that lag, and the rejected settings
  | show(terminal: Text)  // print one terminal's settings and messages
  | resend(terminals: Ids)  // have the next run replace all of these terminals' settings
  | retry(setting: Text, terminals: List<Text>)  // end a setting's holds (default: all)
  | forget(terminals: Ids)  // clear terminals that are out of settings.json from the record

type Ids = List<Text> where it.size > 0

Options is cli.Cli { dir as "-d --dir DIR", command as "COMMAND" }

data NoSuchTerminal { id: Text }
data NoSuchSetting { name: Text }
data NotRetired { id: Text }
data NeverOnRecord { id: Text }

fn main() -> u8 {
  options = cli.read<Options>("owed") catch e { return cli.report(e) }
  path: Path = if options.dir is some(named) { named.path() } else { "." }
  {
    match options.command {
      :run(ack_files) => return run(folder.open_to_edit(path), ack_files, options.recovering)
      :status => status(folder.open_to_read(path))
      :resend(ids) => resend(folder.open_to_edit(path), ids, options.recovering)
      :retry(name, ids) => retry(folder.open_to_edit(path), name, ids, options.recovering)
      :forget(ids) => forget(folder.open_to_edit(path), ids, options.recovering)
      :show(id) => show(folder.open_to_read(path), id)
    }
  } catch failure {
    return match failure {
      io.Error(e) => report_error(e.unquoted())
      folder.BadFile(e) => report_error(e.message)
      NoSuchTerminal(e) => report_error("settings.json has no terminal {e.id}")
      NoSuchSetting(e) => report_error("settings.json has no setting {e.name}")
      NotRetired(e) => report_error("settings.json still has terminal {e.id}")
      NeverOnRecord(e) => report_error("record.bin has no terminal {e.id}")
    }
  }

  0
}

fn error_line(message: Str) -> LogLine { "owed: {system.unquoted_line(message)}" }

fn report_error(message: Str) -> u8 { io.report(2, error_line(message)) }

fn run(dir: Folder, ack_files: [cli.FileOrDash], is_recovering: Bool) -> u8 {
  claim if succeeds { folder.save_outbox returned _ }
  claim before folder.save_record(_, saved) { builds_on_loaded(saved) }
  claim before folder.save_record(_, saved) {
    last folder.load_record returned loaded and is_explained_by_answers(loaded, saved)
  }

  fleet = folder.load_fleet(dir)
  var record = folder.load_record(dir, may_start_afresh: is_recovering)
  spec loaded = record
  var skipped = 0
  for file in ack_files {
    invariant only_takes_answers(loaded, record)

    skipped += read_acknowledgments(edit record, fleet, file, is_recovering)
  }

  spec answered = record
  skipped += read_outbox(edit record, dir, is_recovering)
  record.clear_outdated_strikes(fleet)
  record.doubt_missing(fleet)
  prove record.grew_from(loaded)
  outbox = record.prepare(fleet, Clock.now())
  prove record.grew_from(loaded)  // This keeps the proof short.
  prove record.settles_nothing_of(answered)
  record.let_go()
  prove record.adds_no_strike_to(answered)
  folder.save_record(dir, record)
  folder.save_outbox(dir, outbox)
  io.write_stdout(reports.run_summary(fleet, record, outbox))
  if skipped > 0 { 1 } else { 0 }
}

// Returns how many lines it skipped.
fn read_acknowledgments(
  edit record: Record,
  fleet: Fleet,
  file: cli.FileOrDash,
  is_recovering: Bool,
) -> Int {
  claim only_takes_answers(old record, record)

  var skipped = 0
  for (number, line) in folder.lines(file.path()) {
    invariant only_takes_answers(old record, record)

    take_or_skip(file.text(), number, edit skipped, () => {
      record.acknowledge(fleet, wire.parse_acknowledgment(line), is_recovering)
    })
  }

  skipped
}

// Returns how many lines it skipped. A record that was restored from a backup may lack the latest
// messages, and until they're answered, only the outbox shows that their versions are in use.
fn read_outbox(edit record: Record, dir: Folder, is_recovering: Bool) -> Int {
  claim record.grew_from(old record)
  claim record.settles_nothing_of(old record)
  claim record.adds_no_strike_to(old record)
  claim record.forgets_same_terminals_as(old record)

  var skipped = 0
  folder.each_outbox_line(dir, (number, line) => {
    invariant record.grew_from(old record)

    take_or_skip("outbox.jsonl", number, edit skipped, () => {
      record.reserve(wire.parse_offer(line), is_recovering)
    })
  })

  skipped
}

// Warns of a line that can't be taken in, and counts it. One terminal's bad line mustn't hold up
// the whole fleet.
inline fn take_or_skip(
  file: Str,
  number: Int,
  edit skipped: Int,
  take_in: fn() fails json.Error | Stray,
) {
  take_in() catch failure {
    why: Text = match failure {
      json.Error(e) => e.public_message()
      Stray(stray) => stray.explanation
    }

    Log.line(error_line("{file}:{number}: skipped: {why}"))
    skipped += 1
  }
}

fn resend(dir: Folder, ids: [Text], is_recovering: Bool) {
  claim if succeeds { folder.save_record returned _ }
  claim before folder.save_record(_, saved) { builds_on_loaded(saved) }

  // It confirms, drops and strikes nothing.
  claim before folder.save_record(_, saved) {
    last folder.load_record returned loaded
      and saved.settles_nothing_of(loaded)
      and saved.adds_no_strike_to(loaded)
  }

  // It doubts all that these terminals were sent, and keeps all of that out of their holds.
  claim before folder.save_record(_, saved) {
    every id in ids {
      saved.history_of(id).doubted_version == saved.history_of(id).last_version
        and saved.history_of(id).resent_version == saved.history_of(id).last_version
        and saved.history_of(id).strikes.is_empty()
    }
  }

  fleet = folder.load_fleet(dir)
  var record = folder.load_record(dir)
  for id in ids {
    if not record.admit(fleet, id, :resend, is_recovering) { fail NoSuchTerminal { id } }
    record.resend(id)
  }

  folder.save_record(dir, record)
  io.write_stdout(reports.resend_summary(fleet, Set.of(ids)))
}

fn retry(dir: Folder, name: Text, ids: [Text], is_recovering: Bool) {
  claim if succeeds { folder.save_record returned _ }
  claim before folder.save_record(_, saved) { builds_on_loaded(saved) }

  // It causes no doubt, and leaves the outbox alone.
  claim folder.save_outbox never called
  claim before folder.save_record(_, saved) {
    last folder.load_record returned loaded
      and saved.only_changes_strikes_of(loaded)
      and saved.adds_no_strike_to(loaded)
  }

  fleet = folder.load_fleet(dir)
  if not fleet.names.has(name) { fail NoSuchSetting { name } }
  var record = folder.load_record(dir)
  for id in ids {
    if not record.admit(fleet, id, :retry, is_recovering) { fail NoSuchTerminal { id } }
  }

  chosen: List<Text> = if ids.is_empty() { record.histories.keys() } else { copy ids }
  var released = 0
  for id in chosen {
    if record.release(fleet, id, name) { released += 1 }
  }

  folder.save_record(dir, record)
  io.write_stdout(reports.retry_summary(released))
}

fn forget(dir: Folder, ids: [Text], is_recovering: Bool) {
  claim if succeeds { folder.save_record returned _ }
  claim folder.save_outbox never called
  claim before folder.save_record(_, saved) {
    last folder.load_record returned loaded and saved.forgets_just(ids, loaded)
  }

  // Outside a recovery, a mistyped id is refused.
  claim before folder.save_record(_, _) {
    last folder.load_record returned loaded
      and (is_recovering or every id in ids { loaded.histories.has(id) })
  }

  // No terminal that's in service loses its history.
  claim before folder.save_record(_, _) {
    last folder.load_fleet returned read_fleet
      and every id in ids { not read_fleet.terminals.has(id) }
  }

  fleet = folder.load_fleet(dir)
  var record = folder.load_record(dir)
  var forgotten = 0
  for id in ids {
    if fleet.terminals.has(id) { fail NotRetired { id } }
    if not record.admit(fleet, id, :forget, is_recovering) { fail NeverOnRecord { id } }
    if record.forget(id) { forgotten += 1 }
  }

  folder.save_record(dir, record)
  io.write_stdout(reports.forget_summary(forgotten))
}

fn status(dir: Folder) {
  // It judges by the record as it was saved, with nothing dropped or assumed.
  claim before lag.laggards(_, record) {
    last folder.load_record returned loaded and identical(record, loaded)
  }

  io.write_stdout(reports.status(folder.load_fleet(dir), folder.load_record(dir)))
}

fn show(dir: Folder, id: Str) {
  claim before History.need(history, _) {
    last folder.load_record returned loaded and identical(history, loaded.history_of(id))
  }

  fleet = folder.load_fleet(dir)
  terminal = fleet.terminals.get(id) else fail NoSuchTerminal { id }
  history = folder.load_record(dir).history_of(id)
  io.write_stdout(reports.terminal_details(id, terminal, fleet, history))
}

// ---- Claims about the whole program

// They cover all that's written, since nothing else writes a file.
claim never uses files except [
  files.read,
  folder.open_to_edit,
  folder.save_record,
  folder.save_outbox,
]

// ---- Loading

// An outbox with no record stops every command but a run that's told to recover.
claim before folder.load_record(_, may_start_afresh) {
  not may_start_afresh
    or any cli.read<Options> returned options { options.recovering and options.command is :run(_) }
}

// ---- Taking in answers

// The record takes in no answer but one that was just read, so sending can't confirm anything.
claim before Record.acknowledge(_, _, ack) {
  last wire.parse_acknowledgment returned parsed and identical(parsed, ack)
}

claim before wire.parse_acknowledgment(line) {
  last folder.Lines.next returned some((_, read_line)) and line == read_line
}

// Messages are numbered only after every version that's in use has been heard of. Otherwise an old
// answer could confirm a message that hasn't gone out.
claim before Record.acknowledge { Record.prepare never called }
claim before Record.prepare { read_outbox returned _ }

// ---- Saving the record, whatever code has run since it was loaded

// Every command but `forget` only builds on the record.
claim before folder.save_record(_, saved) { builds_on_loaded(saved) or forgets_as_asked(saved) }

// Without `--recovering` on the command line, each terminal given to `forget` was on record.
claim before folder.save_record(_, _) {
  last cli.read<Options> returned options
    and last folder.load_record returned loaded
    and if options.command is :forget(ids) and not options.recovering {
      every id in ids { loaded.histories.has(id) }
    }
}

// Whatever is confirmed, dropped or struck, the answers that were read account for it.
claim before folder.save_record(_, saved) {
  last folder.load_record returned loaded and is_explained_by_answers(loaded, saved)
}

// ---- Writing the outbox

// No message goes out before it's on record. If a run stops in between, the next writes the outbox.
claim before folder.save_outbox(_, outbox) {
  last Record.prepare returned prepared and identical(prepared, outbox)
}

claim before folder.save_outbox(_, outbox) {
  last folder.save_record(_, saved) returned _ and saved.awaits(outbox)
}

// The outbox is right for the settings that were read, going by the record that was saved.
claim before folder.save_outbox(_, outbox) {
  last folder.load_fleet returned fleet
    and last folder.save_record(_, saved) returned _
    and saved.serves(fleet, outbox)
}

// A run vouches for no terminal that it found missing from the settings.
claim before folder.save_outbox(_, _) {
  last folder.load_fleet returned fleet
    and last folder.save_record(_, saved) returned _
    and saved.doubts_all_outside(fleet)
}

// However many changes a terminal misses, a run leaves few of its messages on record.
claim before folder.save_outbox(_, _) {
  last folder.save_record(_, saved) returned _ and saved.awaits_few()
}
