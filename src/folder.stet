// The files in the folder that the tool works in.
import bytes
import file_details
import io
import system
import ./fleet { Fleet }
import ./fleet_file
import ./record { Outbox, Record }
import ./record_file
import ./wire

// A file that was read but makes no sense, or a folder that has been replaced.
pub data BadFile { message: Text }

// A command opens its folder once, and reaches every file through that. So whatever becomes of the
// path, it can't save in one folder what it read in another.
pub program_only type Folder { path: Path, opened: io.Folder, lock: io.Lock? = none }

pub fn open_to_read(path: Path) -> Folder {
  opened = io.Folder.open_to_read(path) catch e { fail io.error("{path}/settings.json", e.reason) }
  Folder { path, opened }
}

// Keeps other runs out until the result is dropped.
pub fn open_to_edit(path: Path) -> Folder {
  opened = io.Folder.open_to_edit("{path}/")
  lock = opened.lock()
  Folder { path, opened, lock }
}

// Calls `use` with the open folder, and this file's place in it. It fails if the folder has been
// replaced, since nobody would look in this one for the command's work.
fn Folder.with_file<T: Owned>(self, file: Path, use: fn(io.Folder, Str) -> T fails io.Error) -> T {
  if not @is_in_place() {
    fail BadFile { message: "{@path.display()} was replaced or moved during this command" }
  }

  use(@opened, @place_of(file)) catch io.Error(e) { fail io.error(file, e.reason) }
}

fn Folder.is_in_place(self) -> Bool {
  io.stat(@path) is some(named) and @opened.stat() is some(own) and named.is_same_file(own)
}

// An open folder follows no links itself.
fn Folder.place_of(self, file: Path) -> Text {
  name = file.display().cut_last('/').1 else panic("the path has the folder's in it")
  if @opened.stat(name)?.kind != some(:link) { return name }
  top = "{io.real_path(@path)}/"
  target = io.real_path(file) catch io.Error { reason: :missing, .. } {
    system.decode_file_name(file_details.link_target_in(@opened, name))  // It's yet to be saved.
  }

  file_details.resolve_inside_text(@path, target.trim_prefix(top), :follow)
}

pub fn load_fleet(dir: Folder) -> Fleet {
  source = dir.with_file("{dir.path}/settings.json", (opened, place) => opened.read(place))
  fleet_file.parse(source) catch e {
    fail BadFile { message: "settings.json: {e.public_message()}" }
  }
}

pub fn load_record(dir: Folder, may_start_afresh: Bool = false) -> Record {
  // It's the record that was read, or an empty one only if there was none. Then there was no outbox
  // either, unless that was allowed for.
  claim if succeeds {
    (last io.Folder.read returned contents
        and identical(record_file.decode(contents), some(result)))
      or ((may_start_afresh or last io.Folder.exists returned false)
        and io.Folder.read failed io.Error { reason: :missing, .. }
        and result.histories.is_empty())
  }

  // A record is saved before the first outbox, so look for them in the other order.
  has_run = dir.opened.exists("outbox.jsonl")
  found = dir.with_file("{dir.path}/record.bin", (opened, place) => {
    some(opened.read(place)) catch io.Error { reason: :missing, .. } { none }
  })

  saved = found else {
    if may_start_afresh or not has_run { return Record.new() }

    // Starting afresh would give new messages the versions of old ones.
    fail BadFile { message: "record.bin is missing, but outbox.jsonl shows that there was one" }
  }

  record_file.decode(saved) else fail BadFile { message: "record.bin is damaged" }
}

pub fn save_record(dir: Folder, record: Record) {
  // The file that it saves holds this record, and will outlast a power cut.
  claim if succeeds { io.Folder.save returned _ }
  claim before io.Folder.save(_, _, contents, _, durable) {
    durable and bytes.is_copy(record_file.decode(contents), record)
  }

  encoded = record_file.encode(record)
  dir.with_file("{dir.path}/record.bin", (opened, place) => opened.save(place, encoded))
}

pub fn save_outbox(dir: Folder, outbox: Outbox) {
  dir.with_file("{dir.path}/outbox.jsonl", (opened, place) => {
    opened.save_with(
      place,
      add => for id, message in outbox { add("{wire.message_line(id, message)}\n") },
    )
  })
}

// Passes on the lines that the last run left, if there was one.
pub fn each_outbox_line(dir: Folder, handle: fn(Int, [u8])) {
  if not dir.opened.exists("outbox.jsonl") { return }
  file = dir.with_file("{dir.path}/outbox.jsonl", (opened, place) => opened.open(place))
  for (number, line) in (Lines { reader: file.reader() }) { handle(number, line) }
}

// The lines of a file that aren't blank, each with its number.
pub program_only unique type Lines { reader: io.Reader, number: Int = 0 }

// A path of none is standard input.
pub fn lines(path: Path?) -> Lines { Lines { reader: io.reader_or_stdin(path) } }

pub Lines is Iterator {
  fn next(edit self) -> (Int, List<u8>)? fails io.Error {
    loop {
      line = try @reader.read_line()
      @number += 1
      if not line.trim().is_empty() { return (@number, line) }
    }
  }
}
