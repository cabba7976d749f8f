// The files in the folder that the tool works in.
import bytes
import file_details
import io
import system
import ./fleet { Fleet }
import ./fleet_file
import ./record { Outbox, Record }
import ./record_file
import ./wire

// A file that was read but makes no sense, or a folder that has been replaced.
pub data BadFile { message: Text }

// A command opens its folder once, and reaches every file through that. So whatever becomes of the
// path, it can't save in one folder what it read in another.
pub program_only type Folder {
  path: Path,
  opened: io.Folder,
  // Nothing reads this. It's kept here because dropping it would let other commands in.
  lock: io.Lock? = none,
}

table File | name: Str {
  settings | "settings.json"
  record   | "record.bin"
  outbox   | "outbox.jsonl"
}

// The names are spelled out, because the runtime takes an interpolated one for outside data, and
// would then print other advice about a link that it denies.
fn path_of(dir: Path, file: File) -> Path {
  match file {
    :settings => "{dir}/settings.json"
    :record => "{dir}/record.bin"
    :outbox => "{dir}/outbox.jsonl"
  }
}

pub fn open_to_read(path: Path) -> Folder {
  // `status` and `show` start by reading settings.json, so they report a missing folder just as
  // they do one without that file.
  opened = io.Folder.open_to_read(path) catch e {
    fail io.error(path_of(path, :settings), e.reason)
  }

  Folder { path, opened }
}

// Keeps other commands from editing the folder until the result is dropped.
pub fn open_to_edit(path: Path) -> Folder {
  // The slash is for an error's message, where it shows that the name is a folder's.
  opened = io.Folder.open_to_edit("{path}/")
  lock = opened.lock()
  Folder { path, opened, lock }
}

// Calls `use` with the open folder, and this file's place in it. It fails if the folder has been
// replaced, since nobody would look in this one for the command's work.
fn Folder.with_file<T: Owned>(self, file: File, use: fn(io.Folder, Str) -> T fails io.Error) -> T {
  if not @is_in_place() {
    fail BadFile { message: "{@path.display()} was replaced or moved during this command" }
  }

  // An error gives the name that the user knows, wherever a link leads.
  use(@opened, @place_of(file)) catch io.Error(e) { fail io.error(path_of(@path, file), e.reason) }
}

fn Folder.is_in_place(self) -> Bool {
  io.stat(@path) is some(named) and @opened.stat() is some(own) and named.is_same_file(own)
}

// An open folder follows no links itself, so this does. It allows any link, or chain of links, that
// ends at a file below the folder, and one that points straight at a file there that's yet to be
// saved. A link that leads out of the folder is denied.
fn Folder.place_of(self, file: File) -> Text {
  if @opened.stat(file.name)?.kind != some(:link) { return file.name }
  file_details.resolve_inside_text(@path, @link_target(file), :follow)
}

// A target below the folder is given relative to it. Any other absolute one stays absolute, which
// `resolve_inside_text` denies.
fn Folder.link_target(self, file: File) -> Text {
  top = "{io.real_path(@path)}/"
  target = io.real_path(path_of(@path, file)) catch io.Error { reason: :missing, .. } {
    // A file that's yet to be saved has no real path, so go by the link's own text.
    system.decode_file_name(file_details.link_target_in(@opened, file.name))
  }

  target.trim_prefix(top)
}

pub fn load_fleet(dir: Folder) -> Fleet {
  source = dir.with_file(:settings, (opened, place) => opened.read(place))
  fleet_file.parse(source) catch e {
    fail BadFile { message: "settings.json: {e.public_message()}" }
  }
}

pub fn load_record(dir: Folder, may_start_afresh: Bool = false) -> Record {
  // It's the record that was read, or an empty one only if there was none. Then there was no outbox
  // either, unless that was allowed for.
  claim if succeeds {
    (last io.Folder.read returned contents
        and identical(record_file.decode(contents), some(result)))
      or ((may_start_afresh or last io.Folder.exists returned false)
        and io.Folder.read failed io.Error { reason: :missing, .. }
        and result.histories.is_empty())
  }

  // A record is saved before the first outbox, so look for them in the other order.
  has_run = dir.opened.exists(File.outbox.name)
  found = dir.with_file(:record, (opened, place) => {
    some(opened.read(place)) catch io.Error { reason: :missing, .. } { none }
  })

  saved = found else {
    if may_start_afresh or not has_run { return Record.new() }

    // Starting afresh would give new messages the versions of old ones.
    fail BadFile { message: "record.bin is missing, but outbox.jsonl shows that there was one" }
  }

  record_file.decode(saved) else fail BadFile { message: "record.bin is damaged" }
}

pub fn save_record(dir: Folder, record: Record) {
  // The file that it saves holds this record, and will outlast a power cut.
  claim if succeeds { io.Folder.save returned _ }
  claim before io.Folder.save(_, _, contents, _, durable) {
    durable and bytes.is_copy(record_file.decode(contents), record)
  }

  encoded = record_file.encode(record)
  dir.with_file(:record, (opened, place) => opened.save(place, encoded))
}

pub fn save_outbox(dir: Folder, outbox: Outbox) {
  dir.with_file(:outbox, (opened, place) => {
    opened.save_with(
      place,
      add => for id, message in outbox { add("{wire.message_line(id, message)}\n") },
    )
  })
}

// Passes on the lines that the last run left, if there was one.
pub fn each_outbox_line(dir: Folder, handle: fn(Int, [u8])) {
  if not dir.opened.exists(File.outbox.name) { return }
  file = dir.with_file(:outbox, (opened, place) => opened.open(place))
  for (number, line) in (Lines { reader: file.reader() }) { handle(number, line) }
}

// The lines of a file that aren't blank, each with its number.
pub program_only unique type Lines { reader: io.Reader, number: Int = 0 }

// A path of none is standard input.
pub fn lines(path: Path?) -> Lines { Lines { reader: io.reader_or_stdin(path) } }

pub Lines is Iterator {
  fn next(edit self) -> (Int, List<u8>)? fails io.Error {
    loop {
      line = try @reader.read_line()
      @number += 1
      if not line.trim().is_empty() { return (@number, line) }
    }
  }
}
