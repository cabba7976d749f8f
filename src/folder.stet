// The files in the folder that the tool works in.
import bytes
import io
import ./fleet { Fleet }
import ./fleet_file
import ./record { Outbox, Record }
import ./record_file
import ./wire

// A file that was read, but makes no sense.
pub data BadFile { message: Text }

pub fn load_fleet(dir: Path) -> Fleet {
  source = io.read("{dir}/settings.json")
  fleet_file.parse(source) catch e {
    fail BadFile { message: "settings.json: {e.public_message()}" }
  }
}

// Keeps other runs out until the result is dropped.
pub fn lock(dir: Path) -> io.Lock { io.lock("{dir}/") }

pub fn load_record(dir: Path) -> Record {
  // It's the record that was read, or an empty one only if there was no outbox and no record.
  claim if succeeds {
    (last io.read returned contents and identical(record_file.decode(contents), some(result)))
      or (last io.exists returned false
        and io.read failed io.Error { reason: :missing, .. }
        and result.histories.is_empty())
  }

  // A record is saved before the first outbox, so look for them in the other order.
  has_run = io.exists("{dir}/outbox.jsonl")
  saved = io.read("{dir}/record.bin") catch io.Error { reason: :missing, .. } {
    if not has_run { return Record.new() }

    // Starting afresh would give new messages the versions of old ones.
    fail BadFile { message: "record.bin is missing, but outbox.jsonl shows that there was one" }
  }

  record_file.decode(saved) else fail BadFile { message: "record.bin is damaged" }
}

pub fn save_record(dir: Path, record: Record) {
  // The file that it saves holds this record, and will outlast a power cut.
  claim if succeeds { io.save returned _ }
  claim before io.save(_, contents, durable) {
    durable and bytes.is_copy(record_file.decode(contents), record)
  }

  io.save("{dir}/record.bin", record_file.encode(record))
}

pub fn save_outbox(dir: Path, outbox: Outbox) {
  io.save_with(
    "{dir}/outbox.jsonl",
    add => for id, message in outbox { add("{wire.message_line(id, message)}\n") },
  )
}

// Passes on the lines that the last run left, if there was one.
pub fn each_outbox_line(dir: Path, handle: fn(Int, [u8])) {
  path: Path = "{dir}/outbox.jsonl"
  if not io.exists(path) { return }
  for (number, line) in lines(path) { handle(number, line) }
}

// The lines of a file that aren't blank, each with its number.
pub program_only unique type Lines { reader: io.Reader, number: Int = 0 }

// A path of none is standard input.
pub fn lines(path: Path?) -> Lines { Lines { reader: io.reader_or_stdin(path) } }

pub Lines is Iterator {
  fn next(edit self) -> (Int, List<u8>)? fails io.Error {
    loop {
      line = try @reader.read_line()
      @number += 1
      if not line.trim().is_empty() { return (@number, line) }
    }
  }
}
