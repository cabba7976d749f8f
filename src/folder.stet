// The files in the folder that the tool works in.
import io
import ./fleet { Fleet }
import ./fleet_file

// A file that was read, but makes no sense.
pub data BadFile { message: Text }

pub fn load_fleet(dir: Path) -> Fleet {
  source = io.read("{dir}/settings.json")
  fleet_file.parse(source) catch e {
    fail BadFile { message: "settings.json: {e.public_message()}" }
  }
}
