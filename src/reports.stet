// What people read. Text from outside always goes through `format_table`, which disarms control
// characters.
import unicode
import ./fleet { Terminal }

pub fn terminal_details(id: Str, terminal: Terminal) -> Text {
  var settings: List<List<Text>> = [["SETTING", "DESIRED"]]
  for name in terminal.desired.keys().sorted() {
    settings.push([name, terminal.desired[name].json])
  }

  summary: List<List<Text>> = [["Terminal", id], ["Store", "{terminal.chain}/{terminal.store}"]]
  [summary, settings].map(rows => unicode.format_table(rows, [])).join("\n")
}
