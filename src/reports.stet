// What people read. Text from outside always goes through `format_table`, which disarms control
// characters.
import unicode
import ./fleet { Fleet, Terminal }
import ./record { Outbox }

pub fn run_summary(fleet: Fleet, outbox: Outbox) -> Text {
  updates = outbox.count((_, message) => message.update is not none)
  owed = [
    updates.with_noun("update", "updates"),
    (outbox.size - updates).with_noun("replacement", "replacements"),
  ]
  "{headline(fleet, outbox.size)}\nOutbox: {owed.join(", ")}.\n"
}

fn headline(fleet: Fleet, lagging: Int) -> Text {
  total = fleet.terminals.size
  "Up to date: {(total - lagging).with_commas()} of {total.with_noun("terminal", "terminals")}."
}

pub fn terminal_details(id: Str, terminal: Terminal) -> Text {
  var settings: List<List<Text>> = [["SETTING", "DESIRED"]]
  for name in terminal.desired.keys().sorted() {
    settings.push([name, terminal.desired[name].json])
  }

  summary: List<List<Text>> = [["Terminal", id], ["Store", "{terminal.chain}/{terminal.store}"]]
  [summary, settings].map(rows => unicode.format_table(rows, [])).join("\n")
}
