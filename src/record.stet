// The saved record of every terminal's messages.
import bytes { Bytes }
import ./fleet { Fleet }
import ./history { History, Message }

// A terminal that leaves the fleet keeps its history, so that its versions aren't used again.
pub type Record { pub readonly histories: Map<Text, History> = Map() }
  // No terminal's history is dropped or moves backward.
  claim every method {
    every id, was in old @histories {
      @histories.has(id)
        and @histories[id].confirmed_version() >= was.confirmed_version()
        and @histories[id].last_version >= was.last_version
    }
  }

pub Record is Bytes { is_saved = true }

// The message that each terminal is owed, by the terminal's id.
pub type Outbox = Map<Text, Message>

pub fn Record.new() -> Record { Record {} }

pub fn Record.prepare(edit self, fleet: Fleet, now: Moment) -> Outbox {
  var outbox = Outbox()
  for id, terminal in fleet.terminals {
    edit history = @histories.get_or_insert(id, History.new())
    if history.prepare(terminal.desired, fleet.groups, now) is some(message) {
      outbox[id] = message
    }
  }

  outbox
}
