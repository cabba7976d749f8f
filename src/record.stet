// The saved record of every terminal's messages.
import bytes { Bytes }
import ./changes { keeps_groups_whole, leads_to }
import ./fleet { Fleet }
import ./history { Answer, Confirmed, History, Message, Version }
import ./values { Groups, Settings }

// A terminal that leaves the fleet keeps its history, so that its versions aren't used again.
pub type Record { pub readonly histories: Map<Text, History> = Map() }
  // No terminal's history is dropped or moves backward.
  claim every method {
    every id, was in old @histories {
      @histories.has(id)
        and @histories[id].confirmed_version() >= was.confirmed_version()
        and @histories[id].last_version >= was.last_version
    }
  }

pub Record is Bytes { is_saved = true }

// The message that each terminal is owed, by the terminal's id.
pub type Outbox = Map<Text, Message>

pub data Acknowledgment { terminal: Text, version: Version, answer: Answer }

pub table Stray    | explanation: Str {
  unknown_terminal | "there's no such terminal"
  absurd_version   | "the version is far beyond any that was sent"
}

// A version that we never sent is skipped over, so a garbled one could use up all the numbers.
const max_version_leap = 1_000_000

pub fn Record.new() -> Record { Record {} }

pub fn Record.history_of(self, id: Str) -> History { @histories.get(id) else History.new() }

pub fn Record.prepare(edit self, fleet: Fleet, now: Moment) -> Outbox {
  // Sending never counts as confirmation, for any terminal.
  claim every id: Text { identical(@confirmed_by(id), (old self).confirmed_by(id)) }

  // Each terminal is sent its own desired settings, unless it has confirmed them.
  claim every id, terminal in fleet.terminals {
    @histories.has(id) and is_served(@histories[id], result.get(id), terminal.desired, fleet.groups)
  }

  claim every id, _ in result { fleet.terminals.has(id) }
  claim @awaits(result)

  var outbox = Outbox()
  for id, terminal in fleet.terminals {
    invariant every known: Text {
      identical(@confirmed_by(known), (old self).confirmed_by(known))
    }

    invariant @awaits(outbox)
    invariant every done, _ in outbox { fleet.terminals.has(done) and not _rest.has(done) }
    invariant every done, served in fleet.terminals {
      _rest.has(done)
        or (@histories.has(done)
          and is_served(@histories[done], outbox.get(done), served.desired, fleet.groups))
    }

    edit history = @histories.get_or_insert(id, History.new())
    if history.prepare(terminal.desired, fleet.groups, now) is some(message) {
      outbox[id] = message
    }
  }

  outbox
}

pub spec fn Record.awaits(self, outbox: Outbox) -> Bool {
  every id, message in outbox {
    @histories.has(id) and identical(@histories[id].awaited.get(message.version), some(message))
  }
}

spec fn Record.confirmed_by(self, id: Text) -> Confirmed? {
  if @histories.has(id) { @histories[id].confirmed } else { none }
}

spec fn is_served(history: History, owed: Message?, desired: Settings, groups: Groups) -> Bool {
  message = owed else return history.confirmed is some(held) and held.settings == desired
  update = message.update else return message.settings == desired
  history.confirmed is some(start)
    and update.base == start.version
    and leads_to(start.settings, update.changes, desired)
    and keeps_groups_whole(start.settings, update.changes, desired, groups)
}

pub fn Record.acknowledge(edit self, fleet: Fleet, ack: Acknowledgment) {
  // One terminal's answer says nothing about another.
  claim every id: Text {
    id == ack.terminal or identical(@histories.get(id), (old @histories).get(id))
  }

  // Nothing is confirmed but the version that the terminal says it applied.
  claim identical(@confirmed_by(ack.terminal), (old self).confirmed_by(ack.terminal))
    or (ack.answer is :applied and @confirmed_by(ack.terminal)?.version == ack.version)

  id = ack.terminal
  if not (@histories.has(id) or fleet.terminals.has(id)) { fail Stray.unknown_terminal }
  edit history = @histories.get_or_insert(id, History.new())
  if ack.version - history.last_version > max_version_leap { fail Stray.absurd_version }
  history.acknowledge(ack.version, ack.answer)
}

// A terminal with no history is owed a replacement already.
pub fn Record.doubt(edit self, id: Text) {
  if edit @histories.get(id) is some(history) { history.doubt() }
}
