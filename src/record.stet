// The saved record of every terminal's messages.
import bytes { Bytes }
import ./fleet { Fleet }
import ./history { Answer, Confirmed, History, Message, Version }
import ./rules

// A terminal that leaves the fleet keeps its history, so that its versions aren't used again.
pub type Record { pub readonly histories: Map<Text, History> = Map() }
  claim every method except [forget] { @grew_from(old self) }
  // Only an answer confirms a message. Only that, letting it go or forgetting its terminal ends the
  // wait for one.
  claim every method except [acknowledge, let_go, forget] { @settles_nothing_of(old self) }
  // Only an answer gives a strike.
  claim every method except [acknowledge] { @adds_no_strike_to(old self) }
  // Only `forget` forgets a terminal, and only a new message brings one back.
  claim every method except [forget, prepare] { @forgets_same_terminals_as(old self) }

pub Record is Bytes { is_saved = true }

// The message that each terminal is owed, by the terminal's id.
pub type Outbox = Map<Text, Message>

pub data Acknowledgment { terminal: Text, version: Version, answer: Answer }

// A message that an earlier run left in the outbox.
pub data Offer { terminal: Text, version: Version }

pub table Stray    | explanation: Str {
  unknown_terminal | "there's no such terminal"
  absurd_version   | "the version is far beyond any that was sent"
}

// What a terminal's id is given for. A forgotten terminal's answers are taken, since they show
// which versions are in use. `retry` has nothing to note about a terminal that the record lacks.
pub table Purpose | takes_forgotten: Bool | needs_history: Bool {
  answer          | true                  | true
  resend          | false                 | true
  retry           | false                 | false
  forget          | true                  | true
}

// A version that we never sent is skipped over, so a garbled one could use up all the numbers.
const max_version_leap = 1_000_000

// A record that's being recovered may be many such leaps behind our own outbox.
const max_recovered_leap = max_version_leap * max_version_leap

pub fn Record.new() -> Record { Record {} }

pub fn Record.history_of(self, id: Str) -> History { @histories.get(id) else History.new() }

// No terminal's history is dropped or moves backward, and no version is used again.
pub spec fn Record.grew_from(self, earlier: Record) -> Bool {
  every id, was in earlier.histories {
    @histories.has(id)
      and @histories[id].confirmed_version() >= was.confirmed_version()
      and rules.grew_from(was, @histories[id])
  }
}

pub spec fn Record.settles_nothing_of(self, earlier: Record) -> Bool {
  every id: Text {
    rules.settles_nothing(earlier.history_of(id), @history_of(id))
  }
}

pub spec fn Record.adds_no_message_to(self, earlier: Record) -> Bool {
  every id: Text {
    every version, message in @history_of(id).awaited {
      identical(earlier.history_of(id).awaited.get(version), some(message))
    }
  }
}

pub spec fn Record.adds_no_strike_to(self, earlier: Record) -> Bool {
  every id: Text {
    rules.adds_no_strike(earlier.history_of(id), @history_of(id))
  }
}

pub spec fn Record.only_changes_strikes_of(self, earlier: Record) -> Bool {
  every id: Text {
    rules.only_changes_strikes(earlier.history_of(id), @history_of(id))
  }
}

pub spec fn Record.forgets_same_terminals_as(self, earlier: Record) -> Bool {
  every id: Text {
    @history_of(id).is_forgotten == earlier.history_of(id).is_forgotten
  }
}

// No terminal is newly forgotten, and none is brought back unless it's in the fleet.
pub spec fn Record.at_most_brings_back(self, fleet: Fleet, earlier: Record) -> Bool {
  every id: Text {
    @history_of(id).is_forgotten == earlier.history_of(id).is_forgotten
      or (fleet.terminals.has(id) and not @history_of(id).is_forgotten)
  }
}

// These terminals are forgotten but for their last versions. No other has changed.
pub spec fn Record.forgets_just(self, ids: [Text], earlier: Record) -> Bool {
  every id: Text {
    if ids.has(id) {
      @history_of(id).is_forgotten
        and @history_of(id).last_version == earlier.history_of(id).last_version
    } else {
      identical(@histories.get(id), earlier.histories.get(id))
    }
  }
}

pub fn Record.prepare(edit self, fleet: Fleet, now: Moment) -> Outbox {
  // Sending never counts as confirmation, for any terminal.
  claim every id: Text { identical(@confirmed_by(id), (old self).confirmed_by(id)) }

  claim @serves(fleet, result)
  claim @awaits(result)
  claim every id: Text {
    if fleet.terminals.has(id) {
      @has_prepared(id, fleet, result, old self)
    } else {
      @has_passed_over(id, result, old self)
    }
  }

  var outbox = Outbox()
  for id, terminal in fleet.terminals {
    invariant @awaits(outbox)
    invariant every other: Text {
      if fleet.terminals.has(other) and not _rest.has(other) {
        @has_prepared(other, fleet, outbox, old self)
      } else {
        @has_passed_over(other, outbox, old self)
      }
    }

    edit history = @histories.get_or_insert(id, History.new())
    if history.prepare(fleet.request_for(terminal), now) is some(message) { outbox[id] = message }
  }

  outbox
}

spec fn Record.has_prepared(self, id: Text, fleet: Fleet, outbox: Outbox, earlier: Record) -> Bool {
  terminal = fleet.terminals.get(id) else return false
  request = fleet.request_for(terminal)
  rules.is_served(@history_of(id), outbox.get(id), request)
    and rules.is_no_more_than_needed(earlier.history_of(id), outbox.get(id), request)
    and rules.only_records(earlier.history_of(id), @history_of(id), outbox.get(id))
    and not @history_of(id).is_forgotten
}

spec fn Record.has_passed_over(self, id: Text, outbox: Outbox, earlier: Record) -> Bool {
  not outbox.has(id) and identical(@histories.get(id), earlier.histories.get(id))
}

// Each terminal in the fleet has the right message in the outbox, or rightly none, and no other
// has.
pub spec fn Record.serves(self, fleet: Fleet, outbox: Outbox) -> Bool {
  (every id, _ in outbox { fleet.terminals.has(id) }) and every id, terminal in fleet.terminals {
    rules.is_served(@history_of(id), outbox.get(id), fleet.request_for(terminal))
  }
}

// Each message is on record as its terminal's newest, and is unanswered.
pub spec fn Record.awaits(self, outbox: Outbox) -> Bool {
  every id, message in outbox {
    @histories.has(id)
      and identical(@histories[id].awaited.get(message.version), some(message))
      and message.version == @histories[id].last_version
  }
}

// The limit is written out, so that a slip in the code's constant can't move it.
pub spec fn Record.awaits_few(self) -> Bool {
  every _, history in @histories { history.awaited.size <= 4 }
}

// A terminal that's out of the fleet is in doubt until it confirms a message that's yet to be sent.
pub spec fn Record.doubts_all_outside(self, fleet: Fleet) -> Bool {
  every id, history in @histories {
    fleet.terminals.has(id) or history.doubted_version == history.last_version
  }
}

spec fn Record.confirmed_by(self, id: Text) -> Confirmed? {
  if @histories.has(id) { @histories[id].confirmed } else { none }
}

// Returns whether a command may go on with this id. It usually has to be in the fleet or on record.
// But a restored or fresh record may lack any terminal, so a recovery takes every id, and puts it
// on record if it needs a history.
pub fn Record.admit(
  edit self,
  fleet: Fleet,
  id: Text,
  purpose: Purpose,
  is_recovering: Bool,
) -> Bool {
  claim if is_recovering and purpose.needs_history { @histories.has(id) }
  claim every other: Text { identical(@history_of(other), (old self).history_of(other)) }

  if is_recovering {
    if purpose.needs_history and not @histories.has(id) { @histories[id] = History.new() }
    return true
  }

  if @histories.get(id) is some(history) and (purpose.takes_forgotten or not history.is_forgotten) {
    return true
  }

  fleet.terminals.has(id)
}

pub fn Record.acknowledge(
  edit self,
  fleet: Fleet,
  ack: Acknowledgment,
  is_recovering: Bool = false,
) {
  // One terminal's answer says nothing about another.
  claim every id: Text {
    id == ack.terminal or identical(@histories.get(id), (old @histories).get(id))
  }

  // Nothing is confirmed but the version that the terminal says it applied.
  claim identical(@confirmed_by(ack.terminal), (old self).confirmed_by(ack.terminal))
    or (ack.answer is :applied and @confirmed_by(ack.terminal)?.version == ack.version)

  // The answer of any terminal that's known is taken in, even while it's out of the fleet.
  spec is_known = (old @histories).has(ack.terminal) or fleet.terminals.has(ack.terminal)
  claim fails Stray.unknown_terminal == not (is_known or is_recovering)

  // The limit is written out, so that a slip in the code's constant can't move it.
  claim succeeds
    == ((is_known or is_recovering)
      and ack.version <= (old self).history_of(ack.terminal).last_version + 1_000_000)

  claim if succeeds {
    was = (old self).history_of(ack.terminal)
    rules.takes_answer(was, @history_of(ack.terminal), ack.version, ack.answer)
      and rules.keeps_track(was, @history_of(ack.terminal), ack.version, ack.answer)
  } else {
    identical(@history_of(ack.terminal), (old self).history_of(ack.terminal))
  }

  claim rules.strikes_only_what_was_rejected(
    (old self).history_of(ack.terminal),
    @history_of(ack.terminal),
    ack.version,
    ack.answer,
  )

  id = ack.terminal
  if not @admit(fleet, id, :answer, is_recovering) { fail Stray.unknown_terminal }
  edit history = @histories.get_or_insert(id, History.new())
  if ack.version - history.last_version > max_version_leap { fail Stray.absurd_version }
  if fleet.hold_after is not none
      and ack.answer is :rejected(rejection)
      and fleet.terminals.get(id) is some(terminal) {
    history.strike(ack.version, rejection, fleet.request_for(terminal))
  }

  prove history.awaited.has(ack.version) or identical(history, (old self).history_of(id))
  history.acknowledge(ack.version, ack.answer)
}

// Keeps the offer's version from being used again, even if its terminal has left the fleet.
pub fn Record.reserve(edit self, offer: Offer, is_recovering: Bool = false) {
  claim every id: Text {
    id == offer.terminal or identical(@histories.get(id), (old @histories).get(id))
  }

  claim succeeds
    == (offer.version - (old self).history_of(offer.terminal).last_version
      <= if is_recovering { 1_000_000_000_000 } else { 1_000_000 })

  claim if succeeds {
    rules.reserves(
      (old self).history_of(offer.terminal),
      @history_of(offer.terminal),
      offer.version,
    )
  }

  edit history = @histories.get_or_insert(offer.terminal, History.new())
  max_leap = if is_recovering { max_recovered_leap } else { max_version_leap }
  if offer.version - history.last_version > max_leap { fail Stray.absurd_version }
  history.reserve(offer.version)
}

// A terminal with no history is owed a replacement already.
pub fn Record.resend(edit self, id: Text) {
  claim rules.starts_over((old self).history_of(id), @history_of(id))
  claim every other: Text {
    other == id or identical(@histories.get(other), (old @histories).get(other))
  }

  if edit @histories.get(id) is some(history) { history.resend() }
}

// A terminal that's out of the fleet may be reset before it's back, as it often is by a repair.
pub fn Record.doubt_missing(edit self, fleet: Fleet) {
  claim @doubts_all_outside(fleet)
  claim every id, _ in fleet.terminals { identical(@histories.get(id), (old @histories).get(id)) }

  for id, edit history in @histories {
    if not fleet.terminals.has(id) { history.doubt() }
  }
}

pub fn Record.clear_outdated_strikes(edit self, fleet: Fleet) {
  claim @only_changes_strikes_of(old self)

  for id, edit history in @histories {
    if fleet.hold_after is not none and fleet.terminals.get(id) is some(terminal) {
      history.clear_outdated_strikes(fleet.request_for(terminal))
    } else {
      history.clear_strikes()
    }
  }
}

// Clears a terminal's strikes against a setting's bundle, and returns whether that ended a hold.
pub fn Record.release(edit self, fleet: Fleet, id: Text, name: Text) -> Bool {
  claim @only_changes_strikes_of(old self)

  edit history = @histories.get(id) else return false
  was_held = fleet.terminals.get(id) is some(terminal)
    and history.holds(fleet.request_for(terminal)).any((bundle, _) => bundle.has(name))
  history.clear_strikes_against(name)
  was_held
}

// Returns false if the terminal was forgotten already.
pub fn Record.forget(edit self, id: Text) -> Bool {
  require @histories.has(id)
  claim @forgets_just([id], old self)

  edit history = @histories[id]
  if history.is_forgotten { return false }
  history.forget()
  true
}

// Keeps the record from growing for a terminal that never answers.
pub fn Record.let_go(edit self) {
  claim @awaits_few()
  claim every id: Text { rules.lets_go((old self).history_of(id), @history_of(id)) }

  // It spoils no outbox that has just been prepared.
  claim every fleet: Fleet, outbox: Outbox {
    if (old self).serves(fleet, outbox) and (old self).awaits(outbox) {
      @serves(fleet, outbox) and @awaits(outbox)
    }
  }

  for _, edit history in @histories { history.let_go() }
}
