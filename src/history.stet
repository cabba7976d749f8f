// What one terminal was sent and what it has confirmed, and so what it's still owed.
import bytes { Bytes }
import ./changes { Changes, keeps_groups_whole, leads_to }
import ./values { Groups, Settings }

// Each terminal's messages are numbered from 1. Version 0 is whatever it held before the first.
pub type Version = Int where it >= 0

pub data Update { base: Version, changes: Changes }

pub data Message {
  version: Version,
  sent_at: Moment,
  settings: Settings,  // All that the terminal holds once it has applied this.
  update: Update?,     // This is none in a complete replacement.
}

pub data Confirmed { version: Version, settings: Settings }

pub type History {
  pub readonly last_version: Version = 0,
  pub readonly confirmed: Confirmed? = none,
  // The unanswered messages, by version. The terminal may have applied any of them.
  pub readonly awaited: Map<Version, Message> = Map(),
}
  claim version_of(@confirmed) <= @last_version
  claim every version, message in @awaited {
    message.version == version and version_of(@confirmed) < version <= @last_version
  }
  // The record never moves backward.
  claim every method {
    @confirmed_version() >= (old self).confirmed_version() and @last_version >= old @last_version
  }

pub History is Bytes

pub type Need = nothing | answer | update(Update) | replacement

pub fn History.new() -> History { History {} }

pub fn History.confirmed_version(self) -> Version { version_of(@confirmed) }

fn version_of(confirmed: Confirmed?) -> Version { confirmed?.version else 0 }

pub fn History.need(self, desired: Settings, groups: Groups) -> Need {
  if @awaited.get(@last_version) is some(latest) and @still_serves(latest, desired, groups) {
    return :answer
  }

  confirmed = @confirmed else return :replacement
  if not @awaited.is_empty() { return :replacement }
  if confirmed.settings == desired { return :nothing }
  :update(update_from(confirmed, desired, groups))
}

// An unanswered message is offered again as it is, for as long as it's the right one. Otherwise
// every run would outdate the message that a slow terminal is about to confirm.
fn History.still_serves(self, message: Message, desired: Settings, groups: Groups) -> Bool {
  if message.settings != desired { return false }
  update = message.update else return true
  confirmed = @confirmed else return false
  @awaited.all((version, _) => version == message.version)
    and update == update_from(confirmed, desired, groups)
}

fn update_from(confirmed: Confirmed, desired: Settings, groups: Groups) -> Update {
  Update { base: confirmed.version, changes: changes.between(confirmed.settings, desired, groups) }
}

// Returns the message that the terminal is owed, and records it as sent if it's a new one.
pub fn History.prepare(edit self, desired: Settings, groups: Groups, now: Moment) -> Message? {
  // Sending never counts as confirmation.
  claim identical(@confirmed, old @confirmed)

  // The message is on record, and either was so already or has a number that was never used.
  claim if result is some(message) {
    message.settings == desired
      and identical(@awaited.get(message.version), result)
      and (message.version > old @last_version
        or identical((old @awaited).get(message.version), result))
  }

  claim every version, message in old @awaited { identical(@awaited[version], message) }

  // An update starts from what was confirmed, and gives exactly the desired settings.
  claim if result is some(message) and message.update is some(update) {
    @confirmed is some(start)
      and update.base == start.version
      and leads_to(start.settings, update.changes, desired)
      and keeps_groups_whole(start.settings, update.changes, desired, groups)
  }

  update: Update? = match @need(desired, groups) {
    :nothing => return none
    :answer => return @awaited[@last_version]
    :update(small) => small
    :replacement => none
  }

  @last_version += 1
  message = Message { version: @last_version, sent_at: now, settings: desired, update }
  @awaited[@last_version] = message
  message
}

// Takes the terminal's word that it has applied this version.
pub fn History.confirm(edit self, version: Version) {
  message = @awaited.get(version) else return
  @confirmed = Confirmed { version, settings: message.settings }
  @awaited.retain((other, _) => other > version)
}
