// The rules in NOTES.md, in the terms that claims use. History, Record and main claim the same
// ones, so that no layer can undo what the one below it has proved. None of this is ever run.
import ./changes { is_small, keeps_groups_whole, leads_to }
import ./history { History, Message }
import ./values { Groups, Settings }

// `owed` is the right message for a terminal with this history, or it's right that there is none.
pub spec fn is_served(history: History, owed: Message?, desired: Settings, groups: Groups) -> Bool {
  gives_desired(history, owed, desired, groups) and assumes_only_what_is_known(history, owed)
}

// A terminal gets nothing only if it has confirmed what's desired. An update starts from what was
// confirmed, and gives exactly the desired settings.
spec fn gives_desired(history: History, owed: Message?, desired: Settings, groups: Groups) -> Bool {
  message = owed else return history.confirmed is some(held) and held.settings == desired
  update = message.update else return message.settings == desired
  message.settings == desired
    and history.confirmed is some(start)
    and update.base == start.version
    and leads_to(start.settings, update.changes, desired)
    and keeps_groups_whole(start.settings, update.changes, desired, groups)
    and is_small(start.settings, update.changes, desired, groups)
}

// A terminal gets less than a replacement only if it can't be at any version but the confirmed one,
// or that of the update itself. Nothing from before a doubt is offered again.
spec fn assumes_only_what_is_known(history: History, owed: Message?) -> Bool {
  if owed is some(Message { version, update: none, .. }) {
    return version > history.doubted_version
  }

  history.doubted_version < history.confirmed_version() and every version: Int {
    if history.allows_for(version) {
      version == history.confirmed_version() or version == owed?.version
    }
  }
}

// A terminal whose condition was known is never sent more than it needs.
pub spec fn is_no_more_than_needed(was: History, owed: Message?, desired: Settings) -> Bool {
  if was.confirmed is some(held) and held.version > was.doubted_version and was.awaited.is_empty() {
    if held.settings == desired { owed is none } else { owed?.update is not none }
  } else {
    true
  }
}

// Sending confirms nothing, ends no doubt and forgets no unanswered message. The message is on
// record, and either was so already or has a number that was never used.
pub spec fn only_records(was: History, now: History, owed: Message?) -> Bool {
  identical(now.confirmed, was.confirmed)
    and now.doubted_version == was.doubted_version
    and every version: Int {
      if owed?.version == version {
        identical(now.awaited.get(version), owed)
          and (version > was.last_version or identical(was.awaited.get(version), owed))
      } else {
        identical(now.awaited.get(version), was.awaited.get(version))
      }
    }
}
