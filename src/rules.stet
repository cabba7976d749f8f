// The rules in NOTES.md, in the terms that claims use. History, Record and main claim the same
// ones, so that no layer can undo what the one below it has proved. None of this is ever run.
import ./bundles { Bundle, have_same_values, is_bundle }
import ./changes { is_small, keeps_groups_whole, leads_to }
import ./fleet { Request }
import ./history { Answer, Confirmed, History, Message, Strikes }
import ./values { Settings }

// What decides one terminal's target.
pub spec data Goal {
  request: Request,
  strikes: Map<Bundle, Strikes>,
  confirmed: Confirmed?,
  resent_version: Int,
}

pub spec fn goal_for(history: History, request: Request) -> Goal {
  Goal {
    request,
    strikes: history.strikes,
    confirmed: history.confirmed,
    resent_version: history.resent_version,
  }
}

// What a held bundle falls back to. From a `resend` until it confirms a message sent after that, a
// terminal has confirmed nothing as far as holds go.
spec fn Goal.fallback(self) -> Settings {
  if @confirmed is some(last) and last.version > @resent_version {
    last.settings
  } else {
    Settings()
  }
}

// A bundle is held while enough messages have a strike against just what settings.json asks for it,
// unless the terminal has confirmed that.
pub spec fn Goal.holds(self, bundle: Bundle) -> Bool {
  @request.hold_after is some(enough)
    and @strikes.has(bundle)
    and @strikes[bundle].reasons.size >= enough
    and is_bundle(bundle, @request.groups)
    and have_same_values(bundle, @strikes[bundle].values, @request.desired)
    and not have_same_values(bundle, @fallback(), @request.desired)
}

pub spec fn Goal.holds_setting(self, name: Text) -> Bool {
  any bundle: Bundle { @holds(bundle) and bundle.has(name) }
}

// A hold never splits a group.
pub proof fn holds_groups_whole(goal: Goal, name: Text, other: Text) {
  require goal.request.groups.has(name)
    and goal.request.groups.get(other) == goal.request.groups.get(name)
  claim if goal.holds_setting(name) { goal.holds_setting(other) }
}

// These are the target: exactly what's desired, except that what's held is as the fallback has it.
pub spec fn Goal.is_met_by(self, settings: Settings) -> Bool {
  every name: Text {
    if @holds_setting(name) {
      settings.get(name) == @fallback().get(name)
    } else {
      settings.get(name) == @request.desired.get(name)
    }
  }
}

// `owed` is the right message for a terminal with this history, or it's right that there is none.
pub spec fn is_served(history: History, owed: Message?, request: Request) -> Bool {
  gives_target(owed, goal_for(history, request)) and assumes_only_what_is_known(history, owed)
}

// A terminal gets nothing only if it has confirmed its target. An update starts from what was
// confirmed, and gives exactly the target.
spec fn gives_target(owed: Message?, goal: Goal) -> Bool {
  message = owed else return goal.confirmed is some(last) and goal.is_met_by(last.settings)
  update = message.update else return goal.is_met_by(message.settings)
  goal.is_met_by(message.settings)
    and goal.confirmed is some(start)
    and update.base == start.version
    and leads_to(start.settings, update.changes, message.settings)
    and keeps_groups_whole(start.settings, update.changes, message.settings, goal.request.groups)
    and is_small(start.settings, update.changes, message.settings, goal.request.groups)
}

// A terminal gets less than a replacement only if it can't be at any version but the confirmed one,
// or that of the update itself. Nothing from before a doubt is offered again.
spec fn assumes_only_what_is_known(history: History, owed: Message?) -> Bool {
  if owed is some(Message { version, update: none, .. }) {
    return version > history.doubted_version
  }

  history.doubted_version < history.confirmed_version() and every version: Int {
    if history.allows_for(version) {
      version == history.confirmed_version() or version == owed?.version
    }
  }
}

// The terminal has confirmed what's desired, and can't be at any other version.
pub spec fn is_up_to_date(history: History, desired: Settings) -> Bool {
  history.confirmed is some(confirmed)
    and confirmed.settings == desired
    and confirmed.version > history.doubted_version
    and history.awaited.is_empty()
}

// A terminal whose condition was known is never sent more than it needs.
pub spec fn is_no_more_than_needed(was: History, owed: Message?, request: Request) -> Bool {
  if was.confirmed is some(confirmed)
      and confirmed.version > was.doubted_version
      and was.awaited.is_empty() {
    goal = goal_for(was, request)
    if goal.is_met_by(confirmed.settings) { owed is none } else { owed?.update is not none }
  } else {
    true
  }
}

// The fields of a History.
spec type Field =
  | last_version
  | confirmed
  | awaited
  | refusals
  | doubted_version
  | let_go_since
  | strikes
  | is_forgotten
  | resent_version

// Every field but these is just as it was.
spec fn changes_only(was: History, now: History, fields: [Field]) -> Bool {
  (fields.has(:last_version) or identical(now.last_version, was.last_version))
    and (fields.has(:confirmed) or identical(now.confirmed, was.confirmed))
    and (fields.has(:awaited) or identical(now.awaited, was.awaited))
    and (fields.has(:refusals) or identical(now.refusals, was.refusals))
    and (fields.has(:doubted_version) or identical(now.doubted_version, was.doubted_version))
    and (fields.has(:let_go_since) or identical(now.let_go_since, was.let_go_since))
    and (fields.has(:strikes) or identical(now.strikes, was.strikes))
    and (fields.has(:is_forgotten) or identical(now.is_forgotten, was.is_forgotten))
    and (fields.has(:resent_version) or identical(now.resent_version, was.resent_version))
}

// This fails if History gets a field that `changes_only` lacks.
pub proof fn covers_every_field(was: History, now: History) {
  claim if changes_only(was, now, []) { identical(now, was) }
}

// Sending confirms nothing, ends no doubt and drops no unanswered message. The message is on
// record as the newest, and either was so already or has a number that was never used. It may clear
// refusals, and bring back a forgotten terminal.
pub spec fn only_records(was: History, now: History, owed: Message?) -> Bool {
  changes_only(was, now, [:last_version, :awaited, :refusals, :is_forgotten])
    and every version: Int {
      if owed?.version == version {
        identical(now.awaited.get(version), owed)
          and version == now.last_version
          and (version > was.last_version or identical(was.awaited.get(version), owed))
      } else {
        identical(now.awaited.get(version), was.awaited.get(version))
      }
    }
}

// Nothing has been confirmed, and no unanswered message has been dropped.
pub spec fn settles_nothing(was: History, now: History) -> Bool {
  identical(now.confirmed, was.confirmed)
    and every version, message in was.awaited { identical(now.awaited.get(version), some(message)) }
}

// The four newest unanswered messages stay. The terminal is in doubt up to the newest of the
// others, and no further than that calls for.
pub spec fn lets_go(was: History, now: History) -> Bool {
  now.awaited.size == min(was.awaited.size, 4) and drops_only_oldest_with_doubt(was, now)
}

pub spec fn drops_only_oldest_with_doubt(was: History, now: History) -> Bool {
  changes_only(was, now, [:awaited, :doubted_version, :let_go_since])
    and now.doubted_version >= was.doubted_version
    and (now.doubted_version == was.doubted_version or is_dropped(was, now, now.doubted_version))
    and every version: Int {
      if is_dropped(was, now, version) {
        version <= now.doubted_version
          and version < now.last_version
          and every kept, _ in now.awaited { kept > version }
      } else {
        identical(now.awaited.get(version), was.awaited.get(version))
      }
    }
}

spec fn is_dropped(was: History, now: History, version: Int) -> Bool {
  was.awaited.has(version) and not now.awaited.has(version)
}

// All that an answer about this version does to a history.
pub spec fn takes_answer(was: History, now: History, version: Int, answer: Answer) -> Bool {
  // An answer about an earlier version than the confirmed one changes nothing.
  if version < was.confirmed_version() { return identical(now, was) }

  // A version that we hear of is never given to a later message, which that answer would confirm.
  now.last_version == max(was.last_version, version)
    and confirms_only_what_was_applied(was, now, version, answer)
    and settles_only_what_was_answered(was, now, version, answer)
    and now.doubted_version
      == if casts_doubt(was, version, answer) {
        max(was.doubted_version, version)
      } else {
        was.doubted_version
      }
}

// Just one thing confirms settings: hearing that the message that had them was applied.
spec fn confirms_only_what_was_applied(
  was: History,
  now: History,
  version: Int,
  answer: Answer,
) -> Bool {
  if answer is :applied and was.awaited.has(version) {
    now.confirmed is some(confirmed)
      and confirmed.version == version
      and identical(confirmed.settings, was.awaited[version].settings)
  } else {
    identical(now.confirmed, was.confirmed)
  }
}

// An answer ends the wait for its own message, and `applied` for all earlier ones too. The others
// stay on record as they were sent.
spec fn settles_only_what_was_answered(
  was: History,
  now: History,
  version: Int,
  answer: Answer,
) -> Bool {
  every sent: Int {
    if was.awaited.has(version) and (sent == version or (answer is :applied and sent < version)) {
      not now.awaited.has(sent)
    } else {
      identical(now.awaited.get(sent), was.awaited.get(sent))
    }
  }
}

// Whether the answer shows that the terminal may not be where the record has it.
spec fn casts_doubt(was: History, version: Int, answer: Answer) -> Bool {
  version > was.last_version or match answer {
    :applied => version > was.confirmed_version() and not was.awaited.has(version)
    :rejected(_) => version == was.confirmed_version()
    :wrong_base => true
  }
}

// No answer that's true, however late, makes the record rule out where the terminal really is.
pub spec fn keeps_track(was: History, now: History, version: Int, answer: Answer) -> Bool {
  every real: Int {
    if was.allows_for(real) and if answer is :applied { version <= real } else { version != real } {
      now.allows_for(real)
    }
  }
}

// Whether this message has a strike against the bundle.
pub spec fn is_struck(history: History, bundle: Bundle, version: Int) -> Bool {
  history.strikes.has(bundle) and history.strikes[bundle].reasons.has(version)
}

// The strike wasn't there before, or was against other values.
pub spec fn is_newly_struck(was: History, now: History, bundle: Bundle, version: Int) -> Bool {
  is_struck(now, bundle, version)
    and not (is_struck(was, bundle, version)
      and identical(was.strikes[bundle].values, now.strikes[bundle].values))
}

// The message was unanswered, and had just the values that the bundle's strikes are against.
pub spec fn had_struck_values(was: History, now: History, bundle: Bundle, version: Int) -> Bool {
  was.awaited.has(version)
    and have_same_values(bundle, was.awaited[version].settings, now.strikes[bundle].values)
}

pub spec fn objects_to(answer: Answer, bundle: Bundle) -> Bool {
  answer is :rejected(rejection) and any name in bundle { rejection.names.has(name) }
}

// An answer strikes only its own message, and only against a bundle that it objects to.
pub spec fn strikes_only_what_was_rejected(
  was: History,
  now: History,
  version: Int,
  answer: Answer,
) -> Bool {
  every bundle: Bundle, struck: Int {
    if is_newly_struck(was, now, bundle, struck) {
      struck == version
        and had_struck_values(was, now, bundle, version)
        and objects_to(answer, bundle)
    }
  }
}

pub spec fn only_changes_strikes(was: History, now: History) -> Bool {
  changes_only(was, now, [:strikes])
}

// Each bundle's strikes are as they were, or are cleared.
pub spec fn adds_no_strike(was: History, now: History) -> Bool {
  every bundle, strikes in now.strikes { identical(was.strikes.get(bundle), some(strikes)) }
}

// All that was sent so far is in doubt and has no bearing on holds.
pub spec fn starts_over(was: History, now: History) -> Bool {
  changes_only(was, now, [:doubted_version, :resent_version, :strikes])
    and now.doubted_version == was.last_version
    and now.resent_version == was.last_version
    and now.strikes.is_empty()
}

// No later message can have this version. If it wasn't on record, the terminal is in doubt.
pub spec fn reserves(was: History, now: History, version: Int) -> Bool {
  if version <= was.last_version { return identical(now, was) }
  changes_only(was, now, [:last_version, :doubted_version])
    and now.last_version == version
    and now.doubted_version == version
}

// Nothing has moved backward, and each version that was in use still means what it did.
pub spec fn grew_from(was: History, now: History) -> Bool {
  now.last_version >= was.last_version
    and now.doubted_version >= was.doubted_version
    and now.resent_version >= was.resent_version
    and confirms_no_less(was, now)
    and every version, message in now.awaited {
      version > was.last_version or identical(was.awaited.get(version), some(message))
    }
}

spec fn confirms_no_less(was: History, now: History) -> Bool {
  if identical(now.confirmed, was.confirmed) { return true }
  confirmed = now.confirmed else return false
  confirmed.version > was.last_version
    or (was.awaited.has(confirmed.version)
      and identical(confirmed.settings, was.awaited[confirmed.version].settings))
}
