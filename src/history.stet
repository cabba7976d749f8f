// What one terminal was sent and what it has confirmed, and so what it's still owed.
import bytes { Bytes }
import ./bundles { Bundle, agree_on }
import ./changes { Changes }
import ./fleet { Request }
import ./rules
import ./values { Groups, Settings }

// Each terminal's messages are numbered from 1. Version 0 is whatever it had before the first.
pub type Version = Int where it >= 0

pub data Update { base: Version, changes: Changes }

pub data Message {
  version: Version,
  sent_at: Moment,
  settings: Settings,  // All that the terminal has once it has applied this.
  update: Update?,     // This is none in a complete replacement.
}

pub data Confirmed { version: Version, settings: Settings } where version > 0

// What a terminal says about one message. `wrong_base` means that it isn't at the update's base.
pub type Answer = applied | rejected(Rejection) | wrong_base

// `names` are the settings that the terminal objects to.
pub data Rejection { names: Set<Text>, reason: Text }

// A message that the terminal said it didn't apply.
pub data Refusal { version: Version, sent_at: Moment, rejection: Rejection? }

// A terminal's rejections of one bundle, in messages that all had the same values for it.
pub data Strikes {
  values: Settings,
  reasons: Map<Version, Text>,  // There's one for each strike, by the rejected message's version.
}

// The strikes against each bundle that's held for one terminal.
pub type Holds = Map<Bundle, Strikes>

pub type History {
  pub readonly last_version: Version = 0,
  pub readonly confirmed: Confirmed? = none,
  // The unanswered messages, by version. The terminal may have applied any of them.
  pub readonly awaited: Map<Version, Message> = Map(),
  // The refused messages since the confirmed one, in the order of their versions.
  pub readonly refusals: List<Refusal> = [],
  // The terminal may be at any version up to this one, whose settings we can't vouch for. That ends
  // when it confirms a later one.
  pub readonly doubted_version: Version = 0,
  // Of the messages since the confirmed one that were let go, when the earliest was sent.
  pub readonly let_go_since: Moment? = none,
  // These outlast the refusals that gave them.
  pub readonly strikes: Map<Bundle, Strikes> = Map(),
  // This lasts until the terminal is sent another message.
  pub readonly is_forgotten: Bool = false,
  // The last version at the latest `resend`. Messages up to it may have gone to other hardware, so
  // they have no bearing on strikes or holds.
  pub readonly resent_version: Version = 0,
}
  claim @resent_version <= @doubted_version <= @last_version
  claim version_of(@confirmed) <= @last_version
  claim every version, message in @awaited {
    message.version == version and version_of(@confirmed) < version <= @last_version
  }
  claim if @resent_version > 0 {
    every _, struck in @strikes {
      every version, _ in struck.reasons { version > @resent_version }
    }
  }
  // Nothing is left of a forgotten terminal but its last version.
  claim if @is_forgotten {
    @confirmed is none
      and @awaited.is_empty()
      and @refusals.is_empty()
      and @strikes.is_empty()
      and @let_go_since is none
      and @doubted_version == @last_version
  }
  // The record never moves backward, except that forgetting a terminal drops what it confirmed.
  claim every method { @last_version >= old @last_version }
  claim every method except [forget] { @confirmed_version() >= (old self).confirmed_version() }
  claim every method except [forget, prepare] { @is_forgotten == old @is_forgotten }
  claim every method except [forget, resend] { @resent_version == old @resent_version }

pub History is Bytes

// A terminal that's `held_back` is owed no message, but has a hold.
pub type Need = nothing | held_back | answer | update(Update) | replacement

const max_awaited = 4
const no_settings = Settings()

pub fn History.new() -> History { History {} }

pub fn History.confirmed_version(self) -> Version { version_of(@confirmed) }

fn version_of(confirmed: Confirmed?) -> Version { confirmed?.version else 0 }

// These are empty if the terminal has confirmed nothing.
pub fn History.confirmed_settings(self) -> read Settings { settings_after(0, @confirmed) }

// The confirmed settings that strikes and holds go by, which are none from before a `resend`.
fn History.fallback(self) -> read Settings { settings_after(@resent_version, @confirmed) }

fn settings_after(version: Version, confirmed: Confirmed?) -> read Settings {
  if confirmed is some(last) and last.version > version { last.settings } else { no_settings }
}

// Whether the record allows for the terminal really being at this version.
pub spec fn History.allows_for(self, version: Int) -> Bool {
  version == @confirmed_version()
    or @awaited.has(version)
    or @confirmed_version() <= version <= @doubted_version
}

pub fn History.is_in_doubt(self) -> Bool {
  @doubted_version > 0 and @doubted_version >= @confirmed_version()
}

// When the earliest message since the confirmed one was sent.
pub fn History.waiting_since(self) -> Moment? {
  var times =
    @awaited.map((_, message) => message.sent_at) + @refusals.map(refusal => refusal.sent_at)
  if @let_go_since is some(since) { times.push(since) }
  times.min()
}

pub fn History.need(self, request: Request) -> Need {
  claim (result is :nothing) == rules.is_up_to_date(self, request.desired)

  if @holds(request).is_empty() { return @need_to_reach(request.desired, request.groups) }
  need = @need_to_reach(@target(request), request.groups)
  if need is :nothing { :held_back } else { need }
}

// Strikes that a run would clear hold nothing.
pub fn History.holds(self, request: Request) -> Holds {
  claim every bundle: Bundle {
    result.has(bundle) == rules.goal_for(self, request).holds(bundle)
  }

  // A terminal with a hold never counts as up to date.
  claim result.is_empty() or not rules.is_up_to_date(self, request.desired)

  enough = request.hold_after else return Map()
  @strikes.filter((bundle, strikes) => {
    strikes.reasons.size >= enough and strikes.stand(bundle, @fallback(), request)
  })
}

// What's desired, but with each held bundle as the fallback has it.
fn History.target(self, request: Request) -> Settings {
  claim rules.goal_for(self, request).is_met_by(result)

  var target: Settings = request.desired
  held = @holds(request)
  for bundle, _ in held {
    invariant every name: Text {
      if any done: Bundle { held.has(done) and not _rest.has(done) and done.has(name) } {
        target.get(name) == @fallback().get(name)
      } else {
        target.get(name) == request.desired.get(name)
      }
    }

    bundles.copy_values(bundle, @fallback(), edit target)
  }

  target
}

fn History.need_to_reach(self, target: Settings, groups: Groups) -> Need {
  if @awaited.get(@last_version) is some(latest) and @still_serves(latest, target, groups) {
    return :answer
  }

  confirmed = @confirmed else return :replacement
  if @is_in_doubt() or not @awaited.is_empty() { return :replacement }
  if confirmed.settings == target { return :nothing }
  :update(update_from(confirmed, target, groups))
}

// An unanswered message is offered again as it is, for as long as it's the right one. Otherwise
// every run would outdate the message that a slow terminal is about to confirm.
fn History.still_serves(self, message: Message, target: Settings, groups: Groups) -> Bool {
  if message.settings != target or message.version <= @doubted_version { return false }
  update = message.update else return true
  confirmed = @confirmed else return false
  not @is_in_doubt()
    and @awaited.all((version, _) => version == message.version)
    and update == update_from(confirmed, target, groups)
}

fn update_from(confirmed: Confirmed, target: Settings, groups: Groups) -> Update {
  Update { base: confirmed.version, changes: changes.between(confirmed.settings, target, groups) }
}

// Returns the message that the terminal is owed, and records it as sent if it's a new one.
pub fn History.prepare(edit self, request: Request, now: Moment) -> Message? {
  claim rules.is_served(self, result, request)
  claim rules.is_no_more_than_needed(old self, result, request)
  claim rules.only_records(old self, self, result)
  claim not @is_forgotten

  update: Update? = match @need(request) {
    :nothing => {
      @refusals.clear()  // The vendor has withdrawn whatever was refused.
      return none
    }
    :held_back => return none
    :answer => return @awaited[@last_version]
    :update(small) => small
    :replacement => none
  }

  settings = @target(request)
  @is_forgotten = false
  @last_version += 1
  message = Message { version: @last_version, sent_at: now, settings, update }
  @awaited[@last_version] = message
  message
}

// Drops all but the newest unanswered messages. The terminal may have applied one that's dropped.
pub fn History.let_go(edit self) {
  claim rules.lets_go(old self, self)

  while @awaited.size > max_awaited {
    invariant rules.drops_only_oldest_with_doubt(old self, self)

    oldest = @awaited.keys().min() else break
    sent_at = @awaited[oldest].sent_at
    @awaited.swap_remove(oldest)
    @doubted_version = max(@doubted_version, oldest)
    @let_go_since = min(@let_go_since else sent_at, sent_at)
  }
}

// Stops relying on anything sent so far, as when the terminal is away for repair.
pub fn History.doubt(edit self) {
  claim identical(self, History { ..old self, doubted_version: @last_version })

  @doubted_version = @last_version
}

// The terminal has been reset or swapped, so its holds start afresh too.
pub fn History.resend(edit self) {
  claim rules.starts_over(old self, self)

  @strikes.clear()
  @doubt()
  @resent_version = @last_version
}

// Keeps only the last version. If new hardware with this id were numbered from 1 again, the old
// terminal's answers would confirm its messages.
pub fn History.forget(edit self) {
  self = History {
    last_version: @last_version,
    doubted_version: @last_version,
    is_forgotten: true,
    resent_version: 0,
  }
}

// Notes that this version is in use. If it's news, a message was sent that isn't on record, as when
// the record was restored from a backup.
pub fn History.reserve(edit self, version: Version) {
  claim rules.reserves(old self, self, version)

  if version <= @last_version { return }
  @last_version = version
  @doubted_version = version
}

// Takes the terminal's word about one version. Answers may come late, twice or in any order.
pub fn History.acknowledge(edit self, version: Version, answer: Answer) {
  claim rules.takes_answer(old self, self, version, answer)
  claim rules.keeps_track(old self, self, version, answer)
  claim identical(@strikes, old @strikes)

  if version < @confirmed_version() { return }
  if version > @last_version { return @reserve(version) }

  match answer {
    :applied => if @awaited.get(version) is some(message) {
      @confirmed = Confirmed { version, settings: message.settings }
      @awaited.retain((other, _) => other > version)
      @refusals.retain(refusal => refusal.version > version)
      @let_go_since = none  // Those were all older than any that's awaited.
    } else if version > @confirmed_version() {
      // We don't have this version's settings, as when the terminal refused it before.
      @doubted_version = max(@doubted_version, version)
    }
    :rejected(rejection) => if version > @confirmed_version() {
      @note_refusal(version, rejection)
    } else {
      // It has both applied and rejected this version, so it was reset in between.
      @doubted_version = max(@doubted_version, version)
    }
    :wrong_base => {
      @note_refusal(version, none)
      @doubted_version = max(@doubted_version, version)
    }
  }
}

fn History.note_refusal(edit self, version: Version, rejection: Rejection?) {
  message = @awaited.swap_remove(version) else return
  @refusals.push(Refusal { version, sent_at: message.sent_at, rejection })
  @refusals.sort_by(refusal => refusal.version)
}

// Gives the strikes for a rejection that's about to be acknowledged. One that won't count as a new
// refusal gives none, and nor does one from before a `resend`.
pub fn History.strike(edit self, version: Version, rejection: Rejection, request: Request) {
  claim @awaited.has(version) or identical(self, old self)
  claim rules.only_changes_strikes(old self, self)
  claim rules.strikes_only_what_was_rejected(old self, self, version, :rejected(rejection))

  if version <= @resent_version { return }
  message = @awaited.get(version) else return
  var named_groups = Set<Text>()
  for name in rejection.names {
    invariant rules.strikes_only_what_was_rejected(old self, self, version, :rejected(rejection))

    if request.groups.get(name) is some(group) {
      if not named_groups.add(group) { continue }
    } else if not @may_have(name) {
      // A terminal can make up any number of names. Each would get a copy of the reason, only for
      // this run to clear it.
      continue
    }

    bundle = bundles.bundle_of(name, request.groups)
    if agree_on(bundle, message.settings, request.desired) {
      add_strike(edit @strikes, bundle, request.desired, version, rejection.reason)
    }
  }
}

fn History.may_have(self, name: Text) -> Bool {
  @fallback().has(name) or @awaited.any((_, message) => message.settings.has(name))
}

// Strikes against other values don't add up with this one.
fn add_strike(
  edit strikes: Map<Bundle, Strikes>,
  bundle: Bundle,
  rejected: Settings,
  version: Version,
  reason: Str,
) {
  if not (strikes.has(bundle) and agree_on(bundle, strikes[bundle].values, rejected)) {
    var values = Settings()
    bundles.copy_values(bundle, rejected, edit values)
    strikes[bundle] = Strikes { values, reasons: Map() }
  }

  strikes[bundle].reasons[version] = reason
}

// Strikes stand while settings.json asks for just what was rejected, and the fallback has
// something else.
fn Strikes.stand(self, bundle: Bundle, fallback: Settings, request: Request) -> Bool {
  bundles.is_intact(bundle, request.groups)
    and agree_on(bundle, @values, request.desired)
    and not agree_on(bundle, fallback, request.desired)
}

pub fn Strikes.latest_reason(self) -> Str {
  @reasons[@reasons.keys().max() else panic("there's a strike")]
}

pub fn History.clear_outdated_strikes(edit self, request: Request) {
  // They're moved out to be edited, since `fallback` reads self.
  var kept = replace(edit @strikes, Map())
  kept.retain((bundle, strikes) => strikes.stand(bundle, @fallback(), request))
  @strikes = kept
}

pub fn History.clear_strikes(edit self) { @strikes.clear() }

pub fn History.clear_strikes_against(edit self, name: Text) {
  @strikes.retain((bundle, _) => not bundle.has(name))
}
