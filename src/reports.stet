// What people read. Text from outside always goes through `format_table` or
// `replace_control_chars`, which disarm control characters.
import printf
import time
import unicode
import ./fleet { Fleet, Terminal }
import ./history { History, Holds, Need, Refusal }
import ./lag { Laggard, Trouble }
import ./record { Outbox, Record }
import ./values { Settings }

pub fn run_summary(fleet: Fleet, record: Record, outbox: Outbox) -> Text {
  updates = outbox.count((_, message) => message.update is not none)
  owed = [
    updates.with_noun("update", "updates"),
    (outbox.size - updates).with_noun("replacement", "replacements"),
  ]
  holds = lag.holds(fleet, record)
  lagging = outbox.size + holds.count((id, _) => not outbox.has(id))
  var text = "{headline(fleet, lagging)}\nOutbox: {owed.join(", ")}.\n"
  if not holds.is_empty() {
    text += "Held back on {holds.size.with_noun("terminal", "terminals")}.\n"
  }

  text
}

pub fn resend_summary(fleet: Fleet, ids: Set<Text>) -> Text {
  missing = ids.keys().filter(id => not fleet.terminals.has(id))
  var text =
    "The next run sends {(ids.size - missing.size).with_noun("replacement", "replacements")}.\n"
  for id in missing {
    name = printf.replace_control_chars(id)
    text += "{name} is out of settings.json, and gets a replacement when it's back.\n"
  }

  text
}

pub fn retry_summary(released: Int) -> Text { "Released {released.with_noun("hold", "holds")}.\n" }

pub fn forget_summary(forgotten: Int) -> Text {
  "Forgot {forgotten.with_noun("terminal", "terminals")}.\n"
}

pub fn status(fleet: Fleet, record: Record) -> Text {
  laggards = lag.laggards(fleet, record)
  troubles = lag.troubles(laggards)
  holds = lag.holds(fleet, record)
  var sections: List<Text> = ["{headline(fleet, laggards.size)}\n"]
  if not laggards.is_empty() { sections.push(laggard_table(fleet, laggards)) }
  if not troubles.is_empty() { sections.push(trouble_table(troubles)) }
  if not holds.is_empty() { sections.push(hold_table(holds, lag.excerpt)) }
  sections.join("\n")
}

fn laggard_table(fleet: Fleet, laggards: [Laggard]) -> Text {
  var rows: List<List<Text>> = [
    ["TERMINAL", "STORE", "CONFIRMED", "WAITING SINCE", "REFUSALS", "STATE"],
  ]
  for laggard in laggards {
    history = laggard.history
    rows.push([
      laggard.id,
      store_text(fleet.terminals[laggard.id]),
      confirmed_text(history),
      history.waiting_since().map(since => time_text(since)) else "-",
      "{history.refusals.size}",
      state_text(history, laggard.need),
    ])
  }

  unicode.format_table(rows, [])
}

fn trouble_table(troubles: [Trouble]) -> Text {
  var rows: List<List<Text>> = [["REJECTED SETTING", "TIMES", "TERMINALS", "LATEST REASON"]]
  for trouble in troubles {
    rows.push([
      trouble.name else "(not named)",
      "{trouble.rejections}",
      "{trouble.terminals.size}",
      if trouble.latest_reason.is_empty() { "-" } else { trouble.latest_reason },
    ])
  }

  unicode.format_table(rows, [])
}

fn hold_table(holds: Map<Text, Holds>, reason_text: fn(Str) -> Text) -> Text {
  var rows: List<List<Text>> = [["TERMINAL", "HELD BACK", "REASON"]]
  for id, held in holds {
    for bundle in held.keys().sorted_by(members => members.join(", ")) {
      reason = held[bundle].latest_reason()
      rows.push([id, bundle.join(", "), if reason.is_empty() { "-" } else { reason_text(reason) }])
    }
  }

  unicode.format_table(rows, [])
}

fn state_text(history: History, need: Need) -> Text {
  match need {
    :nothing => "up to date"
    :held_back => "held back"
    :answer => "version {history.last_version} is unanswered"
    :update(_) => "update not sent yet"
    :replacement => "replacement not sent yet"
  }
}

fn confirmed_text(history: History) -> Text {
  confirmed = history.confirmed else return "never"
  if history.is_in_doubt() { "{confirmed.version} (in doubt)" } else { "{confirmed.version}" }
}

fn store_text(terminal: Terminal) -> Text { "{terminal.chain}/{terminal.store}" }

fn time_text(moment: Moment) -> Text {
  clock = time.time_of_day(moment)
  "{time.date(moment)} {clock.hour.zero_pad(2)}:{clock.minute.zero_pad(2)} UTC"
}

fn headline(fleet: Fleet, lagging: Int) -> Text {
  total = fleet.terminals.size
  "Up to date: {(total - lagging).with_commas()} of {total.with_noun("terminal", "terminals")}."
}

pub fn terminal_details(id: Str, terminal: Terminal, fleet: Fleet, history: History) -> Text {
  summary: List<List<Text>> = [
    ["Terminal", id],
    ["Store", store_text(terminal)],
    ["Confirmed", confirmed_text(history)],
    ["State", state_text(history, history.need(fleet.request_for(terminal)))],
  ]
  var sections = List<Text>()
  sections.push(unicode.format_table(summary, []))
  sections.push(settings_table(terminal.desired, history.confirmed_settings()))
  if history.waiting_since() is not none { sections.push(message_table(history)) }
  held = history.holds(fleet.request_for(terminal))
  if not held.is_empty() {
    sections.push(hold_table(Map.of_pairs([(id, held)]), whole => whole))
  }

  sections.join("\n")
}

fn settings_table(desired: Settings, confirmed: Settings) -> Text {
  var rows: List<List<Text>> = [["SETTING", "DESIRED", "CONFIRMED"]]
  for name in Set.of(desired.keys() + confirmed.keys()).keys().sorted() {
    confirmed_value: Text = if confirmed.get(name) == desired.get(name) {
      "(same)"
    } else {
      confirmed.get(name)?.json else "-"
    }

    rows.push([name, desired.get(name)?.json else "-", confirmed_value])
  }

  unicode.format_table(rows, [])
}

// Lists the messages since the confirmed one.
fn message_table(history: History) -> Text {
  var messages: List<(Int, Moment, Text)> =
    history.refusals.map(refusal => { (refusal.version, refusal.sent_at, refusal_text(refusal)) })
  for version, message in history.awaited {
    kind = if message.update is none { "replacement" } else { "update" }
    messages.push((version, message.sent_at, "none yet ({kind})"))
  }

  var rows: List<List<Text>> = [["VERSION", "SENT", "ANSWER"]]
  for (version, sent_at, answer) in messages.sorted_by(message => message.0) {
    rows.push(["{version}", time_text(sent_at), answer])
  }

  unicode.format_table(rows, [])
}

fn refusal_text(refusal: Refusal) -> Text {
  rejection = refusal.rejection else return "not at the update's base"
  var text = "rejected"
  if not rejection.names.is_empty() { text += " {rejection.names.keys().join(", ")}" }
  if not rejection.reason.is_empty() { text += ": {rejection.reason}" }
  text
}
