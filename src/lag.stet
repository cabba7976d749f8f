// Finds which terminals lag, which settings they keep rejecting, and which are held back.
import ./bundles { Bundle }
import ./fleet { Fleet }
import ./history { History, Holds, Need }
import ./record { Record }
import ./rules

pub data Laggard { id: Text, history: History, need: Need }

// One setting's rejections. A name of none stands for those that named no setting. The
// name and the reason are excerpts.
pub data Trouble {
  name: Text?,
  rejections: Int,
  terminals: Set<Text>,
  latest_reason: Text,
  latest_sent_at: Moment,
}

// The longest wait comes first, and terminals that haven't been sent anything new come last.
pub fn laggards(fleet: Fleet, record: Record) -> List<Laggard> {
  // Every terminal that isn't known to be up to date is listed, and no other.
  claim every id, terminal in fleet.terminals {
    rules.is_up_to_date(record.history_of(id), terminal.desired)
      or any laggard in result { laggard.id == id }
  }

  claim every laggard in result {
    fleet.terminals.has(laggard.id)
      and not rules.is_up_to_date(
        record.history_of(laggard.id),
        fleet.terminals[laggard.id].desired,
      )
  }

  var found = List<Laggard>()
  for id, terminal in fleet.terminals {
    history = record.history_of(id)
    need = history.need(fleet.request_for(terminal))
    if need is not :nothing { found.push(Laggard { id, history, need }) }
  }

  found.sort_by(laggard => {
    since = laggard.history.waiting_since()
    (since is none, since else Moment.epoch())
  })

  found
}

// The terminals that have holds, by their ids, in the fleet's order.
pub fn holds(fleet: Fleet, record: Record) -> Map<Text, Holds> {
  // Every hold is listed, and nothing else.
  claim every id: Text, bundle: Bundle {
    (result.has(id) and result[id].has(bundle)) == is_held(fleet, record, id, bundle)
  }

  var found = Map<Text, Holds>()
  for id, terminal in fleet.terminals {
    history = record.histories.get(id) else continue
    held = history.holds(fleet.request_for(terminal))
    if not held.is_empty() { found[id] = held }
  }

  found
}

spec fn is_held(fleet: Fleet, record: Record, id: Text, bundle: Bundle) -> Bool {
  terminal = fleet.terminals.get(id) else return false
  rules.goal_for(record.history_of(id), fleet.request_for(terminal)).holds(bundle)
}

// The most often rejected setting comes first.
pub fn troubles(lagging: [Laggard]) -> List<Trouble> {
  var by_name = Map<Text?, Trouble>()
  for laggard in lagging {
    for refusal in laggard.history.refusals {
      rejection = refusal.rejection else continue
      var names: List<Text?> = rejection.names.map(name => some(name))
      if names.is_empty() { names.push(none) }
      reason = excerpt(rejection.reason)
      for name in names {
        edit trouble = by_name.get_or_insert(name, Trouble {
          name: name.map(whole => excerpt(whole)),
          rejections: 0,
          terminals: Set(),
          latest_reason: reason,
          latest_sent_at: refusal.sent_at,
        })

        trouble.rejections += 1
        trouble.terminals.add(laggard.id)
        if refusal.sent_at >= trouble.latest_sent_at {
          trouble.latest_reason = reason
          trouble.latest_sent_at = refusal.sent_at
        }
      }
    }
  }

  by_name.values().sorted_by(trouble => -trouble.rejections)
}

const max_excerpt_bytes = 200

// A terminal can say anything. In a table, its reason is repeated for each setting that it names,
// and its longest name widens every row.
pub fn excerpt(text: Str) -> Text {
  if text.size <= max_excerpt_bytes { text } else { "{text.first_bytes(max_excerpt_bytes)}…" }
}
