// The difference between two sets of settings, which is what a small update carries.
import ./values { Groups, Settings, Value }

// The new value of each setting that an update carries. A none removes the setting.
pub type Changes = Map<Text, Value?>

// A terminal that has `start`, and sets or removes all that's in `changes`, has just `target`.
pub spec fn leads_to(start: Settings, changes: Changes, target: Settings) -> Bool {
  every name: Text {
    if changes.has(name) {
      target.get(name) == changes[name]
    } else {
      target.get(name) == start.get(name)
    }
  }
}

// If `changes` has one setting of a group, it has all of them that the terminal has or should have.
pub spec fn keeps_groups_whole(
  start: Settings,
  changes: Changes,
  target: Settings,
  groups: Groups,
) -> Bool {
  every name: Text, other: Text {
    if changes.has(name) and groups.has(name) and groups.get(other) == groups.get(name) {
      changes.has(other) or not (start.has(other) or target.has(other))
    }
  }
}

// A setting is in `changes` only if it has changed, or another in its group has.
pub spec fn is_small(start: Settings, changes: Changes, target: Settings, groups: Groups) -> Bool {
  every name, _ in changes {
    start.get(name) != target.get(name) or any other, group in groups {
      groups.get(name) == group and start.get(other) != target.get(other)
    }
  }
}

pub fn between(start: Settings, target: Settings, groups: Groups) -> Changes {
  claim leads_to(start, result, target)
  claim keeps_groups_whole(start, result, target, groups)
  claim is_small(start, result, target, groups)

  touched = changed_groups(start, target, groups)
  var changes = Changes()
  for name, value in target {
    invariant every done: Text {
      changes.has(done)
        == (target.has(done)
          and not _rest.has(done)
          and must_travel(done, start, target, groups, touched))
    }

    invariant every done, choice in changes { choice == target.get(done) }

    if must_travel(name, start, target, groups, touched) { changes[name] = value }
  }

  spec to_set = changes
  for name, _ in start {
    invariant every done: Text {
      changes.has(done)
        == (to_set.has(done) or (start.has(done) and not _rest.has(done) and not target.has(done)))
    }

    invariant every done, choice in changes { choice == target.get(done) }

    if not target.has(name) { changes[name] = none }
  }

  changes
}

fn must_travel(
  name: Text,
  start: Settings,
  target: Settings,
  groups: Groups,
  touched: Set<Text>,
) -> Bool {
  start.get(name) != target.get(name) or (groups.get(name) is some(group) and touched.has(group))
}

fn changed_groups(start: Settings, target: Settings, groups: Groups) -> Set<Text> {
  claim every name, group in groups {
    if start.get(name) != target.get(name) { result.has(group) }
  }

  claim every changed in result {
    any name, group in groups { group == changed and start.get(name) != target.get(name) }
  }

  var touched = Set<Text>()
  for name, group in groups {
    if start.get(name) != target.get(name) { touched.add(group) }
  }

  touched
}
