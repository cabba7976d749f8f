// A bundle is a group, or a setting that's in no group. It's struck and held back as a whole.
import ./values { Groups, Settings }

// A bundle's members, sorted.
pub type Bundle = List<Text>

// These members are all of one group, or are one setting that's in no group.
pub spec fn is_bundle(members: Bundle, groups: Groups) -> Bool {
  members.size > 0
    and every other: Text { members.has(other) == are_bundled(members[0], other, groups) }
}

pub spec fn are_bundled(name: Text, other: Text, groups: Groups) -> Bool {
  other == name or (groups.has(name) and groups.get(other) == groups.get(name))
}

pub spec fn have_same_values(bundle: Bundle, one: Settings, other: Settings) -> Bool {
  every name in bundle { one.get(name) == other.get(name) }
}

pub fn bundle_of(name: Text, groups: Groups) -> Bundle {
  claim every other: Text { result.has(other) == are_bundled(name, other, groups) }

  group = groups.get(name) else return [name]
  groups.filter((_, other) => other == group).keys().sorted()
}

// Whether these groups still make a bundle of just these members.
pub fn is_intact(bundle: Bundle, groups: Groups) -> Bool {
  claim result == is_bundle(bundle, groups)

  bundle.first() is some(name) and Set.of(bundle_of(name, groups)) == Set.of(bundle)
}

// Whether each member has the same value in both, or is absent from both.
pub fn agree_on(bundle: Bundle, one: Settings, other: Settings) -> Bool {
  claim result == have_same_values(bundle, one, other)

  bundle.all(name => one.get(name) == other.get(name))
}

// Makes `settings` agree with `source` on the bundle.
pub fn copy_values(bundle: Bundle, source: Settings, edit settings: Settings) {
  claim every name: Text {
    settings.get(name) == if bundle.has(name) { source.get(name) } else { (old settings).get(name) }
  }

  for name in bundle {
    if source.get(name) is some(value) {
      settings[name] = value
    } else {
      settings.swap_remove(name)
    }
  }
}
