// A bundle is a group, or a setting that's in no group. It's struck and held back as a whole.
import ./values { Groups, Settings }

// A bundle's members, sorted.
pub type Bundle = List<Text>

pub fn bundle_of(name: Text, groups: Groups) -> Bundle {
  group = groups.get(name) else return [name]
  groups.filter((_, other) => other == group).keys().sorted()
}

// Whether these groups still make a bundle of just these members.
pub fn is_intact(bundle: Bundle, groups: Groups) -> Bool {
  bundle.first() is some(name) and bundle_of(name, groups) == bundle
}

// Whether each member has the same value in both, or is absent from both.
pub fn agree_on(bundle: Bundle, one: Settings, other: Settings) -> Bool {
  bundle.all(name => one.get(name) == other.get(name))
}

// Makes `settings` agree with `source` on the bundle.
pub fn copy_values(bundle: Bundle, source: Settings, edit settings: Settings) {
  for name in bundle {
    if source.get(name) is some(value) {
      settings[name] = value
    } else {
      settings.swap_remove(name)
    }
  }
}
