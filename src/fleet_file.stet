// Reads the vendor's settings.json. A slip there would reach many terminals, so any name that isn't
// expected is an error.
import json { Node }
import ./fleet { Fleet, HoldAfter, Layer, Terminal, desired_settings }
import ./values { Groups, Value }

pub fn parse(source: [u8]) -> Fleet {
  document = json.parse(source)
  document.deny_unknown_names(["names", "groups", "hold_after", "chains"])
  names = Set.of(document.at("names").list(name => name.text(min: 1)))
  groups = read_groups(document.at("groups"), names)
  hold_after = read_hold_after(document.root())

  var terminals = Map<Text, Terminal>()
  for chain in document.at("chains").entries() {
    chain.value.deny_unknown_names(["settings", "stores"])
    chain_layer = read_layer(chain.value, names)
    for store in chain.value.at("stores").entries() {
      store.value.deny_unknown_names(["settings", "terminals"])
      store_layer = read_layer(store.value, names)
      for terminal in store.value.at("terminals").entries() {
        terminal.value.deny_unknown_names(["settings"])
        if terminal.name.is_empty() { fail terminal.value.error("a terminal needs an id") }
        if terminals.has(terminal.name) {
          fail terminal.value.error("this terminal is already in another store")
        }

        desired = desired_settings(chain_layer, store_layer, read_layer(terminal.value, names))
        terminals[terminal.name] = Terminal { chain: chain.name, store: store.name, desired }
      }
    }
  }

  Fleet { names, groups, hold_after, terminals }
}

fn read_groups(node: Node, names: Set<Text>) -> Groups {
  var groups = Groups()
  if not node.has_value() { return groups }
  for group in node.entries() {
    for member in group.value.items() {
      name = member.text()
      if not names.has(name) { fail member.error("this setting isn't listed in names") }
      if groups.has(name) { fail member.error("this setting is already in a group") }
      groups[name] = group.name
    }
  }

  groups
}

fn read_hold_after(document: Node) -> HoldAfter? {
  node = try document.get("hold_after")
  node.opt_int(min: 1) else fail node.error("must be a whole number, 1 or more")
}

// Reads the settings of a chain, a store or a terminal.
fn read_layer(owner: Node, names: Set<Text>) -> Layer {
  var layer = Layer()
  settings = owner.get("settings") else return layer
  if not settings.has_value() { fail settings.error("must be an object") }
  for setting in settings.entries() {
    node = setting.value
    if not names.has(setting.name) { fail node.error("this setting isn't listed in names") }
    layer[setting.name] = if node.has_value() { Value.from_json(node) } else { none }
  }

  layer
}
