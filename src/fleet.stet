// The vendor's chains, stores and terminals, and the settings that are desired for each terminal.
import ./values { Groups, Settings, Value }

// What one chain, store or terminal sets. A none takes away a setting that would be inherited.
pub type Layer = Map<Text, Value?>

// `desired` is what settings.json asks, whatever is held back.
pub data Terminal { chain: Text, store: Text, desired: Settings }

// How many strikes it takes to hold a bundle back.
pub type HoldAfter = Int where it >= 1

pub data Fleet {
  names: Set<Text>,
  groups: Groups,
  hold_after: HoldAfter?,
  // These are keyed by their ids, in the order of the vendor's file.
  terminals: Map<Text, Terminal>,
}

// All that settings.json says about one terminal's settings.
pub data Request { desired: read Settings, groups: read Groups, hold_after: HoldAfter? }

pub fn Fleet.request_for(self, terminal: Terminal) -> Request {
  // The claims about a record call this too, so they wouldn't notice a slip here.
  claim identical(result.desired, terminal.desired)
    and identical(result.groups, @groups)
    and result.hold_after == @hold_after

  Request { desired: terminal.desired, groups: @groups, hold_after: @hold_after }
}

pub fn desired_settings(chain: Layer, store: Layer, terminal: Layer) -> Settings {
  // The most specific layer that mentions a setting decides it.
  claim every name: Text {
    if terminal.has(name) {
      result.get(name) == terminal[name]
    } else if store.has(name) {
      result.get(name) == store[name]
    } else if chain.has(name) {
      result.get(name) == chain[name]
    } else {
      not result.has(name)
    }
  }

  var settings = Settings()
  overlay(edit settings, chain)
  overlay(edit settings, store)
  overlay(edit settings, terminal)
  settings
}

fn overlay(edit settings: Settings, layer: Layer) {
  claim every name: Text {
    if layer.has(name) {
      settings.get(name) == layer[name]
    } else {
      settings.get(name) == (old settings).get(name)
    }
  }

  for name, choice in layer {
    if choice is some(value) { settings[name] = value } else { settings.swap_remove(name) }
  }
}
