// Settings and their values.
import json

// Any JSON value but null, in one fixed spelling, so that equal values have equal text.
pub data Value { json: Text }

// A complete set of settings, by name.
pub type Settings = Map<Text, Value>

// The name of the group that each grouped setting is in.
pub type Groups = Map<Text, Text>

pub fn Value.from_json(node: json.Node) -> Value { Value { json: json.normalize(node.json()) } }
