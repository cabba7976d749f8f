fn fleet_with(chain: Str = "", store: Str = "", terminal: Str = "", groups: Str = "") -> Fleet {
  terminals = "\{\"T\":\{\"settings\":\{{terminal}}}}"
  stores = "\{\"S\":\{\"settings\":\{{store}},\"terminals\":{terminals}}}"
  chains = "\{\"C\":\{\"settings\":\{{chain}},\"stores\":{stores}}}"
  parse("\{\"names\":[\"a\",\"b\",\"c\"],\"groups\":\{{groups}},\"chains\":{chains}}")
}

fn value_in(fleet: Fleet, name: Str) -> Text? {
  fleet.terminals["T"].desired.get(name).map(value => value.json)
}

test "a terminal's own settings win over its store's, and those over its chain's" {
  fleet = fleet_with(`"a":1,"b":1,"c":1`, `"b":2,"c":2`, `"c":3`)
  expect value_in(fleet, "a") == "1"
  expect value_in(fleet, "b") == "2"
  expect value_in(fleet, "c") == "3"
}

test "null takes a setting away, and a terminal can bring it back" {
  fleet = fleet_with(`"a":1,"b":1`, `"a":null,"b":null`, `"b":3`)
  expect value_in(fleet, "a") is none
  expect value_in(fleet, "b") == "3"
}

test "nothing is inherited from another chain, store or terminal, even one with the same name" {
  fleet = parse("""
    \{"names": ["a", "b", "c"], "chains": \{
      "C": \{"settings": \{"a": 1}, "stores": \{
        "S": \{"settings": \{"b": 2}, "terminals": \{"T1": \{"settings": \{"c": 3}}, "T2": \{}}},
        "R": \{"terminals": \{"T3": \{}}}}},
      "D": \{"stores": \{"S": \{"terminals": \{"T4": \{}}}}}}}
    """)
  names = fleet.terminals.map((id, terminal) => "{id}:{terminal.desired.keys().join("")}")
  expect names == ["T1:abc", "T2:ab", "T3:a", "T4:"]
}

test "respelling a value doesn't change it" {
  expect fleet_with(`"a":{"y":12.50, "x":"\u00e9"}`) == fleet_with(`"a":{"x":"é","y":12.5}`)
  expect fleet_with(`"a":["en","fr"]`) != fleet_with(`"a":["fr","en"]`)
  expect fleet_with(`"a":1`) != fleet_with(`"a":"1"`)
}

test "groups are read" {
  expect fleet_with(groups: `"g":["a","c"]`).groups == Map.of_pairs([("a", "g"), ("c", "g")])
}

test "a slip is refused, with its place" {
  expect fleet_with(store: `"d":1`) fails json.Error { path: "chains.C.stores.S.settings.d", .. }
  expect fleet_with(groups: `"g":["a","d"]`) fails json.Error { path: "groups.g[1]", .. }
  expect fleet_with(groups: `"g":["a"],"h":["a"]`) fails json.Error { path: "groups.h[0]", .. }
  expect fleet_with(`"a":1,"a":2`) fails json.Error { .. }
  expect parse(`{"names":[],"group":{},"chains":{}}`) fails json.Error { path: "group", .. }
}

test "a terminal can't be in two stores" {
  stores = `{"S":{"terminals":{"T":{}}},"R":{"terminals":{"T":{}}}}`
  expect parse("\{\"names\":[],\"chains\":\{\"C\":\{\"stores\":{stores}}}}") fails json.Error {
    path: "chains.C.stores.R.terminals.T",
    ..,
  }
}

fn chain_of(members: Str) -> Fleet { parse("\{\"names\":[],\"chains\":\{\"C\":\{{members}}}}") }

test "a misspelled member or an empty id is refused, at any level" {
  expect chain_of(`"setting":{},"stores":{}`) fails json.Error { path: "chains.C.setting", .. }
  expect chain_of(`"stores":{"S":{"setting":{},"terminals":{}}}`) fails json.Error {
    path: "chains.C.stores.S.setting",
    ..,
  }

  expect chain_of(`"stores":{"S":{"terminals":{"T":{"setting":{}}}}}`) fails json.Error {
    path: "chains.C.stores.S.terminals.T.setting",
    ..,
  }

  expect chain_of(`"stores":{"S":{"terminals":{"":{}}}}`) fails json.Error { .. }
}

fn holding_after(number: Str) -> Fleet {
  parse("\{\"hold_after\":{number},\"names\":[],\"chains\":\{}}")
}

test "hold_after is a whole number of at least 1, or is left out" {
  expect fleet_with().hold_after is none
  expect holding_after("1").hold_after == 1
  expect holding_after("20").hold_after == 20
  expect holding_after(
    each("0", "-1", "1.5", "2.0", `"2"`, "true", "null", "[2]")
  ) fails json.Error { path: "hold_after", .. }
}

// What settings.json is refused with, or "" if it isn't.
fn complaint(source: Str) -> Text {
  _ = parse(source) catch e { return e.public_message() }
  ""
}

test "a null hold_after is told what it must be" {
  expect complaint(`{"hold_after":null,"names":[],"chains":{}}`)
    == `"hold_after": must be a whole number, 1 or more`
}

test "null for any optional member is accepted, or refused as true is" {
  terminal = `{"T":{"settings":@4}}`
  var source: Text = `{"names":[],"hold_after":@0,"groups":@1,"chains":{"C":{"settings":@2,`
    + "\"stores\":\{\"S\":\{\"settings\":@3,\"terminals\":{terminal}}}}}}"
  source = source.replace("@{each(0..=4)}", "null").replace("@0", "1")
  for place in 1..=4 { source = source.replace("@{place}", `{}`) }
  expect complaint(source) == "" or complaint(source) == complaint(source.replace("null", "true"))
  expect complaint(source.replace("null", "true")).contains(": must be a")
}
