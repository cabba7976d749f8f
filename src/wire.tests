import ./history { Update }
import ./values { Value }

test "an update names its starting version, and what to set and remove" {
  text = Value { json: `"a\n\"b\""` }
  message = Message {
    version: 4,
    sent_at: Moment.epoch(),
    settings: Map.of_pairs([("footer", text), ("kept", text)]),
    update: Update { base: 2, changes: Map.of_pairs([("tips", none), ("footer", some(text))]) },
  }

  expect message_line("T1", message)
    == `{"terminal":"T1","version":4,"kind":"update","base":2,`
      + `"set":{"footer":"a\n\"b\""},"remove":["tips"]}`
}

fn answer_in(members: Str) -> Answer {
  parse_acknowledgment("\{\"terminal\":\"T\",\"version\":1,{members}}").answer
}

test "each kind of answer is read" {
  expect answer_in(`"result":"applied","gateway":7`) == :applied
  expect answer_in(`"result":"wrong_base"`) == :wrong_base
  expect answer_in(`"result":"rejected"`) == :rejected(Rejection { names: Set(), reason: "" })
  expect answer_in(`"result":"rejected","settings":["a","a"],"reason":"no"`)
    == :rejected(Rejection { names: Set.of(["a"]), reason: "no" })
}

test "an answer that isn't clear is no answer" {
  expect answer_in(`"result":"received"`) fails json.Error { path: "result", .. }
  expect answer_in(`"result":"rejected","result":"applied"`) fails json.Error { .. }
  version = each("0", "-1", "1.5", `"1"`, "99999999999999999999")
  expect parse_acknowledgment(
    "\{\"terminal\":\"T\",\"version\":{version},\"result\":\"applied\"}"
  ) fails json.Error { path: "version", .. }
}
