import ./history { Update }
import ./values { Value }

test "an update names its starting version, and what to set and remove" {
  text = Value { json: `"a\n\"b\""` }
  message = Message {
    version: 4,
    sent_at: Moment.epoch(),
    settings: Map.of_pairs([("footer", text), ("kept", text)]),
    update: Update { base: 2, changes: Map.of_pairs([("tips", none), ("footer", some(text))]) },
  }

  expect message_line("T1", message)
    == `{"terminal":"T1","version":4,"kind":"update","base":2,`
      + `"set":{"footer":"a\n\"b\""},"remove":["tips"]}`
}
