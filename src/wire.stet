// The lines of JSON that terminals are sent.
import json { RawJson }
import ./history { Message }
import ./values { Settings }

pub fn message_line(terminal: Str, message: Message) -> Text {
  head = json.object().put("terminal", terminal).put("version", message.version)
  update = message.update
    else return head.put("kind", "replace").put("settings", as_json(message.settings)).finish()

  var set = Settings(), remove = List<Text>()
  for name, change in update.changes {
    if change is some(value) { set[name] = value } else { remove.push(name) }
  }

  head
    .put("kind", "update")
    .put("base", update.base)
    .put("set", as_json(set))
    .put("remove", remove.sorted())
    .finish()
}

fn as_json(settings: Settings) -> Map<Text, RawJson> {
  Map.of(settings.keys().sorted(), name => {
    (name, RawJson.read_json(settings[name].json) else panic("a Value holds JSON"))
  })
}
