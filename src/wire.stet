// The lines of JSON that terminals are sent, and that they send back.
import json { RawJson }
import ./history { Answer, Message, Rejection }
import ./record { Acknowledgment, Offer }
import ./values { Settings }

pub fn message_line(terminal: Str, message: Message) -> Text {
  head = json.object().put("terminal", terminal).put("version", message.version)
  update = message.update
    else return head.put("kind", "replace").put("settings", as_json(message.settings)).finish()

  var set = Settings(), remove = List<Text>()
  for name, change in update.changes {
    if change is some(value) { set[name] = value } else { remove.push(name) }
  }

  head
    .put("kind", "update")
    .put("base", update.base)
    .put("set", as_json(set))
    .put("remove", remove.sorted())
    .finish()
}

fn as_json(settings: Settings) -> Map<Text, RawJson> {
  Map.of(settings.keys().sorted(), name => {
    (name, RawJson.read_json(settings[name].json) else panic("a Value holds JSON"))
  })
}

// Reads back the start of a `message_line`.
pub fn parse_offer(line: [u8]) -> Offer {
  document = json.parse(line)
  Offer { terminal: document.at("terminal").text(), version: document.at("version").int(min: 1) }
}

// Other members are ignored, since whatever carries the answers may add its own.
pub fn parse_acknowledgment(line: [u8]) -> Acknowledgment {
  document = json.parse(line)
  terminal = document.at("terminal").text()
  version = document.at("version").int(min: 1)
  answer: Answer = match document.at("result").text() {
    "applied" => :applied
    "wrong_base" => :wrong_base
    "rejected" => :rejected(Rejection {
      names: Set.of(document.at("settings").opt_list(name => name.text()) else []),
      reason: document.at("reason").opt_text() else "",
    })
    else => fail document.at("result").error("must be applied, rejected or wrong_base")
  }

  Acknowledgment { terminal, version, answer }
}
