// The terms in which main.stet compares the record that's saved with the one that was loaded. None
// of this is ever run.
part of main

// Nothing has moved backward, no terminal is newly forgotten, and none is brought back while it's
// out of the settings.
spec fn builds_on_loaded(saved: Record) -> Bool {
  last folder.load_fleet returned fleet
    and last folder.load_record returned loaded
    and saved.grew_from(loaded)
    and saved.at_most_brings_back(fleet, loaded)
}

spec fn forgets_as_asked(saved: Record) -> Bool {
  last folder.load_fleet returned _
    and last folder.load_record returned loaded
    and any cli.read<Options> returned options {
      options.command is :forget(ids) and saved.forgets_just(ids, loaded)
    }
}

// It takes an answer to confirm a message, and an answer or a doubt to drop one. A strike takes
// that terminal's rejection of a message with those very values.
spec fn is_explained_by_answers(was: Record, now: Record) -> Bool {
  confirms_only_by_answer(was, now)
    and drops_only_by_answer_or_doubt(was, now)
    and strikes_only_by_rejection(was, now)
}

spec fn confirms_only_by_answer(was: Record, now: Record) -> Bool {
  every id: Text {
    version = now.history_of(id).confirmed_version()
    version == was.history_of(id).confirmed_version()
      or was_applied(id, version)
      or (version == 0 and now.history_of(id).is_forgotten)
  }
}

spec fn drops_only_by_answer_or_doubt(was: Record, now: Record) -> Bool {
  every id: Text, version: Int {
    history = now.history_of(id)
    if was.history_of(id).awaited.has(version) and not history.awaited.has(version) {
      was_refused(id, version)
        or version <= history.confirmed_version()
        or version <= history.doubted_version
    }
  }
}

spec fn strikes_only_by_rejection(was: Record, now: Record) -> Bool {
  every id: Text, bundle: Bundle, version: Int {
    if rules.is_newly_struck(was.history_of(id), now.history_of(id), bundle, version) {
      rules.had_struck_values(was.history_of(id), now.history_of(id), bundle, version)
        and was_rejected(id, version, bundle)
    }
  }
}

spec fn was_applied(id: Text, version: Int) -> Bool {
  any wire.parse_acknowledgment(_) returned ack {
    ack.terminal == id and ack.version == version and ack.answer is :applied
  }
}

spec fn was_refused(id: Text, version: Int) -> Bool {
  any wire.parse_acknowledgment(_) returned ack {
    ack.terminal == id and ack.version == version and ack.answer is not :applied
  }
}

spec fn was_rejected(id: Text, version: Int, bundle: Bundle) -> Bool {
  any wire.parse_acknowledgment(_) returned ack {
    ack.terminal == id and ack.version == version and rules.objects_to(ack.answer, bundle)
  }
}

// All that reading answers does to a record.
spec fn only_takes_answers(was: Record, now: Record) -> Bool {
  now.grew_from(was)
    and is_explained_by_answers(was, now)
    and now.adds_no_message_to(was)
    and now.forgets_same_terminals_as(was)
}
