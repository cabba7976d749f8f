# Notes

## Open questions about the spec
- **What does a terminal do with a message?** The spec gives no protocol, so README.md sets one: a
  message is applied whole or not at all, and never after one with a higher version. If real
  terminals can apply part of a message, a rejection would have to make their condition unknown.
- **Should one rejected setting hold up the others?** It does. The spec wants every update to give
  exactly the desired settings, so the retry has the rejected setting in it again, until the terminal
  takes it or the vendor changes it.
- **Can a terminal be reset without anyone running `resend`?** Then nothing tells this program, so rule 3
  holds only from the first answer that shows it. Until its settings next change, it may sit on factory
  settings and count as up to date. Ruling that out would need terminals to report their version unasked.
- **Should `resend` take a terminal that's out of settings.json?** It refuses one, with an error. So a
  terminal that's reset while it's away for repair needs its `resend` after it's back, or it counts as up
  to date. The alternative is to accept any id on record, or to doubt every terminal that returns.
- **Is a spare terminal always reset before it's swapped in?** README.md says that it has to be. One that
  remembers another's versions ignores lower ones, and repeats its old answer for an equal one.
- **How long may a terminal stay silent?** For ever. Each unanswered message is kept whole, so that a late
  answer can confirm it, and the record grows with every change that a silent terminal misses. The
  alternative is to keep the last few, and have an answer about an older one cost a replacement.
- **Who delivers the messages?** Something else does. This program can't tell whether a message has
  been picked up, so it counts as sent from the moment that it's recorded.
- **Will record.bin ever be restored from a backup?** An answer names only a version, so rule 7 holds
  only for versions that are in the record, the outbox or the answers. README.md's steps cover those. An
  unanswered version can still be used again, and its answer then confirms the wrong settings, if the
  outbox is lost or restored too, or if its terminal was out of settings.json at the last run. Ruling
  that out would need terminals to echo a checksum of their settings, or versions to come from the clock.
  Starting afresh also forgets the terminals that are out of settings.json, and skips their answers.

## Rules that must always hold
1. A terminal's desired settings are its own, then its store's, then its chain's.
2. Applying an update to its stated starting version gives exactly the desired settings.
3. A terminal gets a small update only when we know what it holds, and otherwise a complete
   replacement. It gets nothing only when we know that it holds what's desired.
4. Sending never counts as confirmation.
5. A late or repeated acknowledgment never moves the record backward.
6. Settings declared as a group always travel together.
7. No message goes out before it's on record, and no version number is used for two messages.

## Other rules that a user would notice
- A terminal's condition is known if it has confirmed a version, has refused every message since, and
  isn't in doubt. So a second change before an answer is a replacement, even if it undoes the first.
- A terminal is in doubt after `wrong_base`, `resend`, an answer or a line of the outbox with a version
  beyond its last, or both `applied` and a refusal for one version, in either order. That ends when it
  confirms a message that's newer than that.
- A refused message is tried again under a new version, once for each refusal, and with no limit.
- A rejection counts once for each message. `status` counts those since a terminal's confirmed version,
  even of a setting that the vendor has withdrawn, until the terminal is up to date.
- `status` cuts a rejection's reason, and each name in it, at 200 bytes. `show` prints them whole.
- `status` and `show` compare the record with settings.json as it is now, even if no run has seen it.
- A line of acknowledgments is skipped, with a warning at each run that reads it, if it can't be
  understood, names an unknown terminal, or has a version over a million beyond the terminal's last.
- A run reads the outbox before it replaces it. A line there that can't be understood, or has such a
  version, is skipped with a warning too.
- Any mistake in settings.json stops the command, including a setting that isn't in `names` or is in two
  groups, and a terminal id that's in two stores.
- Settings are inherited one by one, even in a group, and a list or an object is replaced whole.
- Values are compared and sent in one spelling, so `12.50` is `12.5`, and an object's members are sorted.
- A terminal that's taken out of settings.json gets no messages, but keeps its history for its return.
- The folder's files can't be symbolic links to anywhere outside it.
- A run waits for another that's under way, even one that's waiting for standard input, and so does
  `resend`. It refuses to start if record.bin is damaged, or is missing while outbox.jsonl is there.
