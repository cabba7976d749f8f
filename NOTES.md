# Notes

## Open questions
None.

## Rules that must always hold
1. A terminal's desired settings are its own, then its store's, then its chain's, except that each held
   bundle is, whole, as the terminal last confirmed it. From a `resend` until it confirms a message sent after
   that, a held bundle is left out.
2. Applying a replacement, or an update to its stated starting version, gives exactly the desired settings.
3. A terminal gets a small update only when we know what it holds, and otherwise a complete
   replacement. It gets nothing only when we know that it holds what's desired.
4. Sending never counts as confirmation.
5. A late or repeated acknowledgment never moves the record backward.
6. Settings declared as a group always travel together.
7. No message goes out before it's on record, and no version number is used for two messages, even if
   the terminal was forgotten in between.
8. A terminal that a run found missing from settings.json never counts as up to date until it confirms a
   message sent after that.
9. A message is forgotten only through an answer, or with its terminal left in doubt.
10. The record stops growing for a terminal that never answers, however many changes it misses.
11. Nothing is held unless that terminal rejected those very values in `hold_after` different messages.
12. A terminal with a hold never counts as up to date.
13. Only `forget` forgets a terminal, and never one that's in settings.json.
14. Forgetting a terminal changes nothing for any other.
15. No setting or reason of a forgotten terminal is left in its record.
16. A command never saves one folder's record or outbox in another.
17. After README.md's recovery steps, no version in the kept outbox or the answers is used again, even for
    a terminal that was out of settings.json.
18. After `resend`, no hold uses a rejection of, or confirmed values from, a message sent before it.

The owner accepts the exceptions that README.md gives under "Limits".

## Other rules that a user would notice
- A terminal's condition is known if it has confirmed a version, has refused every message since, and
  isn't in doubt. So a second change before an answer is a replacement, even if it undoes the first.
- A terminal is in doubt after `wrong_base`, `resend`, an answer or a line of the outbox with a version
  beyond its last, or both `applied` and a refusal for one version, in either order. That ends when it
  confirms a message that's newer than that.
- A run puts in doubt every terminal that's on record and out of settings.json. Moving between stores
  doesn't count.
- `resend` takes any id that's in settings.json or on record, and counts those in settings.json. Each
  other id gets one line after that, in the order first given. An id in neither place is refused, and
  nothing changes. For `resend` and `retry`, a forgotten terminal isn't on record.
- With `--recovering`, no id is refused or warned of as unknown. One that `resend` or `forget` is given, or that an
  answer names, stays on record from then on. A forgotten one stays forgotten.
- `forget` names the first id that it refuses, as `resend` does.
- A forgotten terminal keeps its id and its last version. New hardware with that id is numbered on from there.
- An answer or a line of the outbox can raise a forgotten terminal's last version, and does nothing else. It's
  still warned of if it can't be understood, or its version is over a million beyond the last.
- A forgotten id is on record again once a run finds it in settings.json. If it's taken out before that, it's
  still forgotten.
- After a run, each terminal on record has at most four unanswered messages, its newest. The run lets
  older ones go once it has read the answers, and the terminal is in doubt until it confirms a newer one.
- An answer about a message that was let go gives no warning, confirms nothing and isn't counted as a
  refusal. `show` doesn't list the message.
- WAITING SINCE, and the order in `status`, go by the earliest message since the confirmed one, even if it
  was let go.
- A message counts as sent from the moment that it's recorded, whether or not it has been picked up.
- A refused message is tried again under a new version, once for each refusal, and with no limit.
  Until its bundle is held, the rejected setting is in it again, and blocks the terminal's others.
- A bundle is known by its members, so renaming a group or reordering it clears no strikes.
- A strike against a bundle's new values counts, even in the run that clears those against its old ones.
- A terminal that has confirmed nothing, or nothing that was sent since its latest `resend`, counts as having
  every setting absent. So a bundle that settings.json leaves wholly absent is never held for it.
- `retry` clears the strikes against any bundle that had the setting in it when they were given, even on a
  terminal that's out of settings.json. It leaves all others to the next run.
- A setting that's out of `names` can be held, if a terminal keeps rejecting its removal. `retry` refuses that
  name, so ending the hold takes `resend`, or putting the name back first.
- A rejection counts once for each message. `status` counts those since a terminal's confirmed version,
  even of a setting that the vendor has withdrawn, until the terminal is up to date. One that's held back
  isn't, so it keeps its refusals and its WAITING SINCE.
- `status` cuts a rejection's reason, and each name in it, at 200 bytes. `show` prints them whole.
- `status` and `show` compare the record with settings.json as it is now, even if no run has seen it.
- A line of acknowledgments is skipped, with a warning at each run that reads it, if it can't be
  understood (even if only its reason is malformed), names an unknown terminal, or has a version over a
  million beyond the terminal's last.
- A run reads the outbox before it replaces it. A line there that can't be understood, or has such a
  version, is skipped with a warning too. With `--recovering`, its version may be a million million beyond.
- Any mistake in settings.json stops the command, including a setting that isn't in `names` or is in two
  groups, a terminal id that's in two stores, and a `hold_after` such as `null` or `2.0`.
- Settings are inherited one by one, even in a group, and a list or an object is replaced whole.
- Values are compared and sent in one spelling, so `12.50` is `12.5`, and an object's members are sorted.
- A terminal that's taken out of settings.json gets no messages, but keeps its history for its return,
  unless it's forgotten.
- The folder's files can't be symbolic links to anywhere outside it.
- A command stops with an error if it finds that its folder has been moved or replaced, or that the link to it
  leads elsewhere, even if it was only waiting its turn.
- A run waits for another that's under way, even one that's waiting for standard input, and so do
  `resend` and `retry`. It refuses to start if record.bin is damaged, or is missing while outbox.jsonl is
  there. Only `run` with `--recovering` goes on from a missing one.
