# Notes

## Rules that must always hold
1. A terminal's desired settings are its own, then its store's, then its chain's. Its target is those, except
   that each held bundle is, whole, as the terminal last confirmed it.
2. Applying a replacement, or an update to its stated starting version, gives exactly the target.
3. A terminal gets a small update only when we know what it has, and otherwise a complete replacement. It gets
   nothing only when we know that it has its target.
4. Sending never counts as confirmation.
5. A late or repeated acknowledgment never moves the record backward.
6. Settings declared as a group always travel together.
7. No message goes out before it's on record, and no version number is used for two messages, even if the
   terminal was forgotten in between. After README.md's recovery steps, that goes for every version in the kept
   outbox or the answers, even of a terminal that was out of settings.json.
8. A terminal that a run found missing from settings.json never counts as up to date until it confirms a
   message sent after that.
9. A message is dropped only through an answer, or with its terminal left in doubt.
10. The record stops growing for a terminal that never answers, however many changes it misses.
11. Nothing is held unless that terminal rejected those very values in `hold_after` different messages.
12. After `resend`, no hold uses a rejection of, or confirmed values from, a message sent before it. So until the
    terminal confirms a later one, a held bundle is left out.
13. A terminal with a hold never counts as up to date.
14. Only `forget` forgets a terminal, and never one that's in settings.json. That leaves none of its settings or
    reasons in the record, and changes nothing for any other terminal.
15. A command never saves one folder's record or outbox in another.

The owner accepts the exceptions that README.md gives under "Limits".

## Other rules that a user would notice

### Messages and doubt
- A terminal's condition is known if it has confirmed a version, has refused every message since, and isn't in
  doubt. So a second change before an answer is a replacement, even if it undoes the first.
- A terminal is in doubt after `wrong_base`, `resend`, an answer or a line of the outbox with a version beyond its
  last, both `applied` and a refusal for one version in either order, a message that's let go, or a run that finds
  it out of settings.json. Moving between stores doesn't count. The doubt ends when it confirms a newer message.
- A message counts as sent from the moment that it's recorded, whether or not it has been picked up.
- A refused message is tried again under a new version, once for each refusal.
- A run lets messages go only after it has read the answers. A later answer about one gives no warning, and `show`
  doesn't list the message.
- A line of the answers or of the old outbox is skipped, with a warning at each run that reads it, if any part of it
  can't be understood, or its version is over a million beyond the terminal's last. So is an unknown terminal's
  answer. With `--recovering`, a version in the outbox may be a million million beyond.

### Ids
- A terminal that's out of settings.json gets no messages.
- `resend` and `retry` take an id that's in settings.json, or is on record and not forgotten. They and `forget` name
  the first id that they refuse, and then change nothing.
- `resend` counts the ids that are in settings.json. Each other gets one line after that, in the order first given.
- With `--recovering`, an unknown id that `resend` or `forget` is given, or that an answer names, stays on record.
- A forgotten terminal stays so until a run finds it in settings.json, even with `--recovering`. An answer or a line
  of the outbox can raise its last version, or be skipped as above, and does nothing else.

### Holds
- A bundle is known by its members, so renaming a group or reordering it clears no strikes.
- A strike against a bundle's new values counts, even in the run that clears those against its old ones.
- A terminal that has confirmed nothing, or nothing that was sent since its latest `resend`, counts as having every
  setting absent. So a bundle that settings.json leaves wholly absent is never held for it.
- `retry` clears the strikes against any bundle that had the setting in it when they were given, even on a terminal
  that's out of settings.json. It leaves all others to the next run.
- A setting that's out of `names` can be held, if a terminal keeps rejecting its removal. `retry` refuses that name,
  so ending the hold takes `resend`, or putting the name back first.

### Reports
- `status` and `show` compare the record with settings.json as it is now, even if no run has seen it.
- WAITING SINCE, and the order in `status`, go by the earliest message since the confirmed one, even if it was let go.
- A rejection counts once for each message. `status` counts those since a terminal's confirmed version, even of a
  setting that the vendor has withdrawn, until the terminal is up to date. One that's held back isn't, so it keeps
  its refusals and its WAITING SINCE.
- `status` cuts a rejection's reason, and each name in it, at 200 bytes. `show` prints them whole.

### Files
- Any mistake in settings.json stops the command, including a setting that isn't in `names` or is in two groups, a
  terminal id that's in two stores, and a `hold_after` such as `null` or `2.0`.
- Settings are inherited one by one, even in a group, and a list or an object is replaced whole.
- Values are compared and sent in one spelling, so `12.50` is `12.5`, and an object's members are sorted.
- `run`, `resend`, `retry` and `forget` wait for one another, even for a run that's waiting for standard input.
- A command stops with an error if it finds that its folder has been moved, replaced or relinked, even if it was only
  waiting its turn.
- A command stops if record.bin is damaged, or is missing while outbox.jsonl is there. Only `run` with `--recovering`
  goes on from a missing one.
