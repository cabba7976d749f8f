# owed

Prepares small settings updates for payment terminals that connect irregularly, and tracks what each
was sent and what it has confirmed. A terminal whose condition is known gets just what has changed,
and any other gets a complete replacement. Delivering the messages is another program's job.

## Try it

    stet build && cp tmp/main tmp/owed && PATH=$PWD/tmp:$PATH
    mkdir tmp/demo && cp example/settings.json tmp/demo && cd tmp/demo

    owed run                # three replacements go in outbox.jsonl
    echo '{"terminal":"T1","version":1,"result":"applied"}' >> acks.jsonl
    sed -i.bak 's/10, 15, 20/15, 20, 150/' settings.json
    owed run acks.jsonl     # T1 has confirmed, so it gets a small update
    echo '{"terminal":"T1","version":2,"result":"rejected","settings":["tip.presets"],"reason":"over 100%"}' >> acks.jsonl
    owed run acks.jsonl
    owed status
    owed show T1

| Command | What it does |
|-|-|
| `run [ACKS...]` | Reads acknowledgments from these files (`-` is standard input), and writes outbox.jsonl |
| `status` | Lists the terminals that lag, longest wait first, the settings that they've rejected, and what's held back |
| `show TERMINAL` | Compares a terminal's desired and confirmed settings, and lists its messages since and its holds |
| `resend TERMINAL...` | Has the next run send a replacement, and starts the terminal's strikes and holds afresh. Use it when a terminal is reset or swapped, even if it's out of settings.json |
| `retry SETTING [TERMINAL...]` | Clears the strikes against a setting's bundle on these terminals, or on all, so that the next run tries it again |
| `forget TERMINAL...` | Clears terminals that have been taken out of settings.json from record.bin |

They work in the current folder, or the one after `--dir`. If that's replaced or relinked meanwhile, a command saves
in the folder that it read or stops with an error, and leaves the other alone. `--recovering` is only for the steps
under "If record.bin is damaged or lost". The exit code is 0 for success, 1 if a run finished but skipped some lines,
and 2 for an error. It's safe to run again after any of them.

## The files

**settings.json** is the vendor's, as in [example/settings.json](example/settings.json). `names` lists
every setting, and `groups` those that travel together. `chains` have `stores`, which have
`terminals`, and each of the three may have `settings`. The most specific one wins. A value is any
JSON, and `null` takes away an inherited setting. A terminal that a run finds missing from it, as during
a repair, gets a replacement when it's back. `hold_after` is optional, and is described below.

**outbox.jsonl** has one line for each terminal that's owed something. A message stays there until
it's answered or outdated.

    {"terminal":"T2","version":1,"kind":"replace","settings":{"languages":["en"],"tip.enabled":false}}
    {"terminal":"T1","version":2,"kind":"update","base":1,"set":{"languages":["fr"]},"remove":["receipt.footer"]}

**Acknowledgments** are lines too. They may come late, twice or in any order, so every run can be
given the same growing file.

    {"terminal":"T1","version":2,"result":"applied"}
    {"terminal":"T1","version":2,"result":"rejected","settings":["tip.presets"],"reason":"over 100%"}
    {"terminal":"T1","version":2,"result":"wrong_base"}

**record.bin** is the program's own record of all that. Don't edit or remove it. It keeps each terminal's
four newest unanswered messages. A run lets older ones go, and an answer about one of those counts for
nothing. The terminal may have applied it, so it gets replacements until it confirms a newer one.

## Holding back what a terminal keeps rejecting

A terminal rejects a message whole, so one bad setting blocks its other changes. To let those through, put
`"hold_after": N` at the top level of settings.json, where N is a whole number of at least 1. Without it,
nothing is struck or held.

A *bundle* is a group, or a setting that's in no group. When a run first counts a rejection, the terminal
gets a *strike* against each bundle of which it names a setting, if the message would have left that whole
bundle as settings.json now has it. An absent setting counts as a value.

A bundle with at least N strikes is *held*. Messages leave it as the terminal last confirmed it, and leave out
any member that it has no confirmed value for. The terminal doesn't count as up to date. `run` says how many
terminals have holds, and `status` and `show` list each with the reason given for its newest message.

`retry` and `resend` clear strikes. So does a run, if it finds that:

- the bundle's members, or their values in settings.json for that terminal, have changed;
- the terminal has confirmed what settings.json asks for the whole bundle; or
- the terminal or `hold_after` is out of settings.json.

After `resend`, the terminal may be other hardware. So a rejection of an earlier message gives no strike, though it
counts as a refusal. And until the terminal confirms a later message, strikes and holds treat it as having confirmed
nothing: a held bundle is left out, and even values that it confirmed before can be held. `status` and `show` still
give the confirmed version and values. No other kind of doubt does this, and nor does a `resend` by an earlier release.

**A hold after a needless `resend` can remove a working setting,** since the replacement leaves the held bundle out.

**Rejections that lead to no hold, such as those that name nothing, are still retried and recorded without
limit.**

## Forgetting a retired terminal

A terminal that's taken out of settings.json stays in record.bin until you `forget` it. No run has to have
seen it go. An id that's in settings.json, or was never on record, is an error, and then nothing changes. One
that's already forgotten is accepted, and isn't counted. `forget` waits for a run that's under way, and leaves
any message in outbox.jsonl for the next run to remove.

record.bin then has none of the terminal's settings, messages, rejections or strikes. It keeps the id, and at
most 100 bytes more, for the last version. `resend` and `retry` refuse the id. The terminal's answers don't bring
it back and aren't warned of as an unknown terminal's, so they can stay in the growing file.

If the id is put in settings.json again, it's a new terminal, which gets a replacement from the next run. Its
versions go on from the old terminal's last, so that the old answers can't confirm its messages.

**Restoring an earlier backup of record.bin undoes `forget`.** The backup still has the terminal's settings.

## If record.bin is damaged or lost

An answer names only a version, so the program has to learn of every version that's in use. The answered
ones are in the acknowledgments, and the rest in outbox.jsonl, so **keep the outbox as it is**.

Stop any scheduled runs until you're done, and give each command `--recovering`. With that, `resend`, `retry` and
`forget` take ids that the record lacks or has forgotten, and `run` takes in every terminal's answers, so you needn't
know what a backup has. It lets a mistyped id through too, so use it for nothing else. Any step can be run again.

**With a backup:**

1. Put back record.bin alone.
2. `resend` each terminal that, since the backup, has had a `resend` or been out of settings.json. That includes
   those that were forgotten, whether or not the id has gone to new hardware. Mind the warning above about holds.
3. Run, with every answer since the backup. Terminals that were sent anything in between get a replacement.
4. Repeat any `retry` since the backup, as strikes go back to the backup's. A bundle that was held since then may
   have to be rejected again.
5. Repeat any `forget` since the backup, except for ids that have been put in settings.json again.

For example, if T1 has been away for repair and T2 was forgotten:

    cp backup/record.bin record.bin
    owed --recovering resend T1 T2
    owed --recovering run acks.jsonl
    owed --recovering forget T2

**With no backup,** start afresh, and give the run all the old answers. Every terminal gets a replacement, now or when
it's back in settings.json. Then repeat every `forget`, except for ids that have been put in settings.json again.

    rm -f record.bin
    owed --recovering run acks.jsonl
    owed --recovering forget T2

## What a terminal has to do

- Apply a message whole, or reject it and change nothing.
- Apply an update only if its `base` is the last version that it applied, and else answer `wrong_base`.
- Act on a message only if its version is above all that it has seen. Given the latest one again, repeat
  the answer, which may have been lost.
- Forget its versions before it takes over another terminal's id.

## Two limits

- **A reset that nobody reports goes unnoticed.** If nobody runs `resend`, and no run finds the terminal
  out of settings.json, it can sit on factory settings and count as up to date. That lasts until one of
  its answers shows the reset, usually at its next change.
- **A version can be used again after record.bin is restored or lost,** if the outbox is lost or restored
  along with it, or if the terminal was out of settings.json at the last run. Then nothing shows that an
  unanswered message had that version. A late answer to it confirms the new message, and the terminal
  can count as up to date on settings that it never got.

## What's proved, and what's only tested

A terminal is *in doubt* up to a version if the record can't vouch for what it holds until it confirms a newer
one. Its *last version* is the highest that the record has heard of. Most of the terms that the claims use are in
[src/rules.stet](src/rules.stet).

**Proved of every outbox that a run writes,** going by the settings that it read and the record that it saved:

- The desired settings are exactly what settings.json asks, except that each held bundle is, whole, as the
  terminal last confirmed it. A bundle is held exactly when the values that settings.json asks for it have
  strikes from at least `hold_after` different messages, and aren't what the terminal last confirmed. In
  both, confirming a message from before its latest `resend` counts as confirming nothing.
- An update starts from the confirmed version, and applying it to the confirmed settings gives exactly
  the desired ones. A replacement has the desired settings.
- An update with one setting of a group has every other that the terminal has or should have. It has no
  setting but those that changed and their groups.
- A terminal gets an update, or nothing, only if no other message is unanswered and it isn't in doubt.
  It gets nothing only if it has confirmed the desired settings.
- Every terminal that's on record and out of the settings is in doubt, up to its last version.
- No terminal on record has more than four unanswered messages.
- The outbox is written only after a record with those messages in it has been saved.

**Proved of every record that a command saves:**

- Unless the command is `forget`, no terminal is dropped from the record that it loaded, and no confirmed or
  last version goes down. Each new message is numbered above its terminal's last version in that record.
- After `forget`, each terminal that it was given is forgotten, and has the same last version. None is in the
  settings that it read, and without `--recovering` each was on record. Every other terminal's history is just as
  it was.
- No other command forgets a terminal, and none brings one back while it's out of the settings.
- A forgotten terminal has no confirmed settings, messages, refusals or strikes.
- An answer is taken in only if it was read, and never after the run has numbered a new message.
- After `resend`, each terminal that it was given is in doubt up to its last version, and has no strikes.
  That version is noted as its latest `resend`, which no command but `forget` lowers. No terminal has a strike from
  a message up to its latest `resend`.
- `retry` changes no terminal's history, except to clear strikes.
- A terminal's confirmed version is the one that was loaded, or one that a line just read says it applied,
  or none if it's forgotten.
- An unanswered message that was loaded is still there, unless a line just read refuses it, or the terminal
  has confirmed it or a newer one, or is in doubt up to that version.
- Each strike was in the record that was loaded, against the same values, or else a line just read has that
  terminal rejecting an unanswered message with those very values, and naming a setting of the bundle.
- The saved bytes read back as the same record. A command starts from an empty one only if it found neither a
  record nor an outbox, or it's a run with `--recovering` that found no record.

**Proved of each step in memory:**

- Given a terminal's own settings, its store's and its chain's, the most specific wins.
- Sending confirms nothing and ends no doubt. A terminal whose condition is known gets no replacement.
- No step but taking in an answer confirms a message. Only that, letting go and forgetting its terminal drop
  an unanswered one.
- Letting go keeps a terminal's four newest unanswered messages, or all if it has fewer. It puts the
  terminal in doubt up to the newest of the others, and no further.
- A version from the old outbox that's beyond the terminal's last, by at most a million (or a million million
  with `--recovering`), becomes its last and puts it in doubt. One that isn't beyond it changes nothing.
- An answer is taken in exactly if its terminal is in settings.json or on record, even as forgotten, and its
  version is at most a million beyond the terminal's last. It changes no other terminal's history. (A run with
  `--recovering` first puts the terminal on record.)
- `applied`, for an unanswered message, confirms that message's settings, and no other answer confirms any.
  A refusal ends the wait for its message, so that it isn't offered again.
- An answer about an earlier version than the confirmed one changes nothing. Any other puts the terminal
  in doubt in just the cases that NOTES.md lists.
- No true answer, however late, makes the record rule out the version that the terminal is really at.
- The terminals that are found to lag are just those that aren't known to hold all that settings.json asks.
  That includes every terminal with a hold. `status` and `show` judge by the record just as it was loaded.

**Where the proofs stop.** They're about one command at a time, and assume that terminals act as above. They go
by the record that was loaded, so they don't show that a restored or fresh one knows of every version in use.
These are only tested:

- Reading settings.json, including which store and chain a terminal inherits from.
- The JSON of messages and answers, that every message gets its line in outbox.jsonl, and that every line of
  the answers and of the old outbox is handed to the record.
- That the recovery steps work and use no version again, and that only `--recovering` lets an unknown
  terminal's answer in.
- The files' names, the lock, that a command keeps to one folder, and that outbox.jsonl is replaced whole.
- That an unanswered message keeps its version from run to run, and that terminals do catch up.
- That only `resend` starts a terminal's holds afresh, that a rejection gives every strike that it should, and which strikes a run and `retry` clear.
- That each command accepts all that it should, that `resend` and `retry` refuse a forgotten id, and that a
  forgotten terminal takes at most 100 bytes besides its id.
- What the commands print, including `run`'s count of terminals that are up to date, the counts of rejections
  and holds, and how long a terminal has waited.

One test plays the whole command against simulated terminals, on a network that loses, repeats and
reorders. They repeat their answers, go unheard through several changes, leave settings.json and return,
have settings held and retried, are reset with and without a `resend`, and are forgotten and replaced, and
record.bin is restored from backups. Other tests overlap two commands, or stop one with a kill, a power cut
or a disk error, and check both the record and the outbox. One replaces the folder before each file operation of
each command, and one follows the recovery steps after drawn stories of terminals that come and go.

**Checked at run time:** record.bin's checksum, and that its versions fit together, each time that it's
read. A record from before there were checksums gets one when it's next saved. Records from earlier
releases still open, but those releases call a newer one damaged.

A run on 100,000 terminals with 19 settings each takes 1 to 3 seconds, and 1 to 2 GB of memory, if
each has one unanswered message at most. If they're all silent, it levels off at 3 GB and a record.bin of
330 MB, however many changes they miss. For 1,000 terminals that's 30 MB and 3.3 MB. One hold on each of
the 100,000 adds little. With 19 on each, a run or `status` takes 5 seconds and up to 4 GB. Forgetting
50,000 of them takes under a second.
