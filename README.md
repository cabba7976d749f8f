# owed

`owed` is for a vendor whose payment terminals connect only now and then. You write down the receipt text, tipping
options and other settings that each chain, store and terminal should have. `owed` works out the message that each
terminal is still owed, and keeps track of what each has confirmed. A terminal whose condition is known gets just what
has changed, and any other gets a complete replacement. Support staff can see which terminals lag, and which settings
they keep rejecting. Delivering the messages and collecting the answers is another program's job.

## Try it

Build the program, and make a folder with the example's settings, which have three terminals.

    stet build && cp tmp/main tmp/owed && PATH=$PWD/tmp:$PATH
    mkdir tmp/demo && cp example/settings.json tmp/demo && cd tmp/demo

The main job is `owed run`, which you repeat whenever the settings change or answers arrive. It writes the messages to
outbox.jsonl. Nothing is known of the terminals at first, so each gets a replacement.

    $ owed run
    Up to date: 0 of 3 terminals.
    Outbox: 0 updates, 3 replacements.

Say that T1 and T2 confirm theirs, and then the chain changes its tip presets. T2 doesn't use those, so it's up to date.
T1 gets a small update, with the rest of the tipping group. T3 hasn't answered, so it gets a new replacement.

    $ echo '{"terminal":"T1","version":1,"result":"applied"}' >> acks.jsonl
    $ echo '{"terminal":"T2","version":1,"result":"applied"}' >> acks.jsonl
    $ sed -i.bak 's/10, 15, 20/15, 20, 150/' settings.json
    $ owed run acks.jsonl
    Up to date: 1 of 3 terminals.
    Outbox: 1 update, 1 replacement.
    $ grep T1 outbox.jsonl
    {"terminal":"T1","version":2,"kind":"update","base":1,"set":{"tip.enabled":true,"tip.presets":[15,20,150]},"remove":[]}

T1 rejects that update. The next run tries it again, and `status` shows the trouble. Your times will differ.

    $ echo '{"terminal":"T1","version":2,"result":"rejected","settings":["tip.presets"],"reason":"over 100%"}' >> acks.jsonl
    $ owed run acks.jsonl
    Up to date: 1 of 3 terminals.
    Outbox: 1 update, 1 replacement.
    $ owed status
    Up to date: 1 of 3 terminals.

    TERMINAL  STORE             CONFIRMED  WAITING SINCE         REFUSALS  STATE
    T3        beanery/montreal  never      2027-01-08 09:00 UTC  0         version 2 is unanswered
    T1        beanery/harbor    1          2027-01-08 09:00 UTC  1         version 3 is unanswered

    REJECTED SETTING  TIMES  TERMINALS  LATEST REASON
    tip.presets       1      1          over 100%

## Commands

| Command | What it does |
|-|-|
| `run [ACKS...]` | Reads acknowledgments from these files (`-` is standard input), and writes outbox.jsonl |
| `status` | Lists the terminals that lag, longest wait first, the settings that they've rejected, and what's held back |
| `show TERMINAL` | Compares a terminal's desired and confirmed settings, and lists its messages since and its holds |
| `resend TERMINAL...` | Has the next run send a replacement, and starts the terminal's strikes and holds afresh. Use it when a terminal is reset or swapped, even if it's out of settings.json |
| `retry SETTING [TERMINAL...]` | Clears the strikes against a setting's bundle on these terminals, or on all, so that the next run tries it again |
| `forget TERMINAL...` | Clears terminals that have been taken out of settings.json from record.bin |

They work in the current folder, or the one after `--dir`. If that's replaced or relinked meanwhile, a command saves
in the folder that it read or stops with an error, and leaves the other alone. `--recovering` is only for the steps
under "If record.bin is damaged or lost". The exit code is 0 for success, 1 if a run finished but skipped some lines,
and 2 for an error. It's safe to run again after any of them.

## The files

**settings.json** is the vendor's, as in [example/settings.json](example/settings.json). `names` lists
every setting, and `groups` those that travel together. `chains` have `stores`, which have
`terminals`, and each of the three may have `settings`. The most specific one wins. A value is any
JSON, and `null` takes away an inherited setting. What that leaves for a terminal is its *desired* settings.
A terminal that a run finds missing from the file, as during a repair, gets a replacement when it's back.
`hold_after` is optional, and is described below.

**outbox.jsonl** has one line for each terminal that's owed something. A message stays there until
it's answered or outdated.

    {"terminal":"T2","version":1,"kind":"replace","settings":{"languages":["en"],"tip.enabled":false}}
    {"terminal":"T1","version":2,"kind":"update","base":1,"set":{"languages":["fr"]},"remove":["receipt.footer"]}

**Acknowledgments,** or answers, are lines too. They may come late, twice or in any order, so every run can be
given the same growing file.

    {"terminal":"T1","version":2,"result":"applied"}
    {"terminal":"T1","version":2,"result":"rejected","settings":["tip.presets"],"reason":"over 100%"}
    {"terminal":"T1","version":2,"result":"wrong_base"}

**record.bin** is the program's own record of all that. Don't edit or remove it. It keeps each terminal's
four newest unanswered messages. A run lets older ones go, and an answer about one of those counts for
nothing. The terminal may have applied it, so it's *in doubt*: the record can't vouch for what it has, and it
gets replacements until it confirms a newer message. [NOTES.md](NOTES.md) lists the other causes of doubt.

record.bin has a checksum, which is checked each time that it's read, along with whether its versions fit
together. Records from earlier releases still open, and get a checksum when they're next saved, but those
releases call a newer one damaged.

## What a terminal has to do

- Apply a message whole, or reject it and change nothing.
- Apply an update only if its `base` is the last version that it applied, and else answer `wrong_base`.
- Act on a message only if its version is above all that it has seen. Given the latest one again, repeat
  the answer, which may have been lost.
- Erase its versions before it takes over another terminal's id.

## Holding back what a terminal keeps rejecting

A terminal rejects a message whole, so one bad setting blocks its other changes. To let those through, put
`"hold_after": N` at the top level of settings.json, where N is a whole number of at least 1. Without it,
nothing is struck or held.

A *bundle* is a group, or a setting that's in no group. When a run first counts a rejection, the terminal
gets a *strike* against each bundle of which it names a setting, if the message would have left that whole
bundle as settings.json now has it. An absent setting counts as a value.

A bundle with at least N strikes is *held*. Messages leave it as the terminal last confirmed it, and leave out
any member that it has no confirmed value for. The desired settings, with those changes, are the terminal's *target*.
A terminal with a hold doesn't count as up to date. `run` says how many terminals have holds, and `status` and
`show` list each with the reason given for its newest message.

`retry` and `resend` clear strikes. So does a run, if it finds that:

- the bundle's members, or their values in settings.json for that terminal, have changed;
- the terminal has confirmed what settings.json asks for the whole bundle; or
- the terminal or `hold_after` is out of settings.json.

After `resend`, the terminal may be other hardware. So a rejection of an earlier message gives no strike, though it
counts as a refusal. And until the terminal confirms a later message, strikes and holds treat it as having confirmed
nothing: a held bundle is left out, and even values that it confirmed before can be held. `status` and `show` still
give the confirmed version and values. No other kind of doubt does this, and nor does a `resend` by an earlier release.

**A hold after a needless `resend` can remove a working setting,** since the replacement leaves the held bundle out.

## Forgetting a retired terminal

A terminal that's taken out of settings.json stays in record.bin until you `forget` it. No run has to have
seen it go. An id that's in settings.json, or was never on record, is an error, and then nothing changes. One
that's already forgotten is accepted, and isn't counted. `forget` waits for a run that's under way, and leaves
any message in outbox.jsonl for the next run to remove.

record.bin then has none of the terminal's settings, messages, rejections or strikes. It keeps the id, and at
most 100 bytes more, for the last version. `resend` and `retry` refuse the id. The terminal's answers don't bring
it back and aren't warned of as an unknown terminal's, so they can stay in the growing file.

If the id is put in settings.json again, it's a new terminal, which gets a replacement from the next run. Its
versions go on from the old terminal's last, so that the old answers can't confirm its messages.

**Restoring an earlier backup of record.bin undoes `forget`.** The backup still has the terminal's settings.

## If record.bin is damaged or lost

An answer names only a version, so the program has to learn of every version that's in use. The answered
ones are in the acknowledgments, and the rest in outbox.jsonl, so **keep the outbox as it is**.

Stop any scheduled runs until you're done, and give each command `--recovering`. With that, `resend`, `retry` and
`forget` take ids that the record lacks or has forgotten, and `run` takes in every terminal's answers, so you needn't
know what a backup has. It lets a mistyped id through too, so use it for nothing else. Any step can be run again.

**With a backup:**

1. Put back record.bin alone.
2. `resend` each terminal that, since the backup, has had a `resend` or been out of settings.json. That includes
   those that were forgotten, whether or not the id has gone to new hardware. Mind the warning above about holds.
3. Run, with every answer since the backup. Terminals that were sent anything in between get a replacement.
4. Repeat any `retry` since the backup, as strikes go back to the backup's. A bundle that was held since then may
   have to be rejected again.
5. Repeat any `forget` since the backup, except for ids that have been put in settings.json again.

For example, if T1 has been away for repair and T2 was forgotten:

    cp backup/record.bin record.bin
    owed --recovering resend T1 T2
    owed --recovering run acks.jsonl
    owed --recovering forget T2

**With no backup,** start afresh, and give the run all the old answers. Every terminal gets a replacement, now or when
it's back in settings.json. Then repeat every `forget`, except for ids that have been put in settings.json again.

    rm -f record.bin
    owed --recovering run acks.jsonl
    owed --recovering forget T2

## Limits

- **A reset that nobody reports goes unnoticed.** If nobody runs `resend`, and no run finds the terminal
  out of settings.json, it can sit on factory settings and count as up to date. That lasts until one of
  its answers shows the reset, usually at its next change.
- **A version can be used again after record.bin is restored or lost,** if the outbox is lost or restored
  along with it, or if the terminal was out of settings.json at the last run. Then nothing shows that an
  unanswered message had that version. A late answer to it confirms the new message, and the terminal
  can count as up to date on settings that it never got.
- **An outbox that's cut short counts as lost,** for the lines that it lacks.
- **After a recovery, a hold can put back an older value, or remove a working one.** It goes by what the
  restored or fresh record has as confirmed. A needless `resend` can lead to such a removal too.
- **Rejections that lead to no hold, such as those that name nothing, are retried and recorded without limit.**
- **A rejection whose reason isn't UTF-8 is skipped with a warning, and never counts.**
- **A script that feeds `run -` and calls `resend` waits for good,** since each command waits for the other.
- **`--dir`, or a file of answers, is refused through a symbolic link that leads out of the current folder.**
  The real path works. The folder's own files can't be links to anywhere outside it either.
- **One long value pads every row of `show`.**
- **A large fleet takes a lot of memory.** A run on 100,000 terminals with 19 settings each takes 1 to 3 seconds and
  1 to 2 GB, if each has one unanswered message at most. If they're all silent, it levels off at 3 GB and a record.bin
  of 330 MB, however many changes they miss. For 1,000 terminals that's 30 MB and 3.3 MB. One hold on each of the
  100,000 adds little. With 19 on each, a run or `status` takes 5 seconds and up to 4 GB. Forgetting 50,000 of them
  takes under a second.

## What's proved, and what's only tested

Stet's compiler proves these promises for every input. Each is about one command, and goes by the settings, the answers
and the record as that command read them.

- **A message gives a terminal exactly its target,** which is its desired settings unless something is held back. That
  goes for a replacement, and for an update applied to the confirmed version that it starts from. A terminal gets no
  message only if it has confirmed its target.
- **Nothing is assumed about a terminal.** It gets an update, or nothing, only if it isn't in doubt and no other
  message is unanswered. An update has only the settings that changed, and their groups.
- **A group travels together.** An update with one of its settings has every other that the terminal has or should have.
- **Sending never counts as confirmation.** A version is confirmed only by an answer that says it was applied.
- **A late answer never moves the record backward.** No command but `forget` lowers a terminal's confirmed version.
- **No message goes out before it's saved in the record,** and a new one is numbered above every version that the record
  had for its terminal.
- **Nothing is held back without cause.** A hold takes strikes from `hold_after` different messages, all sent since the
  terminal's latest `resend`. Each strike takes that terminal's rejection of a message with those very values.
- **Only `forget` forgets a terminal,** and it changes no other. It never forgets one that's in settings.json, and
  without `--recovering`, each terminal that it was given was on record.

It's also proved that a run leaves each terminal on record with at most four unanswered messages, and in doubt if it's
out of settings.json. No command drops an unanswered message unless it's refused, or the terminal has confirmed it or a
newer one, or is left in doubt. A saved record reads back the same, and only a run with `--recovering` starts afresh
beside an outbox.

Some single steps are proved too, though it's only tested that the commands use them as they should. The most specific
setting wins. A terminal whose condition is known gets no replacement. Resending puts a terminal in doubt and clears its
strikes, and retrying does nothing but clear strikes. The terminals that are found to lag are just those that aren't
known to have their desired settings.

The proofs assume that terminals act as described above. They can't show that a restored or fresh record knows of every
version in use. These things are only tested:

- settings.json is read correctly, including which store and chain a terminal inherits from.
- The JSON of messages and answers is right, every message gets its line in the outbox, and every line of the answers
  and of the old outbox reaches the record.
- The recovery steps work and use no version again, and only `--recovering` lets an unknown terminal's answer in.
- Commands take turns, keep to one folder and use the right files, and outbox.jsonl is replaced whole.
- An unanswered message keeps its version from run to run, and terminals do catch up.
- A rejection gives every strike that it should, and a run and `retry` clear the right ones. Only `resend` starts a
  terminal's holds afresh.
- Each command accepts all that it should, `resend` and `retry` refuse a forgotten id, and a forgotten terminal takes
  at most 100 bytes besides its id.
- What the commands print is right, including the counts and how long a terminal has waited.

The tests play the whole command against simulated terminals, on a network that loses, repeats and reorders. They also
overlap two commands, replace the folder under one, and stop one with a kill, a power cut or a disk error.

`stet prove --thorough` and `stet test --thorough --scripts` check all of this. The claims about the whole program are
at the end of [src/main.stet](src/main.stet), and most of their terms are in [src/rules.stet](src/rules.stet).
