# owed

Prepares small settings updates for payment terminals that connect irregularly, and tracks what each
was sent and what it has confirmed. A terminal whose condition is known gets just what has changed,
and any other gets a complete replacement. Delivering the messages is another program's job.

## Try it

    stet build && cp tmp/main tmp/owed && PATH=$PWD/tmp:$PATH
    mkdir tmp/demo && cp example/settings.json tmp/demo && cd tmp/demo

    owed run                # three replacements go in outbox.jsonl
    echo '{"terminal":"T1","version":1,"result":"applied"}' >> acks.jsonl
    sed -i.bak 's/10, 15, 20/15, 20, 150/' settings.json
    owed run acks.jsonl     # T1 has confirmed, so it gets a small update
    echo '{"terminal":"T1","version":2,"result":"rejected","settings":["tip.presets"],"reason":"over 100%"}' >> acks.jsonl
    owed run acks.jsonl
    owed status
    owed show T1

| Command | What it does |
|-|-|
| `run [ACKS...]` | Reads acknowledgments from these files (`-` is standard input), and writes outbox.jsonl |
| `status` | Lists the terminals that lag, longest wait first, and the settings that they've rejected |
| `show TERMINAL` | Compares a terminal's desired and confirmed settings, and lists its messages since |
| `resend TERMINAL...` | Has the next run send a replacement. Use it when a terminal is reset or swapped |

They work in the current folder, or the one after `--dir`. The exit code is 0 for success, 1 if a run
finished but skipped some acknowledgments, and 2 for an error. It's safe to run again after any of them.

## The files

**settings.json** is the vendor's, as in [example/settings.json](example/settings.json). `names` lists
every setting, and `groups` those that travel together. `chains` have `stores`, which have
`terminals`, and each of the three may have `settings`. The most specific one wins. A value is any
JSON, and `null` takes away an inherited setting.

**outbox.jsonl** has one line for each terminal that's owed something. A message stays there until
it's answered or outdated.

    {"terminal":"T2","version":1,"kind":"replace","settings":{"languages":["en"],"tip.enabled":false}}
    {"terminal":"T1","version":2,"kind":"update","base":1,"set":{"languages":["fr"]},"remove":["receipt.footer"]}

**Acknowledgments** are lines too. They may come late, twice or in any order, so every run can be
given the same growing file.

    {"terminal":"T1","version":2,"result":"applied"}
    {"terminal":"T1","version":2,"result":"rejected","settings":["tip.presets"],"reason":"over 100%"}
    {"terminal":"T1","version":2,"result":"wrong_base"}

**record.bin** is the program's own record of all that. Don't edit or remove it.

## What a terminal has to do

- Apply a message whole, or reject it and change nothing.
- Apply an update only if its `base` is the last version that it applied, and else answer `wrong_base`.
- Act on a message only if its version is above all that it has seen. Given the latest one again, repeat
  the answer, which may have been lost.

## What's proved, and what's only tested

These are proved, of the values in memory:

- A terminal's own setting wins over its store's, and that over its chain's.
- An update starts from the confirmed version, and applying it to the confirmed settings gives exactly
  the desired ones. A replacement has the desired settings.
- An update with one setting of a group has every other that the terminal has or should have. The
  difference that's worked out has no setting but those that changed and their groups.
- A terminal gets an update, or nothing, only if no other message is unanswered and nothing has put it
  in doubt. No true answer, however late, makes the record rule out the version that it's really at.
- Sending confirms nothing. Only `applied`, for an unanswered message on record, confirms settings.
- A confirmed version never goes down, and an answer about an earlier one changes nothing.
- A new message gets a version above all that the record has sent or heard of, and the outbox is
  written only after a record with those messages in it has been saved.

The rest is only tested: reading and writing the files, including the JSON of messages and answers;
`status`, `show` and `resend`; and that terminals do catch up. One test plays the whole command against
simulated terminals, on a network that loses, repeats and reorders. Others overlap two commands, or
stop one with a kill, a power cut or a disk error. A run on 100,000 terminals with 19 settings each
takes about 3 seconds, and most of a gigabyte of memory.
