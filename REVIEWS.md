# Reviews

## 2027-01-08, of aff71ca

Three bugs: two in recovering record.bin, and one with symbolic links.

### What was tried
- 1,500 random histories of 150 steps, against a separate model of the tickets' rules, with terminals on a lossy
  network. They had holds, regrouping, absences, `resend`, `retry`, `forget` and reissued ids. Every outbox agreed,
  as did the lagging terminals and holds in `status`. No terminal was wrongly up to date.
- Odd numbers, ids and nesting, repeated keys, broken answers, a record cut at every byte, older records, links,
  pipes, 80 commands at once, and a killed `forget`.
- 100,000 terminals with 3 million answers, where no command took over 6 seconds.
- README.md's steps for recovery, with terminals that were added, away, held or forgotten.

### Bugs, worst first
In these, the chain has one setting, `a`, and every run is given the growing acks.jsonl.

**1. After starting afresh, a terminal can count as up to date on settings that it never got.**
- Input: T1 confirms version 1 (`a` is 1). A run puts version 2 (`a` is 2) in the outbox, and its answer is late.
  record.bin is lost, and T1 is then taken out of settings.json for a repair. Start afresh by README.md's three
  commands, which warn of T1's lines, as it says they will. Put T1 back, set `a` to 3, `resend T1` and run. Add the
  late `{"terminal":"T1","version":2,"result":"applied"}`, and run.
- Right answer: the new message has a version above 2, and T1 lags until it confirms that one (rule 7). "Two
  limits" doesn't cover this, since the outbox was kept and T1 was in settings.json at the last run before the loss.
- What it did: it sent `{"a":3}` as version 2 again. The late answer gave `Up to date: 1 of 1 terminal.`, an empty
  outbox and no warning. `show` has 3 as confirmed, though the answer was about 2.

**2. The steps for restoring a backup fail if a terminal was both added and forgotten since.**
- Input: run with T1, and back up record.bin. Add T2 and run. Both confirm. Take both out, `forget T1 T2` and run.
  Restore the backup, and as README.md says, `resend T1 T2`, run, and `forget T1 T2`.
- Right answer: the steps work, and leave both forgotten, so that their answers can stay in the growing file. The
  only ids that README.md says to leave out are those already forgotten in the backup.
- What it did: `resend` and `forget` both exited with 2 over T2, and so did nothing for T1 either. T2 can't be
  forgotten, and every later run warns `skipped: there's no such terminal` and exits with 1.

**3. `--dir` is refused if it's a symbolic link that leads out of the current folder.**
- Input: with an ordinary folder ../data that has settings.json, `ln -s ../data fleet; owed --dir fleet run`.
- Right answer: the same as `--dir ../data`. NOTES.md only rules out links among the folder's own files, and the
  same link works when it's named from a folder beside this one.
- What it did: all six commands exited with 2 and `access is denied`, and told the user to edit package.stet. So
  did the link's absolute path, and `owed --dir ../data run spool/acks` where spool is such a link.

### Gaps for the owner to decide
Each follows from the written rules, and each was seen.

- **A restore can send one chain's receipt text to another chain's terminal.** T1 confirms the receipt "Old Chain",
  and record.bin is backed up. T1 is forgotten, and its id goes to new hardware that should print "New Chain".
  Restore, `resend T1` and run, as README.md says. With `hold_after` 1, if T1 then rejects its receipt, the next
  replacement has `"receipt":"Old Chain"`. `forget T1` is refused, since T1 is in settings.json.
- **After recovery, a hold can undo a working setting.** T1 confirms `a` as 1, then as 2 after the backup, and keeps
  rejecting 3. After a restore, the hold sends it 1. After starting afresh, it sends a replacement with no `a`.
- **A swapped terminal can get the old one's hold.** With `hold_after` 1, the old one rejects `a`, and staff run
  `resend` before a run has read that. The next run holds `a`, which the new hardware was never offered.
- **Some rejections still block a terminal for good.** After `resend`, one that rejects a value that's on record as
  confirmed gets no hold, so its other changes never arrive. Nor do those of one whose rejections name nothing,
  and each of those adds about 20 bytes to record.bin.
- **The accepted limit on reused versions is real, and a little wider than it says.** It also catches a version that
  was answered, if the terminal isn't in the backup, is away at the first run, and its old answers aren't given
  again at the run that finds it back.

## 2027-01-08, second review, of f1a4d7b

One new bug, which loses data but needs the folder to be replaced during a run. The code hasn't changed since the
review above, so its three bugs still stand.

### What was tried
- 2,000 random histories with 3,863 recoveries by README.md's steps, from backups of any age or afresh, on a lossy
  network with holds, resets and `forget`. To stay clear of the known cases, no terminal with messages was away at a
  recovery or the run before it, and `resend` got one id at a time. No version was reused, no terminal was wrongly
  up to date, and all caught up.
- 150 records written by builds of five earlier commits. `status` and `show` printed just what those builds did.
- Changes during a run: to settings.json, to a half-written answer, and to the folder itself. One folder in another.
- Closed and full streams, signals, a save that fails partway, the program piped into itself, and what a killed run
  leaves behind. The next save of that file removes the leftover, so no forgotten text stays.
- Every bit of a record flipped, file modes, links within the folder, each spelling of `--dir`, ids like options,
  members of the wrong type in settings.json, and answers in other encodings.
- A record of 4.4 GB (28 seconds at most), 100,000 terminals with 1,000 groups (under 10), 1,500 rejections from
  each of 100 terminals, and a million skipped lines.

### Bugs
**1. If the folder that `--dir` names is replaced during a run, the run overwrites the new folder's record.bin.**
The chain has one setting. `sleep 5 |` stands for any slow source of answers.
- Input A: folders east (T1) and west (W1), whose terminals have each confirmed version 1. `ln -s east current`, and
  start `sleep 5 | owed --dir current run -`. While it waits, `ln -sfn west current`.
- Input B: in folder f, T1 has confirmed version 1. Start `sleep 5 | owed --dir f run -`. While it waits, put a copy
  in its place, as a deployment might: `cp -a f g; mv f old; mv g f`. T1 is reset, so `owed --dir f resend T1`.
  When the first run has ended, run again.
- Right answer: the run saves in the folder that it read, or stops with an error, since one fleet's run mustn't
  destroy another's record. In B, T1 gets a replacement, as `resend` promises. It does if the first run is started
  inside f, with no `--dir`.
- What it did: every command exited with 0, and none warned. In A, west's record.bin became east's, with east's
  settings in it. W1 had "never" confirmed, and `owed --dir west run` numbered its message 1 again (rules 5 and 7).
  In B, `resend` didn't wait, printed `The next run sends 1 replacement.`, and was then undone. The next run gave
  `Up to date: 1 of 1 terminal.` and an empty outbox. A `forget` was undone in the same way.

**Bug 2 of the review above doesn't need `forget`.** Back up with T1, add T2 and run, take both out and run, put T1
back, and restore. README.md's `resend T1 T2` exits with 2 over T2. If staff go on to the run, T1 is up to date with
no replacement, though it has been away (rule 8).

### Gaps for the owner to decide
Each follows from the written rules, and each was seen.

- **A hold can send one chain's receipt text to another chain's terminal, with no restore.** T1 confirms "Old Chain".
  One edit moves its id to another chain, for new hardware, so `forget` is refused. `resend T1` and run. With
  `hold_after` 1, if T1 rejects "New Chain", the next replacement has `"receipt":"Old Chain"`.
- **A script that feeds `run -` hangs for good if it calls `resend`,** as it might on hearing of a reset. In
  `(sleep 1; owed resend T1 >&2) | owed run -`, each waits for the other, and later runs would wait behind them. A
  line about the lock is all that's printed. `flock . owed run` hangs too.
- **A rejection whose reason isn't UTF-8, such as a Latin-1 "refusé", never counts.** The run warns of the line, but
  `status` has the message as unanswered, with no refusal or hold. A terminal that repeats that answer stays blocked.
- **An outbox that's cut short counts as lost,** which "Two limits" doesn't say. Starting afresh from one gave a
  warning about the cut line, and used that line's version again.
- **One long value makes `show` unreadable,** since every row is padded to it. A logo of 50 KB among 19 settings
  gave 1 MB of output.
