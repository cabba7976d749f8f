#!/bin/sh
# Tests the built program, $PROGRAM, on real files and pipes. It runs in an empty folder.
set -eu

mkdir shop
cp "$(dirname "$0")/../example/settings.json" shop
"$PROGRAM" --dir shop show T3 | grep -qF '"Merci !"'
"$PROGRAM" --dir shop run

# Three runs at once each bring one terminal's answer, and none is lost.
pids=
for terminal in T1 T2 T3; do
  echo "{\"terminal\":\"$terminal\",\"version\":1,\"result\":\"applied\"}" |
    "$PROGRAM" --dir shop run - &
  pids="$pids $!"
done
for pid in $pids; do wait "$pid"; done
[ "$("$PROGRAM" --dir shop status)" = "Up to date: 3 of 3 terminals." ]
[ ! -s shop/outbox.jsonl ]

# README.md's way to start afresh uses no version again, whether it was answered or not.
mkdir afresh
cp shop/settings.json afresh
(
  cd afresh
  "$PROGRAM" run
  echo '{"terminal":"T1","version":1,"result":"applied"}' > acks.jsonl
  "$PROGRAM" run acks.jsonl
  rm -f record.bin
  "$PROGRAM" --recovering run acks.jsonl
  [ "$(grep -c '"version":2,"kind":"replace"' outbox.jsonl)" = 3 ]
)

# A run saves nothing in the folder that its link is pointed at while it waits for its answers.
ln -s shop current
cksum afresh/* > before
mkfifo answers
"$PROGRAM" --dir current run answers &
{ ln -sfn afresh current; } > answers
code=0
wait $! || code=$?
[ "$code" = 2 ]
cksum afresh/* | cmp - before

# A mistyped folder is an error, and isn't created.
code=0
"$PROGRAM" --dir shpo run || code=$?
[ "$code" = 2 ]
[ ! -e shpo ]
