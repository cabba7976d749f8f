#!/bin/sh
# Tests the built program, $PROGRAM, on real files. It runs in an empty folder.
set -eu

mkdir shop
cp "$(dirname "$0")/../example/settings.json" shop
"$PROGRAM" --dir shop show T3 | grep -qF '"Merci !"'
