#!/bin/sh
# Runs the example as README.md gives it.
set -eu

example=$(dirname "$0")/../examples/sqlite_updates.py
if ! python3 -c 'import sqlite3' 2> /dev/null; then
  echo "Python has no sqlite3 module here" > "$SKIP_FILE"
  exit 0
fi

mkdir db
"$PROGRAM" --data db --cleanup checkpoint python3 "$example" db > out
cat out
grep -q '^1 bulk load  *2,000,000' out
grep -q '^shared by 2-3  *40,000' out
[ "$(grep -c 'cleanup  *checkpoint' out)" -eq 3 ]
