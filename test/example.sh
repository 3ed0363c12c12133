#!/bin/sh
# Runs the examples as README.md gives them.
set -eu

examples=$(dirname "$0")/../examples
mkdir db
"$PROGRAM" --data db --children --cleanup 'cmd:* checkpointer' \
  --role 'checkpoint=cmd:* checkpointer' --role 'log=cmd:* logger' \
  python3 "$examples/forking.py" db > forking
cat forking
grep -q '^1 updates  *10,000  *1,058,576 ' forking
grep -q '^  *foreground  *log  *10,000 ' forking
grep -q '^  *cleanup  *checkpoint  *1,048,576 ' forking
if grep Caution forking; then exit 1; fi

"$PROGRAM" --data db sh -c '
  say() { echo "$*" >&3; read -r reply <&3; }
  say begin greeting; echo hello > db/greeting; say end 6; say settle' > greeting
cat greeting
grep -q '^1 greeting  *6  *12 ' greeting

"$PROGRAM" --data db --by-name sh -c '
  say() { echo "$*" >&3; read -r reply <&3; }
  for row in 1 2 3; do say begin update; echo hello > db/row$row; say end 6; done
  printf %8192s > db/checkpoint; say settle' > by_name
cat by_name
grep -q '^update (3 batches)  *18  *8,235 ' by_name
grep -q '^  *cleanup  *main  *8,199 ' by_name

example=$examples/sqlite_updates.py
if ! python3 -c 'import sqlite3' 2> /dev/null; then
  echo "Python has no sqlite3 module here" > "$SKIP_FILE"
  exit 0
fi

"$PROGRAM" --data db --cleanup checkpoint python3 "$example" db > out
cat out
grep -q '^1 bulk load  *2,000,000' out
grep -q '^shared by 2-3  *40,000' out
[ "$(grep -c 'cleanup  *checkpoint' out)" -eq 3 ]

# Behind a shell, --children finds the same write calls, and the engine has its interpreter's name.
write_calls() { sed -nE 's/^([0-9] [a-z ]+|shared by 2-3) +[0-9,]+ +([0-9,]+) .*/\2/p' "$1"; }
behind_a_shell() {
  rm db/*
  "$PROGRAM" --data db --cleanup checkpoint "$@" sh -c 'python3 "$0" db; true' "$example"
}

behind_a_shell --children > wrapped
cat wrapped
[ "$(write_calls out | wc -l)" -eq 4 ]
[ "$(write_calls wrapped)" = "$(write_calls out)" ]
[ "$(grep -c 'foreground  *python' wrapped)" -eq 4 ]
if grep Caution wrapped; then exit 1; fi

behind_a_shell > unseen
grep -q '^1 bulk load  *2,000,000  *0 ' unseen
grep -q '^Caution: the engine had child processes.* --children' unseen
