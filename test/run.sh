#!/bin/sh
# Runs the built program, $PROGRAM, on workloads written in shell, and checks how each run ends.
set -eu

# Measures a shell script, saves what's printed in the files out and err, and checks the exit code.
expect_exit() {
  expected_code=$1
  script='say() { echo "$*" >&3; read -r reply <&3; }; '$2
  code=0
  "$PROGRAM" --data . --quiet 50ms sh -c "$script" > out 2> err || code=$?
  if [ "$code" != "$expected_code" ]; then
    echo "$2: expected exit code $expected_code, but got $code: $(cat out err)"
    exit 1
  fi
}

expect_text() {
  grep -qF -- "$2" "$1" || { echo "expected '$2' in $1, but got: $(cat "$1")"; exit 1; }
}

# What the workload prints stays out of the report, and it gets the standard input.
echo hello | expect_exit 0 'say begin first; cat; echo "$reply" >&2; say end 100; say settle'
expect_text out '1 first'
[ "$(cat err)" = "$(printf 'hello\nok')" ]
if grep -q hello out; then exit 1; fi

# A workload that prints more than a pipe holds isn't stuck, and loses none of it.
expect_exit 0 'say begin a; head -c 3000000 /dev/zero; say end 1'
[ "$(wc -c < err)" -eq 3000000 ]

# The reply to the last announcement needn't be read.
expect_exit 0 'say begin a; echo end 1 >&3'
expect_text out 'Caution: the run ended before cleanup was seen to settle.'

expect_exit 0 'say begin a; sleep 60 & say end 1; kill $!; say settle'
expect_text out 'Caution: the engine had child processes'

# All that was sent is read, even if the workload has exited before the first byte is.
expect_exit 1 'say begin a; kill -STOP $PPID; printf "end 1" >&3; (exec 3>&-; sleep 1; kill -CONT $PPID) &'
expect_text out "it doesn't end in a newline"

expect_exit 1 'true'
expect_text out 'Incomplete: no batch was announced.'
expect_exit 1 'say begin a; say end 1; exit 7'
expect_text out 'Incomplete: the workload exited with code 7.'
expect_exit 1 'say begin a; kill -9 $$'
expect_text out 'Incomplete: the workload was killed by signal 9.'
expect_text out 'Incomplete: the last batch never ended.'
expect_text out 'Factor: unavailable'

# A workload that breaks the protocol is stopped.
expect_exit 1 'say begin a; say end many; touch went_on'
expect_text out 'announcement 2 was refused: the useful bytes have to be a whole number'
[ ! -e went_on ]
expect_exit 1 'printf "begin a\nend 1\n" >&3; sleep 60'
expect_text out "didn't wait for the reply"
expect_exit 1 'echo begin a >&3; sleep 1; echo end 1 >&3; sleep 60'
expect_text out "announcement 2 was refused: the workload didn't wait for the reply"
expect_exit 1 'say begin a; printf "end 1" >&3'
expect_text out "it doesn't end in a newline"

# It has time to shut down, even under a shell that exits at once, and what it prints isn't lost.
engine='trap "sleep 0.3; echo shut down; exit" TERM; echo bad >&3; while :; do sleep 0.1; done'
expect_exit 1 "($engine); true"
expect_text err 'shut down'

code=0
"$PROGRAM" --data . ./missing > out 2> err || code=$?
[ "$code" = 2 ]
expect_text err "can't start the workload: no such file or folder"
