#!/bin/sh
# Runs the examples and the largest inputs through the built program, $PROGRAM, in an empty folder.
set -eu
examples=$(dirname "$0")/../examples

# Runs the program, saves what it prints in the file out, and checks its exit code.
expect_exit() {
  expected_code=$1
  shift
  code=0
  "$PROGRAM" "$@" > out 2> err || code=$?
  if [ "$code" != "$expected_code" ]; then
    echo "$*: expected exit code $expected_code, but got $code: $(cat err)"
    exit 1
  fi
}

expect_count() {
  count=$(grep -cF -- "$2" out || true)
  [ "$count" = "$1" ] || { echo "expected '$2' on $1 lines, but it's on $count"; exit 1; }
}

expect_exit 1 run igniter "$examples/worn-igniter.txt"
expect_exit 1 notes igniter
expect_count 1 '1. igniter'
printf 'demand on\nwait 2m\n' > heat
expect_exit 1 run igniter heat
expect_count 0 'igniter on'
expect_exit 0 reset igniter
expect_exit 0 run igniter - < heat
expect_count 1 'flame proven'

expect_exit 1 run damp "$examples/damp-rod.txt"
expect_exit 1 notes damp
expect_count 1 '1. flame rod seal'

expect_exit 0 run power "$examples/flickering-power.txt"
expect_count 1 'powered up LOCKED OUT'
expect_count 1 'flame proven'

# The job in README.md, from the first call to the repair.
expect_job() {
  expect_exit "$1" desk flue
  [ "$(cat out)" = "flue: $2" ] || { echo "expected '$2', but got '$(cat out)'"; exit 1; }
}

expect_exit 1 run flue "$examples/blocked-flue.txt"
expect_job 1 'no heat, check air_switch'
expect_exit 1 record flue air_switch mended
expect_job 1 'no heat, try a start'
expect_exit 0 reset flue
expect_exit 1 run flue "$examples/blocked-flue.txt"
expect_job 1 'no heat, check flue'
expect_exit 1 record flue flue mended
expect_exit 0 reset flue
expect_exit 0 run flue "$examples/call-for-heat.txt"
expect_job 0 'watch, check air_switch'
expect_exit 0 record flue air_switch sound
expect_job 0 'ok'
expect_exit 0 clear flue
expect_count 1 'Cleared.'
expect_exit 0 notes flue
printf 'Ready to heat.\n\nNo starts are on record.\n' | cmp - out
expect_job 0 'ok'

# Eight runs at once share three attempts.
printf 'fault igniter_worn\ndemand on\nwait 50s\n' > once
for run in 1 2 3 4 5 6 7 8; do "$PROGRAM" run shared once > "log$run" & done
wait
cat log? > out
expect_count 3 'igniter on'

# A year of demand is 315 million ticks, with a new start each day.
printf 'demand on\nwait 365d\n' > year
expect_exit 0 run long year
expect_count 365 'flame proven'

# The fullest memory has eight starts, and a record for every part.
for part in fan air_switch flue gas_supply gas_switch inlet_valve outlet_valve igniter flame_rod \
  rod_seal control_board wiring; do
  expect_exit 0 record long "$part" mended
done
expect_exit 0 clear long
cmp long/memory flue/memory

{ echo 'demand on'; yes 'wait 1' | head -n 1000000; } > lines
expect_exit 0 run many lines
expect_count 2 'flame proven'

# The desk takes more folders than a process can have open, and the urgent one is given last.
printf 'fault inlet_leak\ndemand on\nwait 1m\n' > leaking
expect_exit 1 run leak leaking
seq -f 'flat-%g' 5000 | xargs mkdir
expect_exit 1 desk flat-* leak
expect_count 5000 ': ok'
[ "$(head -n 1 out)" = 'leak: URGENT, check inlet_valve' ]

# A name is spelled as given, even if it isn't UTF-8.
latin=$(printf 'caf\351')
expect_exit 2 desk "$latin"
printf '%s: unreadable\n' "$latin" | cmp - out

# No command waits on a named pipe that's in the memory's place.
mkdir piped
mkfifo piped/memory
for command in 'run piped heat' 'notes piped' 'reset piped' 'record piped fan sound' 'clear piped' \
  'desk piped'; do
  expect_exit 2 $command
  [ -p piped/memory ]
done
