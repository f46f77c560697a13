#!/bin/sh
# Tries linked folders and scripts on the built program, $PROGRAM, which keeps to package.stet's limits.
set -eu

same() {
  [ "$1" = "$2" ] || { printf 'expected:\n%s\nbut got:\n%s\n' "$2" "$1"; exit 1; }
}

printf 'fault inlet_leak\ndemand on\nwait 1m\n' > leaking
"$PROGRAM" run leak leaking > /dev/null || same $? 1

mkdir block
ln -s ../leak block/flat-1
same "$("$PROGRAM" desk block block/flat-1)" 'block/flat-1: URGENT, check inlet_valve
block: ok'

# A script in the boiler's own folder may be a link.
mkdir flat
ln -s ../leaking flat/script
same "$("$PROGRAM" run flat flat/script)" "$("$PROGRAM" run other leaking)"
cmp flat/memory leak/memory
