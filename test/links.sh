#!/bin/sh
# Tries linked folders and scripts on the built program, $PROGRAM, which keeps to package.stet's limits.
set -eu

same() {
  [ "$1" = "$2" ] || { printf 'expected:\n%s\nbut got:\n%s\n' "$2" "$1"; exit 1; }
}

printf 'fault inlet_leak\ndemand on\nwait 1m\n' > leaking
"$PROGRAM" run leak leaking > /dev/null || same $? 1

mkdir block
ln -s ../leak block/flat-1
same "$("$PROGRAM" desk block block/flat-1)" 'block/flat-1: URGENT, check inlet_valve
block: ok'

# A linked folder isn't taken for one that has been replaced.
mkdir elsewhere
ln -s ../elsewhere block/flat-3
same "$("$PROGRAM" record block/flat-3 fan sound)" 'Recorded.'
[ -f elsewhere/memory ]

# A script in the boiler's own folder may be a link.
mkdir flat
ln -s ../leaking flat/script
same "$("$PROGRAM" run flat flat/script)" "$("$PROGRAM" run other leaking)"
cmp flat/memory leak/memory

# Whatever stands before it or after it, a folder gets the line that it gets alone.
mkdir block/flat-2 block/moved
ln -s flat-1 block/twice
ln -s "$PWD/flat" block/absolute
ln -s ../gone block/broken
ln -s .. block/up
ln -s block estate
ln -s ../../gone/memory block/moved/memory
folders='. leak leak/memory block block/* block/up/leak block/flat-2/../flat-1 estate estate/flat-1'
for folder in $folders; do
  alone=$("$PROGRAM" desk "$folder" 2> /dev/null || true)
  for other in $folders; do
    for pair in "$other $folder" "$folder $other"; do
      same "$("$PROGRAM" desk $pair 2> /dev/null | grep -Fx -m 1 -- "$alone")" "$alone"
    done
  done
done
