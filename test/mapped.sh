#!/bin/sh
# Watches real jobs whose workers write to mapped memory, on four processors.
set -eu
. "$(dirname "$0")/common.inc"
. "$sources/tries.inc"
take_turn
stay_on_processors 4
build fare
cp "$sources/own.py" "$sources/slices.py" "$sources/table.py" .

"$PROGRAM" run --memory 300M python3 slices.py 8 2> report
has 'No division fits'
proposed
"$PROGRAM" run --memory 600M python3 slices.py 8 2> report
proposed 4x1
has 'needs about 4[0-4][0-9]\.. MiB'
try 0 --memory 300M --workers 8 python3 slices.py '{workers}'
ran 8x1
has 'No setting fits'

# The first six workers have exited by the time that the last two slices are filled.
"$PROGRAM" run --memory 600M python3 slices.py 6 1 2> report
has 'needs about 4[0-4][0-9]\.. MiB'

# What each worker has to itself still goes away with it.
"$PROGRAM" run --memory 300M sh -c 'seq 8 | xargs -P 8 -I{} ./fare 2 1 0 0 100' 2> report
proposed 2x1
has 'needs about 20[0-9]\.. MiB'

# A shared mapping counts as staying, even if it's one worker's own. `python3` may be a script that
# finds the interpreter, and eight of those would be a stage of their own.
workers="seq 8 | xargs -P 8 -I{} $(python3 -c 'import sys; print(sys.executable)') own.py"
watch "$workers 100" --memory 500M
has 'No division fits\. With one worker it needs 8[0-4][0-9]\.. MiB'
watch "$workers 100" --memory 2G
proposed 4x1
has 'needs about 8[0-9][0-9]\.. MiB'

# These map 16 GiB, but it counts for no more than the machine's shared memory.
if [ "$(awk '$1 == "Shmem:" { print $2 }' /proc/meminfo)" -lt $((1 << 20)) ]; then
  watch "$workers 2048" --memory 2G
  proposed 4x1
fi

# attach_to_table MEMORY
attach_to_table() {
  : > written
  python3 table.py >> written &
  for _ in $(seq 300); do [ "$(wc -l < written)" = 8 ] && break; sleep 0.1; done
  "$PROGRAM" attach $! --for 1s --memory "$1" > report
  wait
}

attach_to_table 300M
has 'No division fits'
attach_to_table 1G
proposed 4x1

# Files count too, if this folder is in memory.
[ "$(stat -f -c %T .)" = tmpfs ] && hundreds=9 || hundreds=4
has "needs about $hundreds[0-4][0-9]\.. MiB"
