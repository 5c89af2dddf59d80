#!/bin/sh
# Tries real jobs whose times don't depend on a quiet machine. slow/try.sh has more.
set -eu
. "$(dirname "$0")/common.inc"
. "$sources/tries.inc"
take_turn
stay_on_processors 4
build fare

echo hello > in
greeting="echo \"it's {workers} {threads}\"; cat; $pool ./fare {threads} {threads}"
try 0 --workers 4 --threads 2 sh -c "$greeting" < in
[ "$(cat out)" = "$(printf "it's %s\n" '4 2' '4 1' '2 2' '4 2')" ] || fail "its output was $(cat out)"
took 2 1 4 2
has 'The winner is 4 x 1\. It saves'
[ "$(paste_line)" = "it's 4 1" ] || fail "the line doesn't run the winner"

# The variable is set for a library that only a sleeping helper has loaded, and replaces the user's.
# The line keeps each byte of an argument.
cc -x c -o helper - -Wl,--no-as-needed -lgomp <<'END'
#include <unistd.h>
int main(void) { usleep(500000); }
END
odd=$(printf '%s\t\033[0m\351\n$HOME "!\\' "it's")
export OMP_NUM_THREADS=3
try 0 --cores 2 --workers 4 sh -c 'echo "$OMP_NUM_THREADS $1"; ./helper &
  seq {workers} | xargs -P 0 -I{} ./fare 1 $((OMP_NUM_THREADS == 3 ? 2 : OMP_NUM_THREADS))' sh "$odd"
unset OMP_NUM_THREADS
ran 4x2 2x1 1x2
[ "$(cat out)" = "$(printf '%s %s\n' 3 "$odd" 1 "$odd" 2 "$odd")" ] || fail "its output was $(cat out)"
case $(paste_line) in [12]" $odd") ;; *) fail "the line changed an argument" ;; esac

try 0 --memory 250M --workers 4 --threads 4 sh -c "$pool ./fare 1 {threads} 0 0 100"
ran 4x4 2x2 1x4
has 'The winner is 2 x 2\. It costs'
try 0 --memory 50M --workers 4 --threads 4 sh -c "$pool ./fare 1 {threads} 0 0 100"
ran 4x4
has 'No setting fits'

# The trial's shell exits at once, but its workers take longer than the first run's.
try 0 --threads 2 sh -c 'for _ in 1 2 3 4; do ./fare $((3 - {threads})) {threads} & done'
ran 4x2 4x1
took 1 2
has 'leave the job as it is'

# SIGTERM comes in the second run, and reaches it.
"$PROGRAM" try --workers 4 --threads 2 sh -c \
  "test {threads} = 1 && { : > second; exec sleep 30; }; $pool ./fare 1 {threads}" 2> report &
await_file second
kill -TERM $!
await_exit 143 $!
ran 4x2 4x1
has 'failed with 143'
has 'no winner'
