#!/bin/sh
# Watches real jobs whose scripts and helpers hold memory, on four processors.
set -eu
. "$(dirname "$0")/common.inc"
. "$sources/sizes.inc"
take_turn
choose_processors 4
build fare

check 400M "$tasks $hold 100 1 ./fare 3 4 0 0 50" '4 x 4' '2 x 2' 320 157
check 560M "$tasks $hold 100 1 ./fare 3 4 0 0 50" '4 x 4' '3 x 1' 475 157
check 120M "$tasks $hold 100 1 ./fare 3 4 0 0 50" '4 x 4' '' 160
check 600M "$tasks $hold 200 4 ./fare 3 2 0 0 20" '4 x 4 x 2' '2 x 2 x 1' 500 207 20
check 350M "$tasks $hold 200 4 ./fare 3 2 0 0 20" '4 x 4 x 2' '1 x 4 x 1' 290 207 20
check 400M "$tasks sh -c '$hold 100 1 sleep 3 & exec ./fare 3 4 0 0 50'" '4 x 4' '2 x 2' 320 157
check 440M "$hold 300 4 ./fare 3 4 0 0 50" '4 x 4' '2 x 2' 410 50

# A script shares its memory with each solver for a moment, as it starts it.
check 600M "$tasks env FORK=1 $hold 200 4 ./fare 3 2 0 0 20" '4 x 4 x 2' '2 x 2 x 1' 500 207 20

# A table goes away with the script that filled it, however many forks share it.
check 560M "$tasks $share 200 4 20" '4 x 4 x 1' '2 x 2 x 1' 500 207 21
check 180M "$tasks $share 200 4 20" '4 x 4 x 1' '' 230
check 560M "$share 200 4 20 4" '4 x 4 x 1' '4 x 1 x 1' 300 21
