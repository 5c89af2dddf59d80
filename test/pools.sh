#!/bin/sh
# Watches real pools that have a sleeping store or idle workers, on four processors.
set -eu
. "$(dirname "$0")/common.inc"
. "$sources/sizes.inc"
take_turn
choose_processors 4
build fare

check 600M "$pool 300 8 50" '8 x 1' '4 x 1' 530 52
check 200M "$pool 40 8 50" '8 x 1' '2 x 1' 170 52
check 340M "$pool 300 8 50" '8 x 1' '' 380
check 500M "$hold 300 1 sleep 4 & for _ in 1 2 3 4; do $hold 20 1 ./fare 3 4 0 0 50 & done; wait" \
  '4 x 4' '2 x 2' 465 77
check 740M "$tasks $pool 200 2 50" '4 x 2 x 1' '2 x 2 x 1' 655 215 52
check 280M "$pool 0 8 50 2 2 2 2 2 2 2 9" '8 x 1' '4 x 1' 220 52
check 400M "seq 5 | xargs -P 4 -I{} $hold 100 1 ./fare 3 4 0 0 50" '4 x 4' '2 x 2' 315 157
check 400M "$pool 0 8 50 3 3 3 3 3 3" '6 x 1' '4 x 1' 320 52
