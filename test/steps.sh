#!/bin/sh
# Watches real jobs that start up, flicker or tail off, on two processors. slow/steps.sh has larger
# ones, and checks their times. Nothing here depends on a quiet machine.
set -eu
. "$(dirname "$0")/common.inc"
take_turn
choose_processors 2
build fare barrier

# check SHELL_LINE STAGE...: there's a pattern for each stage, in stages.py's rough view.
check() {
  watch "$1" --memory 350M
  shift
  has_stages rough "$@"
}

# Workers that have one thread for a while, before they start the others.
starts_up='seq 4 | xargs -P 4 -I{} ./fare 2.5 4 0 0 1 1.5'
# Two workers that outlast the other four.
tails_off='printf "%s\n" 2 2 2 2 3.5 3.5 | xargs -P 6 -I{} ./fare {} 2'
# Threads that sleep at a barrier.
flickers='seq 6 | xargs -P 6 -I{} ./barrier 3 3'

check "$starts_up" '4 x 4 as 2 x 1, small'
check "$tails_off" '6 x 2 as 2 x 1, small'
check "$flickers" '[4-6] x [23] as 2 x 1, small'
check 'seq 40 | xargs -P 4 -I{} ./fare 0.3 4' '4 x 4 as 2 x 1, small'

# Beside another step of the same program, each keeps its own widths and memory.
check "$tails_off; seq 2 | xargs -P 2 -I{} ./fare 2.5 6 0 0 200 1" \
  '6 x 2 as 2 x 1, small' '2 x 6 as 1 x 2, 200 MiB'
check "$flickers; seq 2 | xargs -P 2 -I{} ./barrier 3 16" \
  '[4-6] x [23] as 2 x 1, small' '2 x ([6-9]|1[0-6]) as 2 x 1, small'
