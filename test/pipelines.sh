#!/bin/sh
# Watches real pipelines, on four processors.
set -eu
. "$(dirname "$0")/common.inc"
. "$sources/sizes.inc"
take_turn
choose_processors 4
build fare

check 1G "$tasks sh -c './fare 3 4 0 0 20 | ./fare 3 4 0 0 20'" '4 x 2 x 4' '2 x 2 x 1' 80 40
has 'xargs -P 2'
has 'pipeline +under'
check 1G 'seq 8 | xargs -P 8 -I{} ./fare 3 2 0 0 20 | cat' '8 x 2' '4 x 1' 80 20

large='./fare 3 4 0 0 100'
check 150M "$large | $large" '2 x 4' '' 200
check 250M "$large | $large" '2 x 4' '2 x 2' 200
check 150M "$large & $large & wait" '2 x 4' '1 x 4' 100 100
check 150M "$large | ./fare 3 4 0 0 10" '2 x 4' '2 x 2' 110

watch './fare 3 2 | ./fare 3 2 | ./fare 3 2' --cores 2
has 'No division fits.* needs 3 processors, and it may use 2\.'

# gzip computes about a fifth as much as xz, so it only feeds it.
seq 12000000 | gzip > numbers.gz
watch "$tasks sh -c 'gzip -dc numbers.gz | xz -T4 -1 > /dev/null'"
has 'workers +under xargs +4 +4 +xargs -P 4'
has 'threads +in each xz +4 +1'
