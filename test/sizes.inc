# For the scripts that check the sizes in the reports on real jobs. It comes after common.inc.

cp "$sources/hold.py" "$sources/pool.py" "$sources/share.py" .
hold="python3 -S hold.py"
pool="python3 pool.py"
share="python3 share.py"
tasks="seq 4 | xargs -P 4 -I{}"

# check MEMORY SHELL_LINE SEEN PROPOSED MEBIBYTES...: the stage that was seen with those widths has
# that proposal, and its sizes are within a tenth of those.
check() {
  watch "$2" --memory "$1"
  shift 2
  stages sizes "$@" || fail "expected $* in:"
}
