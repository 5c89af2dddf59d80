# What the scripts in test/ and slow/ share. Each works in an empty folder, and saves the program's
# latest report in the file `report`.

sources=$(cd "$(dirname "$0")/../test" && pwd)

# A script in test/ is given its folder. One in slow/ has to make it.
enter_empty_folder() {
  folder=$(mktemp -d)
  trap 'rm -r "$folder"' EXIT
  cd "$folder"
}

# The scripts in test/ are all started at once. Those that run busy jobs take turns, or each would
# queue behind the others. The lock is held until the script ends.
take_turn() {
  exec 9< "$sources"
  flock 9
}

# choose_processors COUNT: lists that many in $cpus, or skips the script if there are too few.
choose_processors() {
  cpus=$(python3 -c "import os; print(*sorted(os.sched_getaffinity(0))[:$1], sep=',')")
  [ "$(echo "$cpus" | tr , '\n' | wc -l)" = "$1" ] && return
  echo "it needs $1 processors" > "${SKIP_FILE:-/dev/stderr}"
  exit 0
}

# stay_on_processors COUNT: the same, and keeps the script and all that it starts to those.
stay_on_processors() {
  choose_processors "$1"
  taskset -pc "$cpus" $$ > /dev/null
}

# build PROGRAM...: compiles the pretend programs.
build() {
  for name; do
    case $name in
      fare) cc -O2 -pthread "$sources/job.c" -o fare ;;
      omp | boss) cc -O2 -fopenmp "$sources/$name.c" -o "$name" ;;
      *) cc -O2 -pthread "$sources/$name.c" -o "$name" ;;
    esac
  done
}

# watch SHELL_LINE [OPTIONS]: runs a job on the chosen processors.
watch() {
  line=$1
  shift
  "$PROGRAM" run "$@" taskset -c "$cpus" sh -c "$line" 2> report
}

# expect_exit CODE COMMAND...: saves what it prints in the files out and report.
expect_exit() {
  expected=$1 code=0
  shift
  "$@" > out 2> report || code=$?
  [ "$code" = "$expected" ] || fail "$*: expected exit code $expected, but got $code"
}

# await_exit CODE PID: waits for a command that was started in the background.
await_exit() {
  code=0
  wait "$2" || code=$?
  [ "$code" = "$1" ] || fail "expected exit code $1, but got $code"
}

await_file() {
  for _ in $(seq 300); do [ -e "$1" ] && return; sleep 0.1; done
  fail "$1 never appeared"
}

# The latest job that `watch` ran is named too, if there was one.
fail() { printf '%s\n' ${line:+"last watched: $line"} "$1"; cat report; exit 1; }
has() { grep -qE -- "$1" report || fail "expected '$1' in:"; }
lacks() { ! grep -qE -- "$1" report || fail "didn't expect '$1' in:"; }

# stages VIEW: has a line for each of the report's stages. stages.py lists the views.
stages() { python3 "$sources/stages.py" "$@" < report; }

# proposed WIDTHS...: those are the stages' proposals, such as 2x1x2.
proposed() {
  widths=$(stages proposals)
  [ "$(echo $widths)" = "$*" ] || fail "expected the proposals to be $*:"
}

# has_stages VIEW PATTERN...: there's a pattern for each stage, and no other stage may be shown.
has_stages() {
  found=$(stages "$1" | paste -sd ';')
  shift
  expected=$(IFS=';'; echo "$*")
  echo "$found" | grep -qxE -- "$expected" || fail "expected '$expected', but found '$found' in:"
}
