import io
import unix { FakeStderr, Stderr }
import ./knobs

const pool = Recipe {
  program: "sh",
  arguments: ["-c", `xargs -P {workers} -I{} ./fare {threads} {threads}`],
}

const two_by_one = Setting { workers: 2, threads: 1 }

test "every placeholder is replaced, and nothing else" {
  expect pool.arguments_for(two_by_one) == ["-c", `xargs -P 2 -I{} ./fare 1 1`]
  odd = Recipe { program: `{workers}`, arguments: [`{{workers}}x{threads}`, `{ threads}`, ""] }
  expect odd.shell_line(two_by_one) == `'{workers}' '{2}x1' '{ threads}' ''`
}

test "a placeholder and its option need each other" {
  expect pool.mismatch(two_by_one) is none
  expect pool.mismatch(Setting { threads: 1 }) == :workers
  expect pool.mismatch(Setting { workers: 1 }) == :threads

  fixed = Recipe { program: `{workers}`, arguments: [] }
  expect fixed.mismatch(Setting {}) is none
  expect fixed.mismatch(Setting { workers: 1 }) == :workers
  expect fixed.mismatch(Setting { threads: 1 }) == :threads
}

test "the line sets each library's variable once" {
  expect pool.shell_line(two_by_one, knobs.variables([:gnu_openmp, :llvm_openmp, :mkl], 1, 1))
    == `OMP_NUM_THREADS=1 MKL_NUM_THREADS=1 sh -c 'xargs -P 2 -I{} ./fare 1 1'`
}

test "a program isn't taken for an assignment or a keyword" {
  program = each("a=b", "time")
  expect Recipe { program, arguments: [] }.shell_line(Setting {}) == "'{program}'"
}

test "a script stays readable" {
  expect quote(`printf "%s\n" it's`) == `'printf "%s\n" it'\''s'`
}

test "what a terminal wouldn't show is made by printf" {
  expect quote("a b\tc") == `'a b'"$(printf '\011')"c`
  expect quote(system.decode_file_name([0xe9])) == `"$(printf '\351')"`
}

test "printing the line escapes nothing in it" with Stderr = FakeStderr.new() {
  var word = ""
  for code in 1..0x10000 {
    if Char.of(u32(code)) is some(character) { word.push_char(character) }
  }

  line = quote(word + "\r\n\u{1b}[0m")
  io.print_error(line)
  expect Stderr.bytes.utf8() == "{line}\n"
}

test "a shell reads back the words that were run" (program: Text, arguments: List<Text>) {
  words = ([program] + arguments).map(word => printf.replace_control_chars(word) + "'\n")
  line = Recipe { program: words[0], arguments: words[1..] }.shell_line(Setting {})
  expect shlex.split(line) == words
}
