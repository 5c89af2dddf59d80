// Puts a setting into the job's arguments, and words the line that runs it.
import exec
import printf
import shlex
import system
import ./plan { Setting }

// The user's command, with its placeholders.
pub data Recipe { program: Text, arguments: List<Text> }

pub table Mismatch | message: LogLine {
  workers          | "--workers and a \{workers} in the arguments need each other"
  threads          | "--threads and a \{threads} in the arguments need each other"
}

// Each of today's numbers needs a placeholder, and each placeholder needs a number.
pub fn Recipe.mismatch(self, today: Setting) -> Mismatch? {
  if @has(`{workers}`) != (today.workers is not none) { return :workers }
  if @has(`{threads}`) != (today.threads is not none) { return :threads }
  none
}

fn Recipe.has(self, placeholder: Str) -> Bool {
  @arguments.any(argument => argument.contains(placeholder))
}

pub fn Recipe.arguments_for(self, setting: Setting) -> List<Text> {
  var arguments = @arguments
  for edit argument in arguments {
    if setting.workers is some(count) { argument = argument.replace(`{workers}`, "{count}") }
    if setting.threads is some(count) { argument = argument.replace(`{threads}`, "{count}") }
  }

  arguments
}

// Returns what to paste into a shell to run the job with a setting.
pub fn Recipe.shell_line(self, setting: Setting, variables: List<exec.Variable> = []) -> Text {
  var words = variables.map(variable => "{variable.name}={variable.value}")
  words.push(quote_program(@program))
  for argument in @arguments_for(setting) { words.push(quote(argument)) }
  words.join(" ")
}

// A shell may take a bare first word for an assignment, or for its own `time`.
fn quote_program(program: Str) -> Text {
  quoted = quote(program)
  if quoted == program and (program.has('=') or program == "time") { "'{program}'" } else { quoted }
}

// A terminal wouldn't show some characters, or would act on them, so printf makes those. It can't
// make a line break, since the shell drops one from the end of a command's output.
fn quote(word: Str) -> Text {
  var quoted = "", plain = ""
  for character in word.chars {
    text = "{character}"
    if character == '\n' or printf.replace_control_chars(text) == text {
      plain.add(text)
      continue
    }

    if not plain.is_empty() { quoted.add(quote_plain(replace(edit plain, ""))) }
    octal = system.raw_name_bytes(text).map(byte => "\\{Int(byte).to_radix(8, 3)}").join("")
    quoted.add("\"$(printf '{octal}')\"")
  }

  if plain.is_empty() and not quoted.is_empty() { quoted } else { quoted + quote_plain(plain) }
}

// shlex.quote also breaks the quotes at each backslash, which makes a script hard to read.
fn quote_plain(word: Str) -> Text {
  if shlex.quote(word) == word { word } else { "'{word.replace("'", `'\''`)}'" }
}
