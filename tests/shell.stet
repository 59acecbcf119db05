// Runs a real bash, for the scripts in test/.
import exec
import io
import shlex

pub data Mismatch { report: Text }

pub Mismatch is Shown {
  fn text(self) -> Text { @report }
}

pub fn check(what: Str, found: Str, expected: Str) {
  if found != expected {
    Console.print("{what}\n   found: {found}\nexpected: {expected}")
    fail Mismatch { report: "bash didn't do what was expected" }
  }
}

// Runs the code in the folder, and returns what it printed. It must print no errors.
pub fn run_bash(folder: Path, code: Str) -> Text {
  io.save("{folder}/run.bash", code, durable: false)
  command = exec.any_command(["bash", "-c", `cd "$1" && source ./run.bash`, "bash", "{folder}"])
  result = exec.run(command, timeout: 120s)
  check("bash's errors", result.error.utf8_lossy(), "")
  check("bash's exit code", "{result.code()}", "0")
  result.unchecked_output.utf8_lossy()
}

// What to press at a prompt, and the arguments that `tool` should then get, each in brackets
// and with \n for a line break. Where the rules allow other answers too, those are the
// alternatives.
pub data Typing { keys: Text, expected: Text, alternatives: List<Text> = [] }

pub fn to_typing(pairs: [(Text, Text)]) -> List<Typing> {
  pairs.map(((keys, expected)) => Typing { keys, expected })
}

// Loads the script in an interactive bash, in the folder's subfolder `work`. It types `setup`, and
// then each line of keys and Enter. Returns all that the screen showed.
//
// The tests' hostile text tries to create a file named `ran`, so this checks that there's none. It
// also checks that Tab left the shell's variables and settings alone. Bash only controls jobs
// if it has a terminal.
pub fn type_lines(
  folder: Path,
  script: Str,
  setup: Str,
  lines: [Typing],
  has_terminal: Bool = false,
  locale_variables: Str = "LC_ALL=C.UTF-8",
) -> Text {
  io.make_folders("{folder}/work", durable: false)
  io.save("{folder}/tool.bash", script, durable: false)
  prelude = `tool() { { printf '[%s]' "${@//$'\n'/\\n}"; echo; } >> "$GOT"; }; source ../tool.bash`
  keys = lines.map(line => "{line.keys}\n").join("")
  snapshot = `{ compgen -v | grep '^[a-z]'; shopt; set +o; declare -p IFS LC_ALL 2>&1; } > "$GOT"`
  session = "{prelude}\n{setup}\n{snapshot}.before\n{keys}{snapshot}.after\nexit\n"
  io.save("{folder}/keys", session, durable: false)

  bash = if has_terminal { "script -qc 'exec bash --norc -i' /dev/null" } else { "bash --norc -i" }
  got = run_bash(folder, """
    : > got
    cd work
    env -i PATH="$PATH" HOME="$PWD" TERM=dumb COLUMNS=100 {locale_variables} INPUTRC=/dev/null \\
      GOT="$PWD/../got" HISTFILE= {bash} < ../keys &> ../screen
    cat ../got
    """)

  found = got.lines()
  for at, line in lines {
    words = found.get(at) else "nothing"
    if not line.alternatives.any(each => each == words) {
      check("typing {line.keys}", words, line.expected)
    }
  }

  check("whether hostile text ran", "{io.exists("{folder}/work/ran")}", "false")
  check("what Tab changed", run_bash(folder, "diff got.before got.after || true"), "")
  screen = io.read("{folder}/screen").utf8_lossy()
  check("errors", screen.lines().filter(is_bash_error).join("\n"), "")
  screen
}

// What Readline asks a completion for, and its number in COMP_TYPE.
pub table Wanted | code: Int {
  insertions     | 9
  listing        | 63
}

pub data Replies { count: Int, first: Text, took: Duration }

// Calls the completion in the folder's tool.bash as bash would at the end of the line, but with no
// Readline, and checks that it's in time.
pub fn time_completion(
  folder: Path,
  line: Str,
  time_limit: Duration,
  wanted: Wanted = :insertions,
) -> Replies {
  last_word = line.cut_last(' ').1 else panic("a space follows the program's name")
  started = Clock.monotonic()
  printed = run_bash(folder, """
    source ./tool.bash
    LC_ALL=C.UTF-8 COMP_LINE={shlex.quote(line)} COMP_TYPE={wanted.code}
    COMP_POINT=$\{#COMP_LINE}
    _tabwright_tool__complete tool {shlex.quote(last_word)}
    printf '%s %s' "$\{#COMPREPLY[@]}" "$\{COMPREPLY[0]}"
    """)

  took = Clock.monotonic() - started
  check("whether {took} is in time", "{took < time_limit}", "true")
  (count, first) = printed.cut(' ')
  Replies {
    count: count.to_int() else panic("bash printed a count"),
    first: first else panic("bash printed a space"),
    took,
  }
}

// Each lowercase word in a script. A user's variable may have any of them as its name.
pub fn lowercase_words(script: Str) -> List<Text> {
  others = ascii_set_where(byte => byte is not 'a'..='z' | '_')
  Set.of(script.split_in(others).map(word => copy word))
    .keys()
    .filter(word => not word.is_empty() and not word.starts_with("_"))
}

// Writes a bash program into the folder's subfolder `bin`, which `use_programs` adds to the PATH.
pub fn write_program(folder: Path, name: Str, code: Str) {
  io.make_folders("{folder}/bin", durable: false)
  io.save("{folder}/bin/{name}", "#!/usr/bin/env bash\n{code}\n", durable: false)
  _ = run_bash(folder, "chmod +x bin/{name}")
}

pub const use_programs = `PATH=$PWD/../bin:$PATH`

// With no terminal, bash always complains about job control as it starts.
fn is_bash_error(line: Str) -> Bool {
  line.contains("bash: ")
    and not line.contains("job control")
    and not line.contains("process group")
}
