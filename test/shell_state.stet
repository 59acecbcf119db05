// Checks that all of the shell's state is the same after Tab as before it.
import io
import tabwright { Command, Option, compile, file, fixed, listed_by }
import ../tests/keys { discard_line, insert_all }
import ../tests/shell { Typing, lowercase_words, type_lines, use_programs, write_program }

// `state` prints everything but the variables that change by themselves. Bash only shows the
// value of COMP_WORDBREAKS once it has been read.
const setup = """
  moving='_|BASHPID|BASH_COMMAND|BASH_LINENO|EPOCH.*|HISTCMD|LINENO|PIPESTATUS|S?RANDOM|SECONDS'
  state() \{ declare -p | grep -Ev "^declare \\S+ ($moving)(=|$)"; shopt; set +o; trap; complete -p; }
  mkdir docs; touch docs/\{one,two}; job=; : "$COMP_WORDBREAKS"; [[ ab =~ (a) ]]
  """

const prepare = `: & job=$!; wait $job; state > ../before; test -z last`
const report = `tool $? "$_" "${PIPESTATUS[*]}" $(($! - job)) "$(state | diff ../before -)"`

// Each takes another way through the script.
const requests: List<Text> = [
  "b\t",
  "--\t\t\t",
  "--to=do\t\t\t",
  "'docs/{insert_all}",
  "> $HOME/\t",
  "$(unknown)\t",
  "--nothing \t",
  "build \t\t",
  "build a \t",
]

// A source has to get what the same program would get at the prompt, even if the user exports a
// variable with the name of one of the script's. So this tries every word that the script has.
fn compare_environments(folder: Path, settings: Str) {
  script =
    compile(Command { name: "tool", rest: listed_by("lister", [fixed("on-tab")]) }).bash_script()
  exports = lowercase_words(script).map(name => "{name}=mine")
  write_program(folder, "lister", `{ pwd; env | sort; } > "$GOT.$1"; echo web`)
  start = "{use_programs}; export {exports.join(" ")} IFS TMOUT=600 SHELLOPTS BASHOPTS; {settings}"
  _ = type_lines(folder, script, start, [
    Typing { keys: "tool \t", expected: "[web]" },
    Typing { keys: `lister typed; tool "$(diff "$GOT.typed" "$GOT.on-tab")"`, expected: "[]" },
  ])
}

fn main() {
  for settings in ["", "set -a -u -f; shopt -s nocasematch; mkdir docs; cd docs"] {
    io.with_temp_folder(folder => compare_environments(folder, settings))
  }

  script = compile(Command {
    name: "tool",
    options: [Option { names: ["--to"], takes: :value(file()) }, Option { names: ["--all"] }],
    subcommands: [Command { name: "build", arguments: [listed_by("ls"), listed_by("false")] }],
    rest: file(),
  }).bash_script()

  lines = requests.map(keys => Typing {
    keys: "{prepare}\ntool {keys}{discard_line}{report}",
    expected: "[1][last][1][0][]",
  })

  for settings in ["", "set -u -f; shopt -s nocasematch dotglob; GLOBIGNORE=x"] {
    io.with_temp_folder(folder => { _ = type_lines(folder, script, "{setup}\n{settings}", lines) })
  }
}
