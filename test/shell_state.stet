// Checks that all of the shell's state is the same after Tab as before it.
import io
import tabwright { Command, Option, compile, file }
import ../tests/shell { Typing, type_lines }

// `state` prints everything but the variables that change by themselves. Bash only shows the
// value of COMP_WORDBREAKS once it has been read.
const setup = """
  moving='_|BASHPID|BASH_COMMAND|BASH_LINENO|EPOCH.*|HISTCMD|LINENO|PIPESTATUS|S?RANDOM|SECONDS'
  state() \{ declare -p | grep -Ev "^declare \\S+ ($moving)(=|$)"; shopt; set +o; trap; complete -p; }
  mkdir docs; touch docs/\{one,two}; job=; : "$COMP_WORDBREAKS"; [[ ab =~ (a) ]]
  """

const prepare = `: & job=$!; wait $job; state > ../before; test -z last`
const report = `tool $? "$_" "${PIPESTATUS[*]}" $(($! - job)) "$(state | diff ../before -)"`

// Each takes another way through the script.
const requests: List<Text> = [
  "b\t",
  "--\t\t\t",
  "--to=do\t\t\t",
  "'docs/\u{1b}*",
  "> $HOME/\t",
  "$(unknown)\t",
  "--nothing \t",
]

fn main() {
  script = compile(Command {
    name: "tool",
    options: [Option { names: ["--to"], takes: :value(file()) }, Option { names: ["--all"] }],
    subcommands: [Command { name: "build" }],
    rest: file(),
  }).bash_script()

  // Ctrl-U discards the line that was completed.
  lines = requests.map(keys => Typing {
    keys: "{prepare}\ntool {keys}\u{15}{report}",
    expected: "[1][last][1][0][]",
  })

  for settings in ["", "set -u -f; shopt -s nocasematch dotglob; GLOBIGNORE=x"] {
    io.with_temp_folder(folder => { _ = type_lines(folder, script, "{setup}\n{settings}", lines) })
  }
}
