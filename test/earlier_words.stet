// Readline has its own idea of where the current word starts, and earlier quotes can mislead it.
// Whatever comes before, Tab has to complete that word or else leave the line alone.
import io
import tabwright { Command, Option, anything, compile, one_of }
import ../tests/keys { at_cursor, quotes }
import ../tests/kube { pod_tool }
import ../tests/shell { Typing, type_lines, use_programs, write_program }

const choice = "x $(>ran)"

// Words that Readline can follow, and what the program gets for each.
const clear_words: List<(Text, Text)> = [
  (`"it's"`, "it's"),
  (`'"'`, `"`),
  (`'a\'`, `a\`),
  (`it\'s`, "it's"),
  (`$'a\\ \047'`, `a\ '`),
  (`"$(echo a)"`, "a"),
  (`$(echo "it's")`, "it's"),
  (`"$(echo "'a'")"`, "'a'"),
]

// Words that mislead it.
const misleading_words: List<(Text, Text)> = [
  (`$'it\'s'`, "it's"),
  (`"$(echo "it's")"`, "it's"),
  (`"$(echo '"')"`, `"`),
  (`"${none-"it's"}"`, "it's"),
  ("\"`echo \"it's\"`\"", "it's"),
]

// `via` stands for a command such as sudo, whose completion calls the script with other arguments.
const setup = """
  via() \{ "$@"; }
  complete_via() \{ local COMP_LINE=$\{COMP_LINE#via } COMP_POINT=$((COMP_POINT - 4)); $function tool = =; }
  read -r _ _ function _ <<< "$(complete -p tool)"; complete -F complete_via via
  """

// Types the start, and then presses Tab after an x inside each kind of quotes.
fn in_each_quote(start: Str, expected: Str) -> List<Typing> {
  quotes.map(quote => Typing { keys: at_cursor("{start} {quote}x|{quote}", "\t"), expected })
}

// A source's output and nocasematch each take another way through the script, which still has to
// see that there's a wrapper.
fn run_source_through_wrapper(folder: Path, settings: Str) {
  write_program(folder, "lister", "echo run >> ../runs; echo my pod")
  start = "{setup}\n{use_programs}; : > ../runs; {settings}"
  _ = type_lines(folder, compile(pod_tool()).bash_script(), start, [
    Typing { keys: "via tool --pod m\t", expected: "[--pod][my pod]" },
    Typing { keys: "tool $(< ../runs)", expected: "[run]" },
    Typing { keys: "via tool --pod M\t", expected: "[--pod][M]" },
  ])
}

fn main() {
  var lines = List<Typing>()
  for command in ["tool", "via tool"] {
    for (word, value) in clear_words {
      lines.append(in_each_quote("{command} -m {word}", "[-m][{value}][{choice}]"))
    }

    for (word, value) in misleading_words {
      lines.append(in_each_quote("{command} -m {word}", "[-m][{value}][x]"))
    }
  }

  // Bash doesn't show the script what comes before the program's name.
  for (word, _) in clear_words { lines.append(in_each_quote("X={word} tool", "[{choice}]")) }
  for (word, _) in misleading_words { lines.append(in_each_quote("X={word} tool", "[x]")) }

  // This one only misleads Readline about a word outside quotes, which a wrapper can't tell apart.
  lines.extend([
    Typing { keys: "tool -m $'a\\\\' x\t", expected: `[-m][a\][x]` },
    Typing { keys: "tool -m $'a\\\\' 'x\t", expected: "[-m][a\\][{choice}]" },
    Typing { keys: "tool -m $'a\\\\' \"x\t", expected: "[-m][a\\][{choice}]" },
  ])

  lines.append(in_each_quote(`via tool -m $'a\\'`, `[-m][a\][x]`))
  lines.append(in_each_quote(`X=$'a\\' tool`, "[x]"))

  program = Command {
    name: "tool",
    options: [Option { names: ["-m"], takes: :value(anything()) }],
    rest: one_of([choice]),
  }

  io.with_temp_folder(folder => {
    _ = type_lines(folder, compile(program).bash_script(), setup, lines)
    for settings in ["", "shopt -s nocasematch"] { run_source_through_wrapper(folder, settings) }
  })
}
