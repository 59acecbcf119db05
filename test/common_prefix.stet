// Presses Tab where several candidates fit. Readline inserts what their replies have in common, and
// that mustn't end in the middle of an escape.
import io
import tabwright { Command, compile, file, one_of }
import ../tests/keys { at_cursor, bind_menu, insert_all, menu_next, quote_marks, quotes, typed }
import ../tests/shell { Typing, run_bash, to_typing, type_lines }

// The characters that mean something to bash or Readline, and two that don't.
const marks = "'\"\\$`!&;|<>()[]\{}*?~#=:@^, aé"
const prefixes: List<Text> = ["x", "", "x y", "x'", "x!", "x\""]

// Tries two choices that first differ at `first` and at each other mark.
fn complete_choices(folder: Path, first: Char, others: [Char]) {
  var program = Command { name: "tool" }, lines = List<Typing>()
  for at, second in others {
    prefix = prefixes[at % prefixes.size]
    wanted = "{prefix}{second}2"
    program.subcommands.push(Command { name: "{at}", rest: one_of(["{prefix}{first}1", wanted]) })
    for quote in quotes {
      lines.extend([
        // A backslash that was left over would quote what's typed next.
        Typing { keys: "tool {at} {quote}\t{quote}''", expected: "[{at}][{prefix}]" },
        Typing {
          keys: "tool {at} {quote}\t{typed(second, quote)}\t",
          expected: "[{at}][{wanted}]",
        },
      ])
    }

    // With the cursor before a closing quote, the rest of the line has to keep its meaning, after
    // Tab or after a menu has gone through both choices and back to their prefix.
    for quote in quote_marks {
      for keys in ["\t", menu_next.repeat(3)] {
        lines.push(Typing {
          keys: at_cursor("tool {at} {quote}|{quote} z", keys),
          expected: "[{at}][{prefix}][z]",
        })
      }
    }
  }

  _ = type_lines(folder, compile(program).bash_script(), bind_menu(), lines)
}

const make_files = """
  mkdir -p work; cd work
  touch 'Report (1).pdf' 'Report [old].pdf' $'line\\n1' $'line\\n2' $'tab\\t' $'tab\\n' $'end1\\n' $'end2\\n'
  touch 'xA(' 'xa[' 'y-(' 'y_[' z 'z(' 'z['
  """

const file_lines: List<(Text, Text)> = [
  ("tool R\t", "[Report ]"),
  ("tool R\t\\(\t", "[Report (1).pdf]"),
  ("tool R\t\t\t\\[\t", "[Report [old].pdf]"),
  ("tool z\t\\[\t", "[z[]"),
  // A name with a control character is written as $'...', which has to be closed.
  ("tool l\t2", "[line\\n2]"),
  ("tool t\t", "[tab]"),
  ("tool e\t2\t", "[end2\\n]"),
  // Readline can be set to take A for a, and - for _, as it looks for what's in common.
  ("tool x\ta\t", "[xa[]"),
  ("tool y\t_\t", "[y_[]"),
  // Readline has other ways to insert them.
  ("tool R{menu_next}", "[Report (1).pdf]"),
  ("tool R{menu_next}{menu_next}", "[Report [old].pdf]"),
  ("tool R{menu_next}{menu_next}{menu_next}", "[Report ]"),
  ("tool R{insert_all}", "[Report (1).pdf][Report [old].pdf]"),
]

fn complete_files(folder: Path, settings: [Str]) {
  _ = run_bash(folder, make_files)
  script = compile(Command { name: "tool", rest: file() }).bash_script()
  _ = type_lines(folder, script, bind_menu(settings), to_typing(file_lines))
}

fn main() {
  io.with_temp_folder(folder => {
    complete_files(folder, [])
    complete_files(folder, ["show-all-if-ambiguous"])
    complete_files(folder, ["completion-ignore-case", "completion-map-case"])

    chars = marks.char_list()
    for at, first in chars { complete_choices(folder, first, chars[at + 1..]) }
  })
}
