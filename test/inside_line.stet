// Presses Tab with the cursor inside the line. Readline may write over some of what follows, which
// has to keep its meaning.
import io
import tabwright { Command, compile, file }
import ../tests/shell { Typing, run_bash, type_lines }

// Types the line, goes back to its | by Ctrl-B, and presses the keys there.
fn at_cursor(line: Str, keys: Str) -> Text {
  (before, rest) = line.cut('|')
  after = rest else panic("the line has a cursor")
  "{before}{after}{"\u{2}".repeat(after.char_count())}{keys}"
}

const make_files = """
  mkdir -p work; cd work
  touch "it's.txt" 'x$(>ran) #' 'Hi!.txt' Makefile
  """

const skipping_lines: List<(Text, Text)> = [
  ("tool 'it|' 'x$(>ran) #'", "[it's.txt][x$(>ran) #]"),
  (`tool "Hi|" b`, "[Hi!.txt][b]"),
  ("tool Make|file", "[Makefile]"),
]

fn complete_files(folder: Path) {
  _ = run_bash(folder, make_files)
  script = compile(Command { name: "tool", rest: file() }).bash_script()
  lines = skipping_lines.map(((line, expected)) => Typing { keys: at_cursor(line, "\t"), expected })
  _ = type_lines(folder, script, "bind 'set skip-completed-text on'", lines)
}

fn main() { io.with_temp_folder(folder => complete_files(folder)) }
