// Completes a word as long as a source may print.
import io
import random
import tabwright { Command, compile, fixed, listed_by }
import ../tests/keys { quotes }
import ../tests/shell { Typing, type_lines }

// Tab takes a second or two in linear time, and from 20 s to an hour otherwise.
const time_limit = 15s

// Only Tab is timed, since bash itself may take longer to run such a line.
const setup = """
  timed() \{ SECONDS=0; _tabwright_tool__complete "$@"; TOOK=$SECONDS; }; complete -F timed tool
  tool() \{
    [[ $# == 1 && $1 == "$(< ../word)" ]] && printf '[same]' || printf '[changed]'
    ((TOOK < {time_limit.seconds()})) && echo '[in time]' || echo "[$TOOK s]"
  } >> "$GOT"
  """

fn tool() -> Command {
  // The default time limit could be too short on a busy machine.
  var printed = listed_by("cat", [fixed("../output")])
  if edit printed.source is some(source) { source.time_limit = time_limit }
  Command { name: "tool", rest: printed }
}

// Random characters, as many as fit in a source's output along with a short word.
fn sample_text(alphabet: Str) -> Text {
  var rng = random.new(1), text = ""
  chars = alphabet.char_list()
  while text.size < 999_990 { text.push_char(chars[rng.below(chars.size)]) }
  text
}

fn enter_word(folder: Path, word: Str, description: Str = "") {
  io.save("{folder}/word", word, durable: false)
  io.save("{folder}/output", "{word}\t{description}\n", durable: false)
  lines = quotes.map(quote => Typing { keys: "tool {quote}\t", expected: "[same][in time]" })

  _ = type_lines(folder, compile(tool()).bash_script(), setup, lines)
}

fn main() {
  ascii = List.filled_by(95, n => "{Char(u8(32 + n))}").join("")
  io.with_temp_folder(folder => {
    // Bash is slower where there's more than ASCII, and writes the unassigned \u{378} in octal.
    enter_word(folder, "x" + sample_text("{ascii}é中"))
    enter_word(folder, "x" + sample_text("'\\\u{378}"))
    enter_word(folder, "x", sample_text("a\t\r\u{85}\u{202e}é"))

    enter_word(folder, List.filled_by(56_000, n => "u{(n + 1).zero_pad(5)}@mail.test").join(","))
    enter_word(folder, "[{List.filled_by(80_000, _ => copy `{"a": "b"}`).join(", ")}]")
  })
}
