// Completes a word as long as a source may print.
import io
import tabwright { Command, compile, fixed, listed_by }
import ../tests/shell { Typing, check, type_lines }

const quotes: List<Text> = ["", "'", "\""]

// Tab takes a second or two in linear time, and from 20 s to an hour otherwise.
const time_limit = 15s

fn tool() -> Command {
  // The default time limit could be too short on a busy machine.
  var printed = listed_by("cat", [fixed("../output")])
  if edit printed.source is some(source) { source.time_limit = time_limit }
  Command { name: "tool", rest: printed }
}

fn enter_word(folder: Path, word: Str) {
  io.save("{folder}/output", "{word}\n", durable: false)
  setup = `tool() { [[ $# == 1 && $1 == "$(< ../output)" ]]; echo "[$?]" >> "$GOT"; }`
  for quote in quotes {
    started = Clock.monotonic()
    _ = type_lines(folder, compile(tool()).bash_script(), setup, [
      Typing { keys: "tool {quote}\t", expected: "[0]" },
    ])

    took = Clock.monotonic() - started
    check("whether {took} is in time, after tool {quote}", "{took < time_limit}", "true")
  }
}

fn main() {
  io.with_temp_folder(folder => {
    enter_word(folder, List.filled_by(56_000, n => "u{(n + 1).zero_pad(5)}@mail.test").join(","))
    enter_word(folder, "[{List.filled_by(80_000, _ => copy `{"a": "b"}`).join(", ")}]")
  })
}
