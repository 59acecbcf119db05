// Checks that text which looks like shell code passes through a source unchanged, and never runs.
import io
import tabwright { Command, argument_at, compile, fixed, listed_by }
import ../tests/hostile { attacks, hostile_words }
import ../tests/keys { quotes }
import ../tests/shell { Typing, type_lines }

// The first source is passed the word from the description, and prints it as a word and as its
// description. The second is passed what that Tab put on the line, and prints it twice.
fn echoing(name: Str, word: Str) -> Command {
  first = listed_by("printf", [fixed(`%s\t%s`), fixed(word), fixed(word)])
  second = listed_by("printf", [fixed(`%s\n%s`), argument_at(0), argument_at(0)])
  Command { name, arguments: [first, second] }
}

fn complete(folder: Path, words: [Text], setup: Str) {
  var program = Command { name: "tool" }, lines = List<Typing>()
  for at, word in words {
    program.subcommands.push(echoing("{at}", word))
    for quote in quotes {
      lines.push(Typing {
        keys: "tool {at} {quote}\t{quote}\t",
        expected: "[{at}][{word}][{word}]",
      })
    }
  }

  // A program's name is only ever a name, so none of these is found.
  for at, word in attacks {
    program.subcommands.push(Command { name: "run{at}", rest: listed_by(word) })
    lines.push(Typing { keys: "tool run{at} \t", expected: "[run{at}]" })
  }

  _ = type_lines(folder, compile(program).bash_script(), setup, lines)
}

fn main() {
  words = hostile_words()
  io.with_temp_folder(folder => {
    complete(folder, words, "")
    complete(folder, attacks, "LC_ALL=C")
  })
}
