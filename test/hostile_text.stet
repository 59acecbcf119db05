// Checks that text which looks like shell code arrives as it was written, and never runs.
import io
import tabwright { Choice, Command, Option, Value, compile, one_of }
import ../tests/hostile { attacks, hostile_words }
import ../tests/keys { backspace, bind_menu, insert_all, list_all, menu_next, quotes }
import ../tests/shell { Typing, check, run_bash, type_lines }

// Each word is the name of a subcommand and of an option, a choice, and the description of each.
fn tool(words: [Text]) -> Command {
  var program = Command { name: "tool", description: "\n>ran\n", aliases: words }
  for at, word in words {
    description = "{word}\n>ran\n"
    only = Value { choices: [Choice { word, description }] }
    option = Option { names: ["--" + word.replace("=", "") + "x"], description }
    pair = one_of([word + "1z", word + "2z"])
    program.subcommands.extend([
      Command { name: "choice{at}", arguments: [only] },
      Command { name: "attached{at}", options: [Option { names: ["--to"], takes: :value(only) }] },
      Command { name: "name{at}", subcommands: [Command { name: word, description, rest: only }] },
      Command {
        name: "pair{at}",
        options: [Option { names: ["--to"], takes: :value(pair) }],
        arguments: [pair],
      },
      Command { name: "option{at}", options: [option] },
    ])
  }

  program
}

fn typing(words: [Text]) -> List<Typing> {
  var lines = List<Typing>()
  for at, word in words {
    for quote in quotes {
      lines.extend([
        Typing { keys: "tool choice{at} {quote}\t", expected: "[choice{at}][{word}]" },
        Typing {
          keys: "tool attached{at} --to={quote}\t",
          expected: "[attached{at}][--to={word}]",
        },
        // The first Tab inserts the common prefix, and the second has to go on from there.
        Typing { keys: "tool pair{at} {quote}\t2\t", expected: "[pair{at}][{word}2z]" },
        // The second Tab only works if the first one's text is read back as the subcommand.
        Typing { keys: "tool name{at} {quote}\t\t", expected: "[name{at}][{word}][{word}]" },
        Typing {
          keys: "tool option{at} {quote}--\t",
          expected: "[option{at}][--{word.replace("=", "")}x]",
        },
      ])

      // Readline can also insert each candidate in turn, or all of them.
      for lead in ["", "--to="] {
        start = "tool pair{at} {lead}{quote}"
        (first, second) = ("[{lead}{word}1z]", "[{lead}{word}2z]")
        lines.extend([
          Typing { keys: "{start}{menu_next}{menu_next}", expected: "[pair{at}]{second}" },
          Typing { keys: "{start}{insert_all}", expected: "[pair{at}]{first}{second}" },
        ])
      }
    }

    // Readline inserts the only reply to Alt-?, which asks for a list, if the last Tab found
    // nothing.
    lines.push(Typing {
      keys: "tool choice{at} zz\t{backspace}{backspace}{list_all}\t",
      expected: "[choice{at}][{word}]",
    })
  }

  lines
}

fn main() {
  words = hostile_words()
  io.with_temp_folder(folder => {
    for batch in words.chunks(20) {
      _ = type_lines(folder, compile(tool(batch)).bash_script(), bind_menu(), typing(batch))
    }

    // In the C locale, bash quotes whatever isn't ASCII in another way.
    foreign = words.filter(word => not word.bytes.is_ascii())
    _ = type_lines(
      folder,
      compile(tool(foreign)).bash_script(),
      "LC_ALL=C; {bind_menu()}",
      typing(foreign),
    )

    for name in attacks {
      io.save("{folder}/named.bash", compile(Command { name }).bash_script(), durable: false)
      printed = run_bash(folder, "source ./named.bash; complete -p | wc -l; [[ ! -e ran ]]")
      check("loading the script of a program named {name}", printed.trim(), "1")
    }
  })
}
