// Completes from sources that print as many lines, and as long ones, as they may.
import io
import tabwright { Choice, Command, Value, compile, fixed, listed_by }
import ../tests/shell { check, run_bash }

const line_count = 20_000

// Each takes a second or two in linear time, and from half a minute to an hour otherwise.
const time_limit = 20s

// Returns how long Tab took. Type 9 inserts, and type 63 lists.
fn complete(folder: Path, subcommand: Str, kind: Int, reply_count: Int) -> Duration {
  started = Clock.monotonic()
  found = run_bash(folder, """
    source ./tool.bash
    LC_ALL=C.UTF-8 COMP_LINE='tool {subcommand} ' COMP_TYPE={kind}
    COMP_POINT=$\{#COMP_LINE}
    _tabwright_tool__complete tool ''
    echo "$\{#COMPREPLY[@]}"
    """)

  took = Clock.monotonic() - started
  check("the number of replies for {subcommand}", found.trim(), "{reply_count}")
  check("whether {took} is in time", "{took < time_limit}", "true")
  took
}

fn main() {
  choices = List.filled_by(line_count, n => Choice { word: "été-{n}", description: "Créé hier" })
  lines = choices.map(choice => "{choice.word}\t{choice.description}\n").join("")

  // The default time limit could be too short on a busy machine.
  var printed = listed_by("cat", [fixed("output")])
  if edit printed.source is some(source) { source.time_limit = time_limit }
  completer = compile(Command {
    name: "tool",
    subcommands: [
      Command { name: "fixed", rest: Value { choices } },
      Command { name: "listed", rest: printed },
    ],
  })

  io.with_temp_folder(folder => {
    io.save("{folder}/tool.bash", completer.bash_script(), durable: false)
    io.save("{folder}/output", lines, durable: false)
    var from_table = time_limit, from_source = time_limit
    for _ in 0..3 {
      from_table = min(from_table, complete(folder, "fixed", 9, line_count))
      from_source = min(from_source, complete(folder, "listed", 9, line_count))
    }

    check("whether {from_source} is about {from_table}", "{from_source < from_table * 3}", "true")

    long = "x".repeat(499_998)
    for (output, count) in [
      ("x".repeat(1_000_000), 1),
      ("{long}a\n{long}b\n", 2),
      ("{long}\t{long}\ny", 2),
      ("{long}\n{lines}", line_count + 1),
    ] {
      io.save("{folder}/output", output, durable: false)
      for kind in [9, 63] { _ = complete(folder, "listed", kind, count) }
      direct = completer.complete(["listed"], "").with_output(output)
      check("the direct answer's size", "{direct.suggestions.size}", "{count}")
    }
  })
}
