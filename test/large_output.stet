// Completes from sources that print as many lines, and as long ones, as they may.
import io
import tabwright { Choice, Command, Value, compile, fixed, listed_by }
import ../tests/shell { Wanted, check, time_completion }

const line_count = 20_000

// Each takes a second or two in linear time, and from half a minute to an hour otherwise.
const time_limit = 20s

// Returns how long Tab took.
fn complete(folder: Path, subcommand: Str, wanted: Wanted, reply_count: Int) -> Duration {
  replies = time_completion(folder, "tool {subcommand} ", time_limit, wanted)
  check("the number of replies for {subcommand}", "{replies.count}", "{reply_count}")
  replies.took
}

fn main() {
  choices = List.filled_by(line_count, n => Choice { word: "été-{n}", description: "Créé hier" })
  lines = choices.map(choice => "{choice.word}\t{choice.description}\n").join("")

  // The default time limit could be too short on a busy machine.
  var printed = listed_by("cat", [fixed("output")])
  if edit printed.source is some(source) { source.time_limit = time_limit }
  completer = compile(Command {
    name: "tool",
    subcommands: [
      Command { name: "fixed", rest: Value { choices } },
      Command { name: "listed", rest: printed },
    ],
  })

  io.with_temp_folder(folder => {
    io.save("{folder}/tool.bash", completer.bash_script(), durable: false)
    io.save("{folder}/output", lines, durable: false)
    var from_table = time_limit, from_source = time_limit
    for _ in 0..3 {
      from_table = min(from_table, complete(folder, "fixed", :insertions, line_count))
      from_source = min(from_source, complete(folder, "listed", :insertions, line_count))
    }

    check("whether {from_source} is about {from_table}", "{from_source < from_table * 3}", "true")

    long = "x".repeat(499_998)
    for (output, count) in [
      ("x".repeat(1_000_000), 1),
      ("{long}a\n{long}b\n", 2),
      ("{long}\t{long}\ny", 2),
      ("{long}\n{lines}", line_count + 1),
    ] {
      io.save("{folder}/output", output, durable: false)
      for wanted in Wanted.all { _ = complete(folder, "listed", wanted, count) }
      direct = completer.complete(["listed"], "").with_output(output)
      check("the direct answer's size", "{direct.suggestions.size}", "{count}")
    }
  })
}
