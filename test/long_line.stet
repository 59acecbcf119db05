// Completes at the end of a line as long as Alt-* leaves in a large folder.
import io
import tabwright { Command, Option, compile, file }
import ../tests/shell { check, time_completion }

const word_count = 2500

// The line takes a few seconds if it's read in linear time, and over a minute otherwise.
const time_limit = 30s

fn complete_after(folder: Path, words: Str) {
  replies = time_completion(folder, "tool --json {words} --j", time_limit)
  check("the reply after {words.first_chars(30)}…", replies.first, "--jam")
  check("the number of replies", "{replies.count}", "1")
}

fn main() {
  options = [Option { names: ["--json"] }, Option { names: ["--jam"] }]
  script = compile(Command { name: "tool", options, rest: file() }).bash_script()
  io.with_temp_folder(folder => {
    io.save("{folder}/tool.bash", script, durable: false)
    names = List.filled_by(word_count, n => "été-photo-{n}.jpeg")
    complete_after(folder, names.join(" "))
    complete_after(folder, "'{names.join(" ")}' $HOME/")
    for (before, after) in [("$HOME/", ""), ("$'", "'"), ("\"$(", ")\""), (">", "")] {
      complete_after(folder, names.map(name => before + name + after).join(" "))
    }
  })
}
