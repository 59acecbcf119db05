// Checks that the script gives the same answers as the package, for random programs and lines.
import io
import random
import shlex
import tabwright { Answer, compile }
import ../tests/samples { sample_line, sample_program }
import ../tests/shell { check, run_bash }

const program_count = 300
const lines_per_program = 40

// Prints an answer on one line, as `show` does.
const ask_code = """
  set -eu
  source ./tool.bash
  ask() \{
    _tabwright_tool__answer "$@"
    for at in "$\{!suggestions[@]}"; do printf '[%s|%s]' "$\{suggestions[at]}" "$\{descriptions[at]}"; done
    if [[ $path_kind ]]; then printf '%s|%s|%s' "$path_kind" "$path_lead" "$path_prefix"; fi
    echo
  }
  """

fn show(answer: Answer) -> Text {
  var line = answer.suggestions.map(each => "[{each.word}|{each.description}]").join("")
  if answer.paths is some(request) {
    kind = if request.paths is :folders { "folders" } else { "files" }
    line.add("{kind}|{request.lead}|{request.prefix}")
  }

  line
}

// Returns how many of the answers suggested something.
fn compare(folder: Path, seed: Int) -> Int {
  var rng = random.new(u64(seed))
  completer = compile(sample_program(edit rng))
  io.save("{folder}/tool.bash", completer.bash_script(), durable: false)

  var requests = List<Text>(), expected = List<Text>()
  for _ in 0..lines_per_program {
    (words, partial) = sample_line(edit rng, completer)
    requests.push("ask " + ([partial] + words).map(word => shlex.quote(word)).join(" "))
    expected.push(show(completer.complete(words, partial)))
  }

  printed = run_bash(folder, "{ask_code}\n{requests.join("\n")}\n")
  found = printed.lines()
  for at, request in requests { check("seed {seed}: {request}", found[at], expected[at]) }
  expected.count(line => not line.is_empty())
}

fn main() {
  io.with_temp_folder(folder => {
    var useful = 0
    for seed in 0..program_count { useful += compare(folder, seed) }

    // Two drivers that never suggested anything would agree too.
    total = program_count * lines_per_program
    Console.print("{total} answers agree, and {useful} of them suggest something")
    check("a third of the answers suggest something", "{useful * 3 >= total}", "true")
  })
}
