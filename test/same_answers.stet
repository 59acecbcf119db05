// Checks that the script gives the same answers as the package, for random programs and lines. Each
// shell loads the scripts of several programs, which mustn't disturb each other.
import io
import random { Rng }
import shlex
import tabwright { Answer, Command, Completer, compile }
import ../tests/samples { sample_line, sample_output, sample_program }
import ../tests/shell { check, run_bash }

const shell_count = 50
const lines_per_program = 40

// These would clash if the scripts' own names were made from them carelessly.
const program_names: List<Text> = ["tool", "tool-x", "tool_x", "tool_2dx", "tool__state", "TOOL_"]

// Prints a program's answer on one line, as `show` does. It finds the program's functions by what
// bash would call on Tab. `ask_given` first takes a source's output, and prints just the
// suggestions, each with a tab after it.
const ask_code = """
  set -eu
  for script in ./*.completion; do source "$script"; done
  declare -A prefixes
  while read -r _ _ function program; do prefixes[$program]=$\{function%complete}; done < <(complete -p)

  ask_given() \{
    local -n call=$\{prefixes[$2]}call limit=$\{prefixes[$2]}seconds
    call=(printf %b "$1") limit=60
    local "$\{prefixes[$2]}output=$("$\{prefixes[$2]}run_source")"
    "$\{prefixes[$2]}answer" "$\{@:3}"
    for at in "$\{!suggestions[@]}"; do printf '%s|%s\\t' "$\{suggestions[at]}" "$\{descriptions[at]}"; done
    echo
  }

  ask() \{
    local -n endings=$\{prefixes[$1]}ending call=$\{prefixes[$1]}call limit=$\{prefixes[$1]}seconds
    "$\{prefixes[$1]}answer" "$\{@:2}"
    for at in "$\{!suggestions[@]}"; do printf '[%s|%s]' "$\{suggestions[at]}" "$\{descriptions[at]}"; done
    if (($\{#call[@]})); then printf '(%s)' "$limit" "$\{call[@]}"; fi
    if [[ $path_kind ]]; then printf '%s|%s|%s' "$path_kind" "$path_lead" "$path_prefix"; fi
    for at in $path_endings; do printf '<%s>' "$\{endings[at]}"; done
    echo
  }
  """

fn show(answer: Answer) -> Text {
  var line = answer.suggestions.map(each => "[{each.word}|{each.description}]").join("")
  if answer.source is some(request) {
    line.add("({request.time_limit.float_seconds().to_fixed(6)})({request.program})")
    line.add(request.arguments.map(word => "({word})").join(""))
  }

  if answer.paths is some(request) {
    kind = if request.paths is :folders { "folders" } else { "files" }
    line.add("{kind}|{request.lead}|{request.prefix}")
    if request.paths is :files(endings) { line.add(endings.map(each => "<{each}>").join("")) }
  }

  line
}

// The script leaves a source's words in the order in which they were printed.
fn sort_fields(line: Str) -> Text { line.split('\t').list().sorted().join("\t") }

// A call of `ask`, and what it should print.
data Request { code: Text, expected: Text, has_required: Bool = false }

// Only a required option is suggested along with something else.
fn has_required(answer: Answer) -> Bool {
  options = answer.suggestions.count(each => each.kind == :option)
  options > 0
    and (options < answer.suggestions.size or answer.paths is not none or answer.source is not none)
}

// Where there's a source to run, a second request hands over some output.
fn sample_requests(edit rng: Rng, name: Text, completer: Completer) -> List<Request> {
  (words, partial) = sample_line(edit rng, completer)
  line = ([name, partial] + words).map(word => shlex.quote(word)).join(" ")
  answer = completer.complete(words, partial)
  var requests: List<Request> = [
    Request { code: "ask {line}", expected: show(answer), has_required: has_required(answer) },
  ]
  if answer.source is not none {
    output = sample_output(edit rng)
    given = answer.with_output(output).suggestions
    requests.push(Request {
      code: "ask_given '{output.map(byte => "\\x{byte.hex(2)}").join("")}' {line}",
      expected: sort_fields(given.map(each => "{each.word}|{each.description}\t").join("")),
    })
  }

  requests
}

// Returns the calls of `ask`, once their answers have been found to agree.
fn compare(folder: Path, seed: Int) -> List<Request> {
  var rng = random.new(u64(seed)), requests = List<Request>()
  for at, name in program_names {
    completer = compile(Command { ..sample_program(edit rng), name })
    io.save("{folder}/{at}.completion", completer.bash_script(), durable: false)
    for _ in 0..lines_per_program { requests.append(sample_requests(edit rng, name, completer)) }
  }

  rng.shuffle(edit requests)
  locale = if seed % 2 == 0 { "C" } else { "C.UTF-8" }
  printed = run_bash(
    folder,
    "export LC_ALL={locale}\n{ask_code}\n{requests.map(each => each.code).join("\n")}\n",
  )
  found = printed.lines()
  for at, request in requests {
    line = if request.code.starts_with("ask ") { copy found[at] } else { sort_fields(found[at]) }
    check("seed {seed}: {request.code}", line, request.expected)
  }

  requests.filter(each => each.code.starts_with("ask "))
}

fn main() {
  io.with_temp_folder(folder => {
    var requests = List<Request>()
    for seed in 0..shell_count { requests.append(compare(folder, seed)) }
    answers = requests.map(each => each.expected)

    // Two drivers that never suggested anything would agree too.
    useful = answers.count(line => not line.is_empty() and not line.starts_with("("))
    with_endings = answers.count(line => line.ends_with(">"))
    with_sources = answers.count(line => line.contains("(git)"))
    with_required = requests.count(each => each.has_required)
    Console.print("{answers.size} answers agree, and {useful} of them suggest something")
    check("a third of the answers suggest something", "{useful * 3 >= answers.size}", "true")
    check("some ask for file endings", "{with_endings >= 100}", "true")
    check("many run a source", "{with_sources >= 500}", "true")
    check("some have a required option", "{with_required >= 100}", "true")
  })
}
