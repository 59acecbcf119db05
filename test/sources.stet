// Presses Tab in an interactive bash, and checks what's run and what becomes of its output.
import io
import tabwright { Command, Option, anything, compile, fixed, listed_by, option_value }
import ../tests/keys {
  at_cursor, delete_char, delete_word, discard_line, insert_all, to_line_start,
}
import ../tests/kube { kube, pod_lines }
import ../tests/shell { Typing, check, run_bash, type_lines, use_programs, write_program }

// It notes its arguments, and anything that it can read.
const lister = """
  printf '(%s)' "$@" >> ../runs; cat >> ../runs; printf ';' >> ../runs
  cat "../$1"
  """

// `runs` passes on what was run since it was last called.
const setup = """
  {use_programs}; kube() \{ tool "$@"; }; runs() \{ tool "$(< ../runs)"; : >| ../runs; }; : >> ../runs
  NS=dev
  """

// The keys, what the command gets, and what was run.
const lines: List<(Text, Text, Text)> = [
  ("kube logs w\t", "[logs][web]", "(pods);"),
  ("kube logs {insert_all}", "[logs][all][api][db][help][web]", "(pods);"),
  ("kube logs -- {insert_all}", "[logs][--][-x][all][api][db][help][web]", "(pods);"),
  (
    "kube -C 'my dir' --namespace=dev logs -vnhelp a{insert_all}",
    "[-C][my dir][--namespace=dev][logs][-vnhelp][all][api]",
    "(pods)(-C)(my dir)(--ns)(help);",
  ),
  (
    "kube logs web --container=s\t",
    "[logs][web][--container=sidecar]",
    "(containers)(--pod)(web)(s);",
  ),
  ("kube logs -c {insert_all}", "[logs][-c][app][sidecar]", "(containers)();"),
  ("kube \t", "[logs]", ""),
  ("kube logs -\t", "[logs][-]", ""),
  ("kube logs -n \t", "[logs][-n]", ""),
  ("kube logs web \t", "[logs][web][-]", ""),
  ("kube logs --nope \t", "[logs][--nope]", ""),
  ("kube logs --every --container=\t", "[logs][--every][--container=]", ""),
  ("kube logs > w\t", "[logs]", ""),
  (
    "kube -n '$(touch ran)' logs w\t",
    "[-n][$(touch ran)][logs][web]",
    "(pods)(--ns)($(touch ran));",
  ),
  ("kube -n \"$NS\" logs w\t", "[-n][dev][logs][web]", "(pods)(--ns)(dev);"),
  ("kube -n --help logs {insert_all}", "[-n][--help][logs][all][help]", ""),
  // Only what's before the cursor counts.
  (at_cursor("kube logs w| -na", "\t"), "[logs][web][-na]", "(pods);"),
  // The second Tab lists the descriptions.
  ("kube logs \t\t", "[logs]", "(pods);(pods);"),
]

fn complete(folder: Path, program: Command, settings: Str, cases: [(Text, Text, Text)]) -> Text {
  var typing: List<Typing> = [Typing { keys: "runs", expected: "[]" }]
  for at, (keys, expected, runs) in cases {
    typing.push(Typing { keys, expected })
    typing.push(Typing { keys: "runs # for case {at}", expected: "[{runs}]" })
  }

  type_lines(folder, compile(program).bash_script(), "{setup}\n{settings}", typing)
}

fn complete_pods(folder: Path, settings: Str) {
  io.save("{folder}/pods", pod_lines, durable: false)
  io.save("{folder}/containers", "app\nsidecar\n", durable: false)
  screen = complete(folder, kube(), settings, lines)
  has_list = screen.contains("web   (Running)") and screen.contains("all   (Every pod)")
  check("a second Tab lists descriptions", "{has_list}", "true")

  io.save("{folder}/pods", "x y;$(touch ran)\nxz\u{1b}\nx\0\n", durable: false)
  _ = complete(folder, kube(), settings, [("kube logs x\t", "[logs][x y;$(touch ran)]", "(pods);")])
}

// Words that the script can read, and what the command gets for each. HOME is /h.
const exact_words: List<(Text, Text)> = [
  (`'*'\?"[a]"`, "*?[a]"),
  (`'{a,b}'`, "\{a,b}"),
  (`stash@{0}`, "stash@\{0}"),
  (`[a`, "[a"),
  (`"$NS"~1`, "dev~1"),
  (`host:~/a`, "host:~/a"),
  (`1=~/a=~/b`, "1=~/a=~/b"),
  (`~/a`, "/h/a"),
  (`$NS/a`, "dev/a"),
  (`a\!b'!c'"d!"`, "a!b!cd!"),
  (`a!=b`, "a!=b"),
  (`$'\303\251'`, "é"),
]

const inexact_words: List<Text> = [
  "$(touch ran)",
  "\"`touch ran`\"",
  "<(touch ran)",
  "$NS",
  `"${NS}"`,
  "$((1))",
  "*",
  "a?",
  "[ab]",
  `{a,b}`,
  `{1..2}`,
  "~",
  "~root/a",
  "a=~/b",
  "a=b:~",
  "!!",
  `"a!b"`,
]

// Tries each word in each place that a source can be passed it from.
fn complete_expansions(folder: Path) {
  var cases = List<(Text, Text, Text)>()
  for (word, value) in exact_words {
    cases.extend([
      discarded("kube -n {word} logs ", "(pods)(--ns)({value});"),
      discarded("kube logs {word} -c ", "(containers)(--pod)({value})();"),
    ])
  }

  for word in inexact_words {
    for line in [
      "-n {word} logs ",
      "logs {word} -c ",
      "logs {word} --container=",
      "logs -c {word}",
    ] {
      cases.push(discarded("kube {line}", ""))
    }

    // It doesn't matter if the source isn't passed it.
    for line in ["-n {word} -n a logs ", "-n a logs -c {word} ", "logs -n > {word} a "] {
      cases.push(discarded("kube {line}", "(pods)(--ns)(a);"))
    }
  }

  cases.extend([
    discarded("kube --namespace=$NS logs ", ""),
    discarded("kube -vn* logs ", ""),
    discarded("kube logs --container=a*", ""),
    discarded("kube --namespace=~/a logs ", "(pods)(--ns)(~/a);"),
    // The shell expands the ~ of the first, and passes that of the second on.
    ("kube logs -c ~/\t", "[logs][-c][/h/full]", "(containers)(/h/);"),
    ("kube logs --container=~/\t", "[logs][--container=~/short]", "(containers)(~/);"),
    ("set +H\nkube -n a!b logs w\t; set -H", "[-n][a!b][logs][web]", "(pods)(--ns)(a!b);"),
    // The keys after Alt-* delete the line up to `logs`.
    (
      "kube -n $(touch ran) logs {insert_all}{to_line_start}{delete_word.repeat(4)}{delete_char}tool",
      "[logs][all][help]",
      "",
    ),
  ])

  io.save("{folder}/pods", pod_lines, durable: false)
  io.save("{folder}/containers", "/h/full\n~/short\n", durable: false)
  _ = complete(folder, kube(), "HOME=/h", cases)
}

// Presses Tab, and then discards the line.
fn discarded(line: Str, runs: Str) -> (Text, Text, Text) {
  ("{line}\t{discard_line}tool", "[]", copy runs)
}

// The subcommands differ only in one fixed word, and their states mustn't be merged.
fn complete_twins(folder: Path) {
  odd = "'$(>ran)' \u{1}\u{7f}\t*\\"
  twins = ["one", "two"].map(name => {
    Command {
      name,
      rest: listed_by("lister", [fixed(name), fixed(""), option_value("-n", flag: odd)]),
    }
  })

  _ = run_bash(folder, "echo first > one; echo second > two")
  options = [Option { names: ["-n"], takes: :value(anything()) }]
  _ = complete(folder, Command { name: "kube", options, subcommands: twins }, "", [
    ("kube one \t", "[one][first]", "(one)();"),
    ("kube -na two \t", "[-na][two][second]", "(two)()({odd})(a);"),
  ])
}

fn main() {
  io.with_temp_folder(folder => {
    write_program(folder, "lister", lister)
    complete_pods(folder, "")
    complete_pods(folder, "set -u -f -o pipefail; shopt -s nocasematch lastpipe; IFS=01")
    complete_expansions(folder)
    complete_twins(folder)
  })
}
