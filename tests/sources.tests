import tabwright {
  Command, Option, Suggestion, anything, argument_at, compile, listed_by, option_value,
}
import ./helpers { ask, offered }
import ./kube { kube, pod_lines }

// What would be run, with each argument in brackets.
fn run_by(program: Command, line: Str) -> Text {
  request = ask(program, line).source else return "nothing"
  request.program + request.arguments.map(word => "[{word}]").join("")
}

test "the answer names the program, and leaves out what the line hasn't given" {
  expect run_by(kube(), "logs ") == "lister[pods]"
  expect ask(kube(), "logs ").source?.time_limit == 2s
  expect run_by(kube(), "logs -c ") == "lister[containers][]"
  expect run_by(kube(), "logs web --container=s") == "lister[containers][--pod][web][s]"
}

test "an option's last value is passed, in any form and under any name" {
  words: List<Text> = ["-C", "my dir", "--namespace=dev", "logs", "-vnhelp"]
  expect compile(kube()).complete(words, "a").source?.arguments
    == ["pods", "-C", "my dir", "--ns", "help"]

  given = each("-n b", "-nb", "-n=b", "-vn b", "--namespace b", "--namespace=b")
  expect run_by(kube(), "-n a {given} logs -- ") == "lister[pods][--ns][b]"
  expect run_by(kube(), "-n a logs --namespace= ") == "lister[pods][--ns][]"
}

test "nothing is run where the value can't come next" {
  line = each("", "logs -", "logs -n ", "logs web ", "logs --nope ", "logs --every --container=")
  expect run_by(kube(), line) == "nothing"
}

test "nothing is run with a word from the line that begins with a dash" {
  expect run_by(kube(), each("-n --help logs ", "-n- logs ", "logs - -c ", "logs -c -"))
    == "nothing"
  expect offered(kube(), "-n --help logs ") == "help all"
  expect run_by(kube(), each("-n --help -n a logs ", "-n a logs -- -")) == "lister[pods][--ns][a]"
}

// The program and `inner` each have an -x of their own.
fn nested() -> Command {
  lister = listed_by("ls", [option_value("-x"), argument_at(1)])
  x = Option { names: ["-x"], takes: :optional_value(anything()) }
  inner = Command { name: "inner", options: [x], rest: lister }
  Command {
    name: "tool",
    options: [
      Option { names: ["--to"], takes: :value(lister), is_inherited: true, is_repeatable: true },
      x,
    ],
    subcommands: [inner, Command { name: "plain", rest: lister }],
  }
}

test "an option's name is looked up from the command that declares the source" {
  expect run_by(nested(), "-x1 plain ") == "ls[1]"
  expect run_by(nested(), "-x1 inner ") == "ls"
  expect run_by(nested(), "-x1 inner -x2 ") == "ls[2]"
  expect run_by(nested(), "-x1 inner -x2 --to ") == "ls[1]"
}

test "an option without its optional value keeps the one that it had" {
  expect run_by(nested(), "-x1 -x plain ") == "ls[1]"
}

test "an argument is one of the command being typed, and never an option's value or the marker" {
  expect run_by(nested(), "inner a --to b c --to=") == "ls[c]"
  expect run_by(nested(), "inner a -- b c") == "ls[b]"
  expect run_by(nested(), "inner a b") == "ls"
}

fn listed(line: Str, output: [u8]) -> List<Text> { ask(kube(), line).with_output(output).words() }

test "a source's words join the fixed choices, and follow their rules" {
  expect ask(kube(), "logs ").with_output(pod_lines).suggestions == [
    Suggestion { word: "help", description: "", kind: :subcommand },
    Suggestion { word: "all", description: "Every pod", kind: :value },
    Suggestion { word: "api", description: "", kind: :value },
    Suggestion { word: "db", description: "", kind: :value },
    Suggestion { word: "web", description: "Running", kind: :value },
  ]

  after_marker = ask(kube(), "logs -- ").with_output(pod_lines)
  expect after_marker.words() == ["-x", "all", "api", "db", "help", "web"]
  expect after_marker.suggestions.all(each => each.kind == :value)
  expect listed("--namespace=dev logs -vnhelp a", pod_lines) == ["all", "api"]
  expect listed("logs web --container=s", "app\nsidecar\n") == ["--container=sidecar"]
  expect listed("logs -c ", "app\nsidecar\n") == ["app", "sidecar"]
}

test "output is ignored where no source would run" {
  expect listed("-n --help logs ", pod_lines) == ["help", "all"]
  expect listed("logs --every --container=", pod_lines) == []
}

test "a line is skipped if its word couldn't be a fixed choice" {
  bad = each("", "\tabout", "x\u{1b}", "x\0y", "x\r", "x\u{9b}", "x\u{202e}")
  expect listed("logs -c ", "{bad}\nx y;$(touch ran)") == ["x y;$(touch ran)"]
  expect listed("logs -c ", ['x', 0xff, '\n', 'y']) == ["y"]
}

test "a description is made printable, or left out if it isn't text" {
  found = ask(kube(), "logs -c ").with_output(concat(["a\tb\tc\u{1b}\r\nd\te", [0xff]]))
  expect found.suggestions.map(each => each.description) == ["b c  ", ""]
}

test "none of the output is used if it's over 1,000,000 bytes" {
  full = "web" + "\n".repeat(999_997)
  expect listed("logs ", full) == ["help", "all", "web"]
  expect listed("logs ", full + "\n") == ["help", "all"]
}
