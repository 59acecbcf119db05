// Presses Tab after a ~/, which the shell expands in some places and passes on in others.
import io
import tabwright { Command, Option, Value, compile, file, fixed, listed_by, one_of }
import ../tests/keys { insert_all }
import ../tests/shell { Typing, run_bash, type_lines }

fn complete_keys(folder: Path) {
  options = [
    Option { names: ["--key"], takes: :value(one_of(["~/.ssh/id_rsa", "/home/me/ca.pem"])) },
    Option { names: ["--config"], takes: :value(file()) },
  ]

  _ = run_bash(folder, "mkdir home; touch home/app.toml")
  _ = type_lines(
    folder,
    compile(Command { name: "tool", options }).bash_script(),
    "HOME=/home/me",
    [
      Typing { keys: "tool --key=~/.s\t", expected: "[--key=~/.ssh/id_rsa]" },
      Typing { keys: "tool --key=~/c\t", expected: "[--key=~/c]" },
      Typing { keys: "tool --key ~/c\t", expected: "[--key][/home/me/ca.pem]" },
      Typing { keys: "tool --key ~/.s\t", expected: "[--key][/home/me/.s]" },
      Typing { keys: "HOME=../home\ntool --config=~/a\t", expected: "[--config=~/app.toml]" },
    ],
  )
}

// What may come before the ~/ in a word. Some make it look like an assignment, and some only
// nearly.
const leads: List<Text> = [
  "",
  "--to=",
  "-t=",
  "--to=k=",
  "-tk=",
  "k=",
  "_K1=",
  "k+=",
  "k[1]=",
  "k.l=",
  "k-l=",
  "1k=",
  "k=l=",
  "'k'=",
  "k'='",
  `k\=`,
  "k=~/l=",
  "--to=~/l=",
]

// Each word is offered with the ~ and with the home folder, so the wrong reading finds one too.
fn offering(kind: Str, start: Str) -> Command {
  (tilde, home) = (start.replace("/h/", "~/"), start.replace("~/", "/h/"))
  words = Set.of([tilde + "1", start + "2", home + "3"]).keys()
  values = words.map(word => copy word.trim_prefix("--to=").trim_prefix("-t=").trim_prefix("-t"))
  value: Value = match kind {
    "source" => listed_by("printf", [fixed(`%s\n`)] + values.map(word => fixed(word)))
    else => one_of(values.map(word => word[..]))
  }

  options = [Option { names: ["-t", "--to"], takes: :value(value) }]
  if kind == "subcommand" and not start.starts_with("-") {
    Command { name: "tool", subcommands: words.map(name => Command { name }) }
  } else {
    Command { name: "tool", options, rest: value }
  }
}

// Bash itself says what the command would get for each word. Alt-* then has to insert just what
// the direct answer suggests for that.
fn compare_with_direct_answers(folder: Path, settings: Str) {
  setup = "HOME=/h; {settings}"
  code = leads.map(lead => "printf '%s\\n' {lead}~/a").join("\n")
  starts = run_bash(folder, "{setup}\n{code}").lines().map(line => copy line)

  for kind in ["choice", "source", "subcommand"] {
    var program = Command { name: "tool" }, lines = List<Typing>()
    for at, lead in leads {
      command = offering(kind, starts[at])
      asked = compile(command).complete([], starts[at])
      answer = asked.with_output(asked.source.map(each => each.arguments[1..].join("\n")) else "")

      program.subcommands.push(Command { ..command, name: "{at}" })
      lines.push(Typing {
        keys: "tool {at} {lead}~/a{insert_all}",
        expected: "[{at}]{answer.words().map(word => "[{word}]").join("")}",
      })
    }

    _ = type_lines(folder, compile(program).bash_script(), setup, lines)
  }
}

fn main() {
  io.with_temp_folder(folder => {
    for settings in ["", "set -o posix"] { compare_with_direct_answers(folder, settings) }
    complete_keys(folder)
  })
}
