// Presses Tab after a ~/, which the shell expands in some places and passes on in others.
import io
import tabwright { Command, Option, compile, file, one_of }
import ../tests/shell { Typing, run_bash, type_lines }

fn complete_keys(folder: Path) {
  options = [
    Option { names: ["--key"], takes: :value(one_of(["~/.ssh/id_rsa", "/home/me/ca.pem"])) },
    Option { names: ["--config"], takes: :value(file()) },
  ]

  _ = run_bash(folder, "mkdir home; touch home/app.toml")
  _ = type_lines(
    folder,
    compile(Command { name: "tool", options }).bash_script(),
    "HOME=/home/me",
    [
      Typing { keys: "tool --key=~/.s\t", expected: "[--key=~/.ssh/id_rsa]" },
      Typing { keys: "tool --key=~/c\t", expected: "[--key=~/c]" },
      Typing { keys: "tool --key ~/c\t", expected: "[--key][/home/me/ca.pem]" },
      Typing { keys: "tool --key ~/.s\t", expected: "[--key][/home/me/.s]" },
      Typing { keys: "HOME=../home\ntool --config=~/a\t", expected: "[--config=~/app.toml]" },
    ],
  )
}

fn main() { io.with_temp_folder(folder => complete_keys(folder)) }
