// Presses Tab in an interactive bash, and checks what the program gets when the line is entered.
import io
import tabwright { Command, Option, anything, compile, one_of }
import ../tests/keys { at_cursor, discard_line }
import ../tests/shell { Typing, check, to_typing, type_lines }

fn tool() -> Command {
  places = one_of([
    "host:8080", "host:9090", "me@example", "new york", "new delhi", "key=", "Hi!1", "Hi!2",
  ])
  Command {
    name: "tool",
    aliases: ["t"],
    options: [
      Option { names: ["--json"], description: "Print JSON" },
      Option { names: ["--jumbo", "-V"], description: "Print large" },
      Option { names: ["--at", "-v"], takes: :value(places) },
      Option { names: ["-m"], takes: :value(anything()) },
    ],
    exclusive: [["--json", "--jumbo"]],
    subcommands: [Command { name: "build", arguments: [one_of(["app"])] }],
  }
}

// A second program, whose script is loaded into the same shell.
fn other() -> Command {
  Command {
    name: "tool-x",
    options: [Option { names: ["--jam"] }, Option { names: ["--purée"] }],
    exclusive: [["--jam", "--purée"]],
    rest: one_of(["bake"]),
  }
}

const lines: List<(Text, Text)> = [
  ("tool b\t\t", "[build][app]"),
  ("t b\t", "[build]"),
  ("tool-x b\t--j\t", "[bake][--jam]"),
  ("X=1 tool b\t", "[build]"),
  ("true && tool 'bu'\"ild\" \t", "[build][app]"),
  ("tool --json --j\t", "[--json][--j]"),
  ("tool -- --js\t", "[--][--js]"),
  ("tool --at build \t", "[--at][build][build]"),
  ("tool -m '' \t", "[-m][][build]"),
  // Readline breaks words at =, : and @.
  ("tool --at=h\t9\t", "[--at=host:9090]"),
  ("tool --at=host:8080 b\t", "[--at=host:8080][build]"),
  ("tool -vme@e\t", "[-vme@example]"),
  ("tool --at key=\tb\t", "[--at][key=][build]"),
  // A common prefix is inserted, and completion goes on from it.
  ("tool --at n\ty\t", "[--at][new york]"),
  ("tool --at 'n\td\t", "[--at][new delhi]"),
  ("tool --at=\"n\ty\t", "[--at=new york]"),
  ("tool --at 'new 'y\t", "[--at][new york]"),
  // Only what's before the cursor counts.
  (at_cursor("tool --j| --json", "u\t"), "[--jumbo][--json]"),
  (at_cursor(`tool --at "H|" build`, "\t2"), "[--at][Hi!2][build]"),
  // A variable is the user's, even if the script has one of that name.
  ("name=--purée\ntool-x \"$name\" --j\t; unset name", "[--purée][--j]"),
  // An expansion is one word, and a redirection is none. Bash itself calls no completion function
  // after an unquoted backtick.
  ("tool -m \"$(echo \"a b\" ')')\" b\t", "[-m][a b )][build]"),
  ("tool -m \"`echo a`\" -m $\{x+ a}b -m $'c\\\\ d' b\t", "[-m][a][-m][b][-m][c\\ d][build]"),
  ("tool > out 2>>log < /dev/null b\t", "[build]"),
  ("tool -m>out a b\t", "[-m][a][build]"),
  ("tool -m \"5\">out b\t", "[-m][5][build]"),
  ("tool -m \{FD}>out b\t b\t", "[-m][b][build]"),
  ("tool < /dev/nul\t b\t", "[build]"),
  // Readline would add a stray quote to anything that was inserted here.
  ("tool -m $'c\\' d' b\t", "[-m][c' d][b]"),
  // Here it would replace a part of the message too.
  ("tool -m $'c\\\\' b\t", "[-m][c\\][b]"),
  ("tool -m \"$(echo \"it's\")\" b\t", "[-m][it's][b]"),
  // What the user typed isn't run by Tab either.
  ("tool $(>ran) \"`>ran`\" \t\t$(>ran)\t\t{discard_line}tool b\t", "[build]"),
  // $'...' is read like any other quotes. It's how Tab writes an é in the C locale.
  ("tool-x $'--pur\\303\\251e' --j\t", "[--purée][--j]"),
  ("tool-x $'\\055\\x2d' --j\t", "[--][--j]"),
  ("tool --j\t\ts\t", "[--json]"),
  ("tool -V\t-v\th\t8\t", "[-V][-v][host:8080]"),
]

// An optional value has to be attached, so the next word isn't taken for it.
fn complete_optional_value(folder: Path) {
  program = Command {
    name: "tool",
    options: [Option { names: ["--color"], takes: :optional_value(one_of(["always", "never"])) }],
    subcommands: [Command { name: "new" }],
  }

  _ = type_lines(folder, compile(program).bash_script(), "", [
    Typing { keys: "tool --color=n\t", expected: "[--color=never]" },
    Typing { keys: "tool --color n\t", expected: "[--color][new]" },
    Typing { keys: "tool --c\tn\t", expected: "[--color][new]" },
  ])
}

fn main() {
  io.with_temp_folder(folder => complete_optional_value(folder))

  script = compile(tool()).bash_script() + compile(other()).bash_script()
  functions = `t() { tool "$@"; }; tool-x() { tool "$@"; }; `
  typing = to_typing(lines)
  for settings in ["", "set -u -f; shopt -s nocasematch extglob failglob; IFS=1"] {
    io.with_temp_folder(folder => {
      screen = type_lines(folder, script, functions + settings, typing)
      has_list =
        screen.contains("--json   (Print JSON)") and screen.contains("--jumbo  (Print large)")
      check("a second Tab lists descriptions", "{has_list}", "true")
    })
  }
}
