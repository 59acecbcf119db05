// Describes a small deployment tool, and prints its completion script.
import tabwright {
  Choice, Command, Option, Value, anything, file, fixed, folder, listed_by, one_of, option_value,
}

fn ship() -> Command {
  targets = Value {
    choices: [
      Choice { word: "staging", description: "A copy to try things on" },
      Choice { word: "production", description: "What customers see" },
    ],
  }

  // On Tab, git lists the branches of the repository that -C names, or else of the current one.
  branches = listed_by("git", [
    option_value("-C", flag: "-C"),
    fixed("for-each-ref"),
    fixed("--format=%(refname:short)%09%(subject)"),
    fixed("refs/heads"),
  ])

  deploy = Command {
    name: "deploy",
    description: "Send files to a target",
    options: [
      Option { names: ["-b", "--branch"], description: "What to send", takes: :value(branches) },
      Option { names: ["-m", "--message"], description: "Say why", takes: :value(anything()) },
      Option { names: ["-n", "--dry-run"], description: "Only show what would change" },
      Option { names: ["-f", "--force"], description: "Skip the checks" },
    ],
    exclusive: [["--dry-run", "--force"]],
    arguments: [targets],
    rest: file(),
  }

  logs = Command {
    name: "logs",
    description: "Read a target's logs",
    subcommands: [
      Command { name: "show", description: "Print the latest lines", arguments: [targets] },
      Command {
        name: "follow",
        aliases: ["tail"],
        description: "Keep printing",
        arguments: [targets],
      },
      Command {
        name: "save",
        description: "Copy them to a folder",
        arguments: [targets, folder()],
      },
    ],
  }

  Command {
    name: "ship",
    options: [
      Option { names: ["-c", "--config"], takes: :value(file([".toml"])), is_inherited: true },
      Option { names: ["-C"], description: "Work in this folder", takes: :value(folder()) },
      Option { names: ["--color"], takes: :optional_value(one_of(["always", "never"])) },
      Option { names: ["-v", "--verbose"], is_inherited: true, is_repeatable: true },
      Option { names: ["-q", "--quiet"], is_inherited: true },
    ],
    exclusive: [["--verbose", "--quiet"]],
    subcommands: [deploy, logs],
  }
}

fn main() { Console.print(tabwright.compile(ship()).bash_script()) }

// The completions are tested without a shell.
test "a dry run can't be forced, and a message isn't taken for anything else" {
  completer = tabwright.compile(ship())
  expect completer.complete(["deploy"], "--f").words() == ["--force"]
  expect completer.complete(["deploy", "-n"], "--f").words() == []
  expect completer.complete(["deploy", "-m", "staging"], "").words() == ["production", "staging"]
}

// Nor do they run git. The test says what it would print.
test "branches come from the repository that was named" {
  answer = tabwright.compile(ship()).complete(["-C", "site", "deploy"], "--branch=m")
  expect answer.source?.program == "git"
  expect answer.source?.arguments.first_items(3) == ["-C", "site", "for-each-ref"]
  expect answer.with_output("draft\tTry a logo\nmain\tFix a link\n").words() == ["--branch=main"]
}
