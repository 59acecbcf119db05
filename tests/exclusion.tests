import tabwright { Command, Option, file, one_of }
import ./helpers { ask, offered }

fn tool() -> Command {
  deep = Command { name: "deep", options: [Option { names: ["--local"] }] }
  show = Command {
    name: "show",
    options: [Option { names: ["--silent"] }],
    exclusive: [["--silent", "-v"]],
    subcommands: [deep],
  }

  Command {
    name: "tool",
    options: [
      Option { names: ["-v", "--verbose"], is_inherited: true, is_repeatable: true },
      Option { names: ["-j", "--json"], is_inherited: true },
      Option { names: ["-t", "--table"], takes: :value(one_of(["wide"])), is_inherited: true },
      Option { names: ["--local"], takes: :value(file()) },
    ],
    exclusive: [["--json", "-t"], ["--local", "--json"], ["-v", "--verbose"]],
    subcommands: [show, Command { name: "list" }],
  }
}

test "an inherited option is suggested at every depth, and a local one isn't" {
  expect offered(tool(), "list --") == "--json --table --verbose"
  expect offered(tool(), "show deep --") == "--json --local --table --verbose"
}

test "an option is suggested again only if it's repeatable" {
  expect offered(tool(), "-v --table wide --") == "--local --verbose"
  expect offered(tool(), "-vt wide list --") == "--verbose"
}

test "an option hides the rest of its groups, however it's written" {
  expect offered(tool(), each("-j -", "--json -", "-vj -")) == "--verbose -v"
  expect offered(tool(), each("--table=wide --j", "-twide --j", "-t wide -j")) == ""
}

test "exclusion doesn't pass through an option that two groups share" {
  expect offered(tool(), "--local a --") == "--table --verbose"
}

test "exclusion reaches across subcommands" {
  expect offered(tool(), "--local a list --") == "--table --verbose"
  expect offered(tool(), "-v show --s") == ""
  expect offered(tool(), "show --silent deep --v") == ""
}

test "a local option isn't confused with a subcommand's option of the same name" {
  expect offered(tool(), "--local a show deep --l") == "--local"
  expect offered(tool(), "show deep --local --j") == "--json"
}

test "an excluded option isn't suggested with a value attached" {
  expect offered(tool(), "-vtw") == "-vtwide"
  expect offered(tool(), each("-j --table=", "-j -tw", "-jtw")) == ""
  expect ask(tool(), "-j --local=").paths is none
}

test "a value that looks like an option excludes nothing" {
  expect offered(tool(), "--table --json --l") == "--local"
}

test "an excluded option that's typed anyway still consumes its value" {
  expect offered(tool(), "--json --table show ") == "list show"
}
