import ./description { Choice }

fn tool(take options: List<Option> = [], take subcommands: List<Command> = []) -> Command {
  Command { name: "tool", options, subcommands }
}

test "a command's name has to be a word that can't be taken for an option" {
  name = each("", "-x", "a\nb", "a\0")
  expect validate(Command { name }) fails Problem { fault: :bad_command_name(_), .. }
  expect validate(tool(subcommands: [Command { name: "run", aliases: [name] }])) fails Problem {
    command: "tool run",
    fault: :bad_command_name(_),
  }
}

test "an option needs a name that reads as one" {
  name = each("", "v", "-", "--", "--a=b", "-\t")
  expect validate(tool([Option { names: [name] }])) fails Problem { fault: :bad_option_name(_), .. }
  expect validate(tool([Option { names: [] }])) fails Problem { fault: :nameless_option, .. }
}

test "choices and file endings have to be printable, wherever they are" {
  value = each(Value { choices: [Choice { word: "\u{1b}[2J" }] }, Value { paths: :files([""]) })
  command = each(
    Command { name: "tool", arguments: [value] },
    Command { name: "tool", rest: value },
    tool([Option { names: ["-x"], takes: :value(value) }]),
    tool([Option { names: ["-x"], takes: :optional_value(value) }]),
  )

  expect validate(command) fails Problem { fault: :bad_choice(_) | :bad_file_ending(_), .. }
}

test "two subcommands can't share a name" {
  twins = [Command { name: "rm" }, Command { name: "remove", aliases: ["rm"] }]
  expect validate(tool(subcommands: twins)) fails Problem { fault: :duplicate_name("rm"), .. }
}

test "a subcommand may reuse an option's name only if it doesn't inherit it" {
  inner = Command { name: "b", options: [Option { names: ["-v"] }] }
  outer = Command { name: "a", subcommands: [inner] }
  validate(tool([Option { names: ["-v"] }], [outer]))
  expect validate(tool([Option { names: ["-v"], is_inherited: true }], [outer])) fails Problem {
    command: "tool a b",
    fault: :duplicate_name("-v"),
  }
}

test "a group may name only the options that its command accepts" {
  run = Command { name: "run", options: [Option { names: ["-q"] }], exclusive: [["-q", "-v"]] }
  validate(tool([Option { names: ["-v"], is_inherited: true }], [run]))
  expect validate(tool([Option { names: ["-v"] }], [run])) fails Problem {
    command: "tool run",
    fault: :unknown_in_group("-v"),
  }
}

test "a problem says where it is, on one line" {
  problem = Problem { command: "tool run", fault: :bad_choice("a\nb") }
  expect "{problem}" == "tool run: the choice 'a b' is empty or isn't printable"
}
