import ./description { Choice, SourceArgument }

fn tool(take options: List<Option> = [], take subcommands: List<Command> = []) -> Command {
  Command { name: "tool", options, subcommands }
}

test "a command's name has to be a word that can't be taken for an option" {
  name = each("", "-x", "a\nb", "a\0")
  expect validate(Command { name }) fails Problem { fault: :bad_command_name(_), .. }
  expect validate(tool(subcommands: [Command { name: "run", aliases: [name] }])) fails Problem {
    command: "tool run",
    fault: :bad_command_name(_),
  }
}

test "an option needs a name that reads as one" {
  name = each("", "v", "-", "--", "--a=b", "-\t")
  expect validate(tool([Option { names: [name] }])) fails Problem { fault: :bad_option_name(_), .. }
  expect validate(tool([Option { names: [] }])) fails Problem { fault: :nameless_option, .. }
}

test "choices and file endings have to be printable, wherever they are" {
  value = each(Value { choices: [Choice { word: "\u{1b}[2J" }] }, Value { paths: :files([""]) })
  command = each(
    Command { name: "tool", arguments: [value] },
    Command { name: "tool", rest: value },
    tool([Option { names: ["-x"], takes: :value(value) }]),
    tool([Option { names: ["-x"], takes: :optional_value(value) }]),
  )

  expect validate(command) fails Problem { fault: :bad_choice(_) | :bad_file_ending(_), .. }
}

test "two subcommands can't share a name" {
  twins = [Command { name: "rm" }, Command { name: "remove", aliases: ["rm"] }]
  expect validate(tool(subcommands: twins)) fails Problem { fault: :duplicate_name("rm"), .. }
}

test "a subcommand may reuse an option's name only if it doesn't inherit it" {
  inner = Command { name: "b", options: [Option { names: ["-v"] }] }
  outer = Command { name: "a", subcommands: [inner] }
  validate(tool([Option { names: ["-v"] }], [outer]))
  expect validate(tool([Option { names: ["-v"], is_inherited: true }], [outer])) fails Problem {
    command: "tool a b",
    fault: :duplicate_name("-v"),
  }
}

test "a group may name only the options that its command accepts" {
  run = Command { name: "run", options: [Option { names: ["-q"] }], exclusive: [["-q", "-v"]] }
  validate(tool([Option { names: ["-v"], is_inherited: true }], [run]))
  expect validate(tool([Option { names: ["-v"] }], [run])) fails Problem {
    command: "tool run",
    fault: :unknown_in_group("-v"),
  }
}

fn naming(name: Str) -> Value {
  Value { source: Source { program: "ls", arguments: [SourceArgument { origin: :option(name) }] } }
}

fn refusal(source: Source) -> Fault? {
  value = Value { source }
  command = each(
    Command { name: "tool", arguments: [value] },
    Command { name: "tool", rest: value },
    tool([Option { names: ["-x"], takes: :value(value) }]),
    tool([Option { names: ["-x"], takes: :optional_value(value) }]),
  )

  validate(command) catch problem { return problem.fault }
  none
}

test "a source needs a program and some time, wherever it is" {
  source = each(Source { program: "" }, Source { program: "ls", time_limit: each(0s, -1s) })
  expect refusal(source)
    == if source.program == "" { :source_without_program } else { :source_without_time }
}

test "a source's words may have anything but a NUL" {
  word = each("a\0b", "\n\u{1b}", "-")
  source = each(
    Source { program: word, time_limit: 1us },
    Source { program: "ls", arguments: [SourceArgument { origin: :fixed(word) }] },
    Source { program: "ls", arguments: [SourceArgument { origin: :typed, flag: word }] },
  )

  expect refusal(source) == if word == "a\0b" { :nul_in_source(word) } else { none }
}

// The source is on `tool run`, whose -s hides the program's.
fn with_source_naming(name: Str) -> Command {
  run = Command { name: "run", options: [Option { names: ["-s"] }], arguments: [naming(name)] }
  options = [
    Option { names: ["-s"], takes: :value(naming("--later")) },
    Option { names: ["-l", "--later"], takes: :optional_value(naming("-l")) },
    Option { names: ["-v"], is_inherited: true },
  ]

  tool(options, [run])
}

test "a source may name the nearest option at or above its command, if that takes a value" {
  validate(with_source_naming(each("-l", "--later")))
  expect validate(with_source_naming(each("-v", "-s"))) fails Problem {
    command: "tool run",
    fault: :valueless_in_source(_),
  }

  expect validate(with_source_naming("--nope")) fails Problem {
    command: "tool run",
    fault: :unknown_in_source("--nope"),
  }
}

test "an inherited option's source can't name a subcommand's option" {
  namespace = Option { names: ["-n"], takes: :value(naming("--container")), is_inherited: true }
  container = Option { names: ["--container"], takes: :value(Value {}) }
  logs = Command { name: "logs", options: [container] }
  expect validate(tool([namespace], [logs])) fails Problem {
    command: "tool",
    fault: :unknown_in_source("--container"),
  }
}

test "a problem says where it is, on one line" {
  problem = Problem { command: "tool run", fault: :bad_choice("a\nb") }
  expect "{problem}" == "tool run: the choice 'a b' is empty or isn't printable"
}
