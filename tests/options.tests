import tabwright { Command, Option, PathRequest, Suggestion, anything, file, one_of }
import ./helpers { ask, offered }

fn tool() -> Command {
  build = Command {
    name: "build",
    options: [Option { names: ["--release"] }],
    arguments: [one_of(["app", "lib"])],
  }

  Command {
    name: "tool",
    options: [
      Option { names: ["-v", "--verbose"], description: "Say more" },
      Option { names: ["-f", "--format"], takes: :value(one_of(["json", "yaml", "ast"])) },
      Option { names: ["-o"], takes: :value(file()) },
      Option { names: ["--color"], takes: :optional_value(one_of(["always", "never"])) },
      Option { names: ["-name"], takes: :value(anything()) },
      Option { names: ["-fast"] },
    ],
    subcommands: [build, Command { name: "clean", options: [Option { names: ["--all"] }] }],
  }
}

test "options are suggested after a dash, or where nothing else can come" {
  expect offered(tool(), "") == "build clean"
  expect offered(tool(), "-") == "--color --format --verbose -f -fast -name -o -v"
  expect offered(tool(), "clean ") == "--all"
  expect offered(tool(), "build app ") == "--release"
  expect ask(tool(), "--v").suggestions
    == [Suggestion { word: "--verbose", description: "Say more", kind: :option }]
}

test "an option doesn't use up an argument" {
  expect offered(tool(), "build --release ") == "app lib"
}

test "no option is suggested after the marker" {
  expect offered(tool(), each("-- -", "-- --f", "-- --format=", "clean -- ", "build -- app -"))
    == ""
  expect offered(tool(), "build -- ") == "app lib"
}

test "an option's value is never a subcommand, an option or the marker" {
  option = each("--format", "-f", "-vf", "-name")
  value = each("build", "--", "-o", "")
  expect offered(tool(), "{option} {value} ") == "build clean"
  expect offered(tool(), "{option} b") == ""
}

test "an attached or optional value leaves the next word alone" {
  option = each("--format=json", "--format=", "-fjson", "-vfo", "-name=a=b", "--color", "-fast")
  expect offered(tool(), "{option} build ") == "app lib"
}

test "values are suggested in the next word or in the same one" {
  expect offered(tool(), "--format ") == "ast json yaml"
  expect offered(tool(), "--format=") == "--format=ast --format=json --format=yaml"
  expect offered(tool(), "--color=n") == "--color=never"
  expect offered(tool(), "-vfy") == "-vfyaml"
  expect ask(tool(), "-osrc/").paths
    == PathRequest { lead: "-o", prefix: "src/", paths: :files([]) }
}

test "a word that begins an option's name is completed as that option" {
  expect ask(tool(), "-fa").suggestions.map(each => each.kind) == [:option]
}

test "nothing follows an option that the command doesn't accept" {
  option = each("--form", "-x", "-vx", "--verbose=yes", "--release", "-é", "-=")
  expect offered(tool(), "{option} ") == "" and offered(tool(), "{option} build ") == ""
}
