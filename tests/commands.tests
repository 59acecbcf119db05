import tabwright { Choice, Command, PathRequest, Suggestion, Value, compile, file, folder, one_of }
import ./helpers { ask, offered }

fn tool() -> Command {
  remote = Command {
    name: "remote",
    description: "Manage\nremotes",
    subcommands: [
      Command { name: "remove", aliases: ["rm"], arguments: [one_of(["origin", "backup"])] },
      Command { name: "add" },
    ],
  }

  paint = Command {
    name: "paint",
    arguments: [one_of(["wall", "door", "wall"]), one_of(["red", "-1"])],
    rest: one_of(["again"]),
  }

  stash = Command {
    name: "stash",
    rest: one_of(["all", "pop"]),
    subcommands: [Command { name: "pop", arguments: [one_of(["latest"])] }],
  }

  import_ = Command { name: "import", arguments: [file([".tsv", ".csv"]), folder()] }
  Command { name: "tool", subcommands: [remote, paint, stash, import_] }
}

test "subcommands and their aliases are suggested at each depth, in order" {
  expect offered(tool(), "") == "import paint remote stash"
  expect offered(tool(), "remote r") == "remove rm"
  expect offered(tool(), "remote rm ") == "backup origin"
  expect ask(tool(), "rem").suggestions
    == [Suggestion { word: "remote", description: "Manage remotes", kind: :subcommand }]
}

test "each argument has its own choices, and the rest repeat" {
  expect offered(tool(), "paint ") == "door wall"
  expect offered(tool(), "paint fence ") == "red"
  expect offered(tool(), "paint - red ") == "again"
  expect offered(tool(), "paint wall red again again ") == "again"
}

test "a subcommand wins over an argument, but can't follow one" {
  expect offered(tool(), "stash ") == "pop all"
  expect offered(tool(), "stash pop ") == "latest"
  expect offered(tool(), "stash all pop ") == "all pop"
}

test "every word after the marker is an argument" {
  expect offered(tool(), "paint wall -- ") == "-1 red"
  expect offered(tool(), "paint -- -- -") == "-1"
  expect offered(tool(), "stash -- pop ") == "all pop"
  expect offered(tool(), "-- ") == ""
}

test "nothing follows a word that the description doesn't allow" {
  expect offered(tool(), each("nonsense ", "nonsense remote ", "remote rm a b ", "--what ")) == ""
}

test "an argument that names a file asks for paths" {
  expect ask(tool(), "import data/a").paths
    == PathRequest { lead: "", prefix: "data/a", paths: :files([".csv", ".tsv"]) }

  expect ask(tool(), "import a.csv ").paths == PathRequest { lead: "", prefix: "", paths: :folders }
  expect ask(tool(), "import a.csv out ").paths is none
}

test "a value can have both choices and paths" {
  source = Value { ..file(), choices: [Choice { word: "HEAD", description: "The last commit" }] }
  found = ask(Command { name: "diff", rest: source }, "H")
  expect found.words() == ["HEAD"] and found.paths is not none
}

expect compile(Command { name: "" }) fails tabwright.Problem { fault: :bad_command_name(""), .. }
