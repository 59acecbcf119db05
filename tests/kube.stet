// A program whose pods and containers are only known when Tab is pressed.
import tabwright {
  Choice, Command, Option, Value, anything, argument_at, fixed, folder, listed_by, option_value,
  typed_so_far,
}

pub fn kube() -> Command {
  pods = listed_by("lister", [
    fixed("pods"),
    option_value("-C", flag: "-C"),
    option_value("--namespace", flag: "--ns"),
  ])

  containers =
    listed_by("lister", [fixed("containers"), argument_at(0, flag: "--pod"), typed_so_far()])
  logs = Command {
    name: "logs",
    subcommands: [Command { name: "help" }],
    arguments: [Value { ..pods, choices: [Choice { word: "all", description: "Every pod" }] }],
    options: [
      Option { names: ["-c", "--container"], takes: :value(containers) },
      Option { names: ["--every"] },
    ],
    exclusive: [["--container", "--every"]],
  }

  Command {
    name: "kube",
    options: [
      Option { names: ["-v"], is_inherited: true },
      Option { names: ["-n", "--namespace"], takes: :value(anything()), is_inherited: true },
      Option { names: ["-C"], takes: :value(folder()) },
    ],
    subcommands: [logs],
  }
}

pub const pod_lines = "web\tRunning\napi\n\nweb\tAgain\nall\tOther\nhelp\n-x\ndb"

// A smaller one, whose source takes no arguments.
pub fn pod_tool() -> Command {
  Command {
    name: "tool",
    options: [Option { names: ["--pod"], takes: :value(listed_by("lister")) }],
    subcommands: [Command { name: "build" }],
  }
}
