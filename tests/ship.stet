// A program that requires some of its options.
import tabwright { Choice, Command, Option, Value, anything, file, listed_by, one_of }

pub fn ship() -> Command {
  deploy = Command {
    name: "deploy",
    options: [
      Option { names: ["--force"] },
      Option {
        names: ["-e", "--env"],
        description: "Where to",
        takes: :value(one_of(["dev", "prod"])),
        is_required: true,
      },
      Option {
        names: ["--tag"],
        takes: :value(anything()),
        is_repeatable: true,
        is_required: true,
      },
    ],
    arguments: [Value { ..listed_by("lister"), choices: [Choice { word: "web" }] }],
  }

  Command {
    name: "ship",
    options: [
      Option { names: ["-v"], is_inherited: true },
      Option {
        names: ["--token"],
        takes: :value(anything()),
        is_inherited: true,
        is_required: true,
      },
      Option { names: ["--site"], takes: :value(anything()), is_required: true },
    ],
    subcommands: [
      deploy,
      Command { name: "status", options: [Option { names: ["--json"] }] },
      Command { name: "upload", rest: file() },
    ],
  }
}
