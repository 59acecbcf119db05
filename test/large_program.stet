// Compiles a program as large as a cloud provider's command, and completes its last subcommand.
import io
import tabwright { Command, Option, compile, file, one_of }
import ../tests/shell { Typing, check, type_lines }

const service_count = 300
const actions_per_service = 50

fn action(service: Int, number: Int) -> Command {
  var options = List.filled_by(8, n => {
    Option { names: ["--field-{(service * 7 + number * 13 + n) % 2000}"], takes: :value(file()) }
  })

  options.extend([Option { names: ["--wait"] }, Option { names: ["--wander"] }])
  Command {
    name: "action-{number}",
    description: "Does thing {number} to service {service}",
    options,
    exclusive: [["--wait", "--global-0"]],
  }
}

fn cloud() -> Command {
  regions = List.filled_by(1000, n => "region-{n}-x")
  takes = tabwright.Takes.value(one_of(regions.map(region => region[..])))
  Command {
    name: "tool",
    options: List.filled_by(20, n => Option { names: ["--global-{n}"], takes, is_inherited: true }),
    subcommands: List.filled_by(service_count, service => Command {
      name: "service-{service}",
      subcommands: List.filled_by(actions_per_service, number => action(service, number)),
    }),
  }
}

fn main() {
  started = Clock.monotonic()
  completer = compile(cloud())
  script = completer.bash_script()
  Console.print("{completer.derived_state_count} states were merged into {completer.state_count()}")
  Console.print("{script.size} bytes of script took {Clock.monotonic() - started}")

  words: List<Text> = ["--global-0", "region-999-x", "service-99", "action-9"]
  check("the direct answer", completer.complete(words, "--wa").words().join(" "), "--wander")
  io.with_temp_folder(folder => {
    typing = Typing {
      keys: "tool --global-0 region-999\tservice-99\taction-9\t--wa\t",
      expected: "[--global-0][region-999-x][service-99][action-9][--wander]",
    }

    _ = type_lines(folder, script, "", [typing])
  })
}
