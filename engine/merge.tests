import random
import ../tabwright { Command, Option, compile, file, fixed, listed_by, one_of, option_value }
import ../tests/samples { sample_program }
import ./derive { derive }

fn with_subcommands(take subcommands: List<Command>) -> Command {
  Command { name: "tool", options: [Option { names: ["-v"], is_inherited: true }], subcommands }
}

test "subcommands that accept the same words share their states, at any depth" {
  force = Option { names: ["-f", "--force"] }
  start = Command { name: "start", options: [force], arguments: [one_of(["web", "db"])] }
  stop = Command {
    name: "stop",
    options: [Option { names: ["--force", "-f"] }],
    arguments: [one_of(["db", "web"])],
  }

  one = compile(with_subcommands([start]))
  two = compile(with_subcommands([start, stop]))
  expect two.state_count() == one.state_count()
    and two.derived_state_count > one.derived_state_count

  nested = compile(with_subcommands([start, Command { name: "service", subcommands: [stop] }]))
  expect nested.state_count() == one.state_count() + 1
}

test "a file and then any more files is the same as any number of files" {
  many = compile(Command { name: "cat", rest: file() })
  expect compile(Command { name: "cat", arguments: [file(), file()], rest: file() }).state_count()
    == many.state_count()
}

fn listing(name: Str, argument: tabwright.SourceArgument) -> Command {
  namespace = Option { names: ["-n", "--namespace"], takes: :value(file()) }
  Command { name, options: [namespace], arguments: [listed_by("lister", [argument])] }
}

test "subcommands share their states only if their sources are passed the same" {
  by_short_name = listing("a", option_value("-n"))
  alone = compile(with_subcommands([by_short_name])).state_count()
  alike = compile(with_subcommands([by_short_name, listing("b", option_value("--namespace"))]))
  unlike = compile(with_subcommands([listing("a", fixed("pods")), listing("b", fixed("jobs"))]))
  expect alike.state_count() == alone and unlike.state_count() > alone
}

test "the number of states doesn't grow with the number of options" {
  options = List.filled_by(60, n => Option { names: ["--option-{n}"] })
  exclusive: List<List<Text>> = List.filled_by(30, n => ["--option-{n}", "--option-{n + 30}"])
  expect compile(Command { name: "tool", options, exclusive }).state_count() == 2
}

// Counts the classes of equivalent states by Moore's method, which starts with all of them in one
// class and splits it until nothing changes.
fn class_count(states: [State]) -> Int {
  var classes = List.filled(states.size, 0), count = 1
  loop {
    var seen = Map<Text, Int>(), refined = List<Int>()
    for id, state in states {
      var row = "{state.value} {classes[state.next else id]}"
      if state.menu is some(menu) {
        row.add(" {menu.options} {classes[menu.after_marker]}")
        for each in menu.subcommands {
          row.add(" {(each.word, each.description, classes[each.target])}")
        }
      }

      refined.push(seen.get_or_insert(row, seen.size))
    }

    if seen.size == count { return count }
    classes = refined
    count = seen.size
  }
}

test "exactly one state is left of each class" (seed: u64) {
  var rng = random.new(seed)
  derived = derive(sample_program(edit rng))
  expect merge(derived).states.size == class_count(derived.states)
}
