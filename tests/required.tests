import random
import tabwright { Command, Option, PathRequest, Suggestion, anything, compile, one_of }
import ./helpers { ask, offered }
import ./samples { require_options, sample_line, sample_output, sample_program }
import ./ship { ship }

// What's suggested once the source has printed "api".
fn shipped(line: Str) -> Text { ask(ship(), line).with_output("api\n").words().join(" ") }

test "an empty word suggests the required options, between the subcommands and the values" {
  expect shipped("") == "deploy status upload --site --token"
  expect shipped("--site status ") == "deploy status upload --token"
  expect offered(ship(), "deploy ") == "--env --tag --token -e web"
  expect ask(ship(), "deploy ").with_output("api\n").suggestions == [
    Suggestion { word: "--env", description: "Where to", kind: :option },
    Suggestion { word: "--tag", description: "", kind: :option },
    Suggestion { word: "--token", description: "", kind: :option },
    Suggestion { word: "-e", description: "Where to", kind: :option },
    Suggestion { word: "api", description: "", kind: :value },
    Suggestion { word: "web", description: "", kind: :value },
  ]
}

test "they join the paths, after any number of arguments" {
  answer = ask(ship(), each("upload ", "upload a b "))
  expect answer.words() == ["--token"]
  expect answer.paths == PathRequest { lead: "", prefix: "", paths: :files([]) }
}

test "once it's given, in any form, a required option is like any other" {
  env = each("-vedev", "-e dev", "-ve dev", "-e=dev", "--env dev", "--env=")
  expect shipped("--token=t deploy {env} --tag x ") == "api web"
  expect shipped("--token=t deploy {env} --tag x --") == "--force --tag"
  expect shipped("-v --token=t deploy {env} --tag x web ") == "--force --tag"
}

test "a required option's name doesn't give it if that's another option's value" {
  expect shipped("deploy --tag --env ") == "--env --token -e api web"
}

test "nothing is added to a word that's begun, to a value or after a wrong word" {
  expect shipped("deploy w") == "web"
  expect shipped("deploy -e ") == "dev prod"
  expect shipped("deploy --env=") == "--env=dev --env=prod"
  expect shipped(each("deploy --nope ", "nope ", "deploy web more ")) == ""
}

test "no name is listed twice" {
  expect shipped("status ") == "--json --token -v"
  expect ask(ship(), "deploy ").with_output("--env\n").words() == ask(ship(), "deploy ").words()
}

test "a required option isn't suggested after the marker" {
  expect shipped("deploy -- ") == "api web" and shipped("-- ") == ""
}

test "nor is it suggested after one that excludes it" {
  program = Command {
    name: "tool",
    options: [
      Option { names: ["--file"], is_required: true },
      Option { names: ["--url"], takes: :optional_value(anything()), is_required: true },
      Option { names: ["--none"] },
    ],
    exclusive: [["--file", "--url", "--none"]],
    rest: one_of(["x"]),
  }

  expect offered(program, "") == "--file --url x"
  expect offered(program, each("--file ", "--url ", "--url=u ", "--none ")) == "x"
}

fn with_id(name: Str, is_required: Bool) -> Command {
  Command { name, options: [Option { names: ["--id"], is_required }], arguments: [one_of(["x"])] }
}

test "subcommands that differ only in what they require are kept apart" {
  program = Command { name: "tool", subcommands: [with_id("a", true), with_id("b", false)] }
  expect offered(program, "a ") == "--id x" and offered(program, "b ") == "x"
}

test "giving an option doesn't give a subcommand's own one of the same name" {
  program = Command { ..with_id("tool", true), subcommands: [with_id("a", true)] }
  expect offered(program, "--id ") == "a x" and offered(program, "--id a ") == "--id x"
}

test "marking options takes nothing away, and adds just their names to an empty word" (seed: u64) {
  var rng = random.new(seed)
  var program = sample_program(edit rng)
  before = compile(program)
  names = require_options(edit rng, edit program)
  after = compile(program)
  for _ in 0..40 {
    (words, typed) = sample_line(edit rng, before)
    output = sample_output(edit rng)
    for partial in [typed, ""] {
      earlier = before.complete(words, partial).with_output(output)
      var found = after.complete(words, partial).with_output(output)
      expect Set.of(found.words()).size == found.suggestions.size

      found.suggestions.retain(each => {
        earlier.suggestions.has(each)
          or not (partial == "" and each.kind == :option and names.has(each.word))
      })

      expect (words, partial, found) == (words, partial, earlier)
    }
  }
}
