// Random descriptions and lines. They draw on few words, so that names collide, values look like
// subcommands and options, and commands often resemble each other.
import random { Rng }
import tabwright { Choice, Command, Option, Takes, Value }

const command_names: List<Text> = ["add", "all", "rm", "é"]
const option_names: List<Text> = ["-a", "-b", "-c", "-ab", "-é", "--all", "--also", "--out"]
const choice_words: List<Text> = ["add", "b", "x y", "--all", "-", "k=v", "it's", "*", "a:b"]
const file_endings: List<Text> = [".c", ".tar.gz", " copy", "*"]
const other_words: List<Text> = ["", "--", "--", "-", "--a", "-z", "-?", "a", "-ba", "-cab", "--="]

pub fn sample_program(edit rng: Rng) -> Command { sample_command(edit rng, "tool", [], 3) }

// allow(may-not-terminate): a command at depth 0 gets no subcommands.
fn sample_command(edit rng: Rng, name: Str, inherited: List<Text>, depth: Int) -> Command {
  var command = Command { name, description: pick(edit rng, ["", "", "about it"]) }
  var visible = copy inherited, passed_down = copy inherited
  for _ in 0..rng.below(4) {
    free = option_names.filter(each => not visible.has(each))
    if free.is_empty() { break }
    option = sample_option(edit rng, free)
    visible.extend(option.names)
    if option.is_inherited { passed_down.extend(option.names) }
    command.options.push(option)
  }

  for _ in 0..rng.below(3) {
    command.exclusive.push(rng.sample(visible, rng.between(2, 3)))
  }

  for _ in 0..max(rng.between(-1, 2), 0) { command.arguments.push(sample_value(edit rng)) }
  if rng.chance(0.4) { command.rest = sample_value(edit rng) }

  for word in rng.sample(command_names, rng.below(depth + 1)) {
    var subcommand = sample_command(edit rng, word, passed_down, depth - 1)
    if command.subcommands.last() is some(twin) and rng.chance(0.3) {
      subcommand = Command { ..twin, name: word }
    }

    subcommand.aliases = if rng.chance(0.2) { ["{word}2"] } else { [] }
    command.subcommands.push(subcommand)
  }

  command
}

fn sample_option(edit rng: Rng, free_names: [Text]) -> Option {
  takes: Takes = match rng.below(5) {
    0 | 1 => :value(sample_value(edit rng))
    2 => :optional_value(sample_value(edit rng))
    else => :nothing
  }

  Option {
    names: rng.sample(free_names, rng.between(1, 2)),
    description: pick(edit rng, ["", "", "does it"]),
    takes,
    is_inherited: rng.chance(0.5),
    is_repeatable: rng.chance(0.3),
  }
}

fn sample_value(edit rng: Rng) -> Value {
  match rng.below(6) {
    0 => Value {}
    1 => Value { paths: :files(rng.sample(file_endings, rng.below(3))) }
    2 => Value { choices: [Choice { word: "all", description: "every one" }], paths: :folders }
    else => Value { choices: rng.sample(choice_words, 3).map(word => Choice { word }) }
  }
}

// Returns finished words and a partial one. Most words are ones that the program suggests, so that
// lines get deep before they go wrong.
pub fn sample_line(edit rng: Rng, completer: tabwright.Completer) -> (List<Text>, Text) {
  var words = List<Text>()
  for _ in 0..rng.below(6) { words.push(sample_word(edit rng, completer, words)) }
  last = sample_word(edit rng, completer, words)
  (words, copy last.first_chars(rng.below(last.size + 2)))
}

fn sample_word(edit rng: Rng, completer: tabwright.Completer, words: [Text]) -> Text {
  suggested = completer.complete(words, pick(edit rng, ["", "-"])).words()
  if suggested.is_empty() or rng.chance(0.2) {
    return pick(edit rng, command_names + option_names + choice_words + other_words)
  }

  word = pick(edit rng, suggested)
  if word.starts_with("-") and rng.chance(0.3) {
    word + pick(edit rng, ["=", "=", "=a", "a", "b", "c", "ca"])
  } else {
    word
  }
}

fn pick(edit rng: Rng, words: [Text]) -> Text { rng.choice(words) else panic("there are words") }
