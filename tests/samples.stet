// Random descriptions and lines. They draw on few words, so that names collide, values look like
// subcommands and options, and commands often resemble each other.
import random { Rng }
import tabwright { Choice, Command, Option, Origin, Source, SourceArgument, Takes, Value }

const command_names: List<Text> = ["add", "all", "rm", "é"]
const option_names: List<Text> = ["-a", "-b", "-c", "-ab", "-é", "--all", "--also", "--out"]
const choice_words: List<Text> = ["add", "b", "x y", "--all", "-", "k=v", "it's", "*", "a:b"]
const file_endings: List<Text> = [".c", ".tar.gz", " copy", "*"]
const other_words: List<Text> = ["", "--", "--", "-", "--a", "-z", "-?", "a", "-ba", "-cab", "--="]

// Each is at the edge of what's printable, on one side or the other.
const odd_chars =
  "\0\u{1}\t\r\u{1f}~\u{7f}\u{80}\u{9f}\u{a0}é\u{61b}\u{61c}\u{7ff}\u{800}\u{200d}\u{200e}"
    + "\u{200f}\u{2027}\u{2028}\u{202e}\u{202f}\u{2065}\u{2066}\u{2069}\u{206a}\u{d7ff}\u{ffff}"
    + "\u{10000}\u{10fe7f}\u{10fe80}\u{10feff}\u{10ff00}\u{10ffff}"

// And these are at the edges of UTF-8.
const first_bytes: List<u8> = [
  0x80, 0xbf, 0xc1, 0xc2, 0xdf, 0xe0, 0xed, 0xef, 0xf0, 0xf4, 0xf5, 0xff,
]

const later_bytes: List<u8> = [0x80, 0x8f, 0x90, 0x9f, 0xa0, 0xbf]

pub fn sample_program(edit rng: Rng) -> Command {
  var program = sample_command(edit rng, "tool", [], 3)
  if rng.chance(0.7) { add_sources(edit rng, edit program, []) }
  if rng.chance(0.5) { _ = require_options(edit rng, edit program) }
  program
}

// Marks some more options as required, and returns their names.
// allow(may-not-terminate): each call goes down to a subcommand.
pub fn require_options(edit rng: Rng, edit command: Command) -> List<Text> {
  var names = List<Text>()
  for edit option in command.options {
    if not option.is_required and rng.chance(0.4) {
      option.is_required = true
      names.extend(option.names)
    }
  }

  for edit subcommand in command.subcommands {
    names.append(require_options(edit rng, edit subcommand))
  }

  names
}

// allow(may-not-terminate): a command at depth 0 gets no subcommands.
fn sample_command(edit rng: Rng, name: Str, inherited: List<Text>, depth: Int) -> Command {
  var command = Command { name, description: pick(edit rng, ["", "", "about it"]) }
  var visible = copy inherited, passed_down = copy inherited
  for _ in 0..rng.below(4) {
    free = option_names.filter(each => not visible.has(each))
    if free.is_empty() { break }
    option = sample_option(edit rng, free)
    visible.extend(option.names)
    if option.is_inherited { passed_down.extend(option.names) }
    command.options.push(option)
  }

  for _ in 0..rng.below(3) {
    command.exclusive.push(rng.sample(visible, rng.between(2, 3)))
  }

  for _ in 0..max(rng.between(-1, 2), 0) { command.arguments.push(sample_value(edit rng)) }
  if rng.chance(0.4) { command.rest = sample_value(edit rng) }

  for word in rng.sample(command_names, rng.below(depth + 1)) {
    var subcommand = sample_command(edit rng, word, passed_down, depth - 1)
    if command.subcommands.last() is some(twin) and rng.chance(0.3) {
      subcommand = Command { ..twin, name: word }
    }

    subcommand.aliases = if rng.chance(0.2) { ["{word}2"] } else { [] }
    command.subcommands.push(subcommand)
  }

  command
}

fn sample_option(edit rng: Rng, free_names: [Text]) -> Option {
  takes: Takes = match rng.below(5) {
    0 | 1 => :value(sample_value(edit rng))
    2 => :optional_value(sample_value(edit rng))
    else => :nothing
  }

  Option {
    names: rng.sample(free_names, rng.between(1, 2)),
    description: pick(edit rng, ["", "", "does it"]),
    takes,
    is_inherited: rng.chance(0.5),
    is_repeatable: rng.chance(0.3),
  }
}

fn sample_value(edit rng: Rng) -> Value {
  match rng.below(6) {
    0 => Value {}
    1 => Value { paths: :files(rng.sample(file_endings, rng.below(3))) }
    2 => Value { choices: [Choice { word: "all", description: "every one" }], paths: :folders }
    else => Value { choices: rng.sample(choice_words, 3).map(word => Choice { word }) }
  }
}

// `above` has the options of the commands above this one.
// allow(may-not-terminate): each call goes down to a subcommand.
fn add_sources(edit rng: Rng, edit command: Command, above: List<Option>) {
  declared = above + command.options
  names = option_names.filter(name => {
    declared.last_where(each => each.names.has(name))?.takes is some(:value(_) | :optional_value(_))
  })

  for edit value in command.arguments { value.source = sample_source(edit rng, names) }
  if edit command.rest is some(value) { value.source = sample_source(edit rng, names) }
  for edit option in command.options {
    if edit option.takes is :value(value) | :optional_value(value) {
      value.source = sample_source(edit rng, names)
    }
  }

  for edit subcommand in command.subcommands { add_sources(edit rng, edit subcommand, declared) }
}

fn sample_source(edit rng: Rng, names: [Text]) -> Source? {
  if rng.chance(0.3) { return none }
  var origins: List<Origin> = [
    :fixed(pick(edit rng, ["", "--list"])),
    :argument(0),
    :argument(1),
    :typed,
  ]
  origins.append(names.map(name => Origin.option(name)))
  arguments = rng.sample(origins, rng.below(origins.size + 1)).map(origin => {
    SourceArgument { origin, flag: if rng.chance(0.5) { pick(edit rng, ["-f", ""]) } else { none } }
  })

  Source {
    program: pick(edit rng, ["ls", "git"]),
    arguments,
    time_limit: 1500ms * rng.between(1, 2),
  }
}

// Returns finished words and a partial one. Most words are ones that the program suggests, so that
// lines get deep before they go wrong.
pub fn sample_line(edit rng: Rng, completer: tabwright.Completer) -> (List<Text>, Text) {
  var words = List<Text>()
  for _ in 0..rng.below(6) { words.push(sample_word(edit rng, completer, words)) }
  last = sample_word(edit rng, completer, words)
  (words, copy last.first_chars(rng.below(last.size + 2)))
}

fn sample_word(edit rng: Rng, completer: tabwright.Completer, words: [Text]) -> Text {
  suggested = completer.complete(words, pick(edit rng, ["", "-"])).words()
  if suggested.is_empty() or rng.chance(0.2) {
    return pick(edit rng, command_names + option_names + choice_words + other_words)
  }

  word = pick(edit rng, suggested)
  if word.starts_with("-") and rng.chance(0.3) {
    word + pick(edit rng, ["=", "=", "=a", "a", "b", "c", "ca"])
  } else {
    word
  }
}

// What a source might print.
pub fn sample_output(edit rng: Rng) -> List<u8> {
  lines = List.filled_by(rng.below(12), _ => {
    word = sample_field(edit rng)
    if rng.chance(0.5) { word } else { concat([word, "\t", sample_field(edit rng)]) }
  })

  lines.join("\n")
}

fn sample_field(edit rng: Rng) -> List<u8> {
  var field = copy pick(edit rng, command_names + choice_words + other_words).bytes
  match rng.below(5) {
    0 => field.extend(pick(edit rng, odd_chars.char_list().map(char => "{char}")))
    1 => {
      field.extend(rng.sample(first_bytes, 1))
      field.extend(rng.sample(later_bytes, rng.below(5)))
    }
    else => {}
  }

  if rng.chance(0.2) { field.push('z') }
  field
}

fn pick(edit rng: Rng, words: [Text]) -> Text { rng.choice(words) else panic("there are words") }
