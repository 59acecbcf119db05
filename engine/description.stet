// What an author writes to describe a command line.
import ./spec/meaning { has_name }

// A program, or one of its subcommands.
pub data Command {
  name: Text,
  description: Text = "",
  aliases: List<Text> = [],
  options: List<Option> = [],
  // At most one option of each group may be given. A group calls an option by any of its names, and
  // may include options that the command inherits.
  exclusive: List<List<Text>> = [],
  // The positional arguments, in order.
  arguments: List<Value> = [],
  // Any number of these may follow the arguments.
  rest: Value? = none,
  subcommands: List<Command> = [],
}

pub data Option {
  // Each name has its dashes, as in ["-o", "--output"].
  names: List<Text>,
  description: Text = "",
  takes: Takes = :nothing,
  // Whether the subcommands, at every depth, accept it too.
  is_inherited: Bool = false,
  // Whether it's still suggested once it has been given.
  is_repeatable: Bool = false,
  // Whether it's suggested on an empty word, with no dash typed, until it has been given.
  is_required: Bool = false,
}

// An optional value has to be attached, as in --color=never, so it never consumes the next word.
pub type Takes = nothing | value(Value) | optional_value(Value)

// What to suggest for an argument or an option's value. Any other word is accepted too.
pub data Value { choices: List<Choice> = [], paths: Paths? = none, source: Source? = none }

pub data Choice { word: Text, description: Text = "" }

// `files` holds the endings that a file's name may have, or none to allow every file. Folders are
// suggested along with files, since they lead to more.
pub type Paths = files(List<Text>) | folders

// A program that Tab runs to list more choices. Each line that it prints is a word, and then
// perhaps a tab and a description.
pub data Source { program: Text, arguments: List<SourceArgument> = [], time_limit: Duration = 2s }

// The flag goes before the argument, as a word of its own. If the line hasn't given the argument,
// both are left out.
pub data SourceArgument { origin: Origin, flag: Text? = none }

pub type Origin =
  | fixed(Text)
  // The last value that was given to the option with this name.
  | option(Text)
  // The argument at this position, counting from 0, of the command that's being typed.
  | argument(Size)
  // What's typed so far of the value itself.
  | typed

pub fn Command.names(self) -> List<Text> {
  claim every word: Text { result.has(word) == has_name(self, word.bytes) }

  [@name] + @aliases
}

pub fn Takes.to_value(self) -> Value? {
  match self {
    :nothing => none
    :value(value) | :optional_value(value) => value
  }
}
