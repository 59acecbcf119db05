// Compiles a description of nested commands and their options into a bash completion script.

pub module

import ./bash/script
import ./engine/answer
import ./engine/derive
import ./engine/description
import ./engine/merge
import ./engine/proofs/harm
import ./engine/spec/labels { implement }
import ./engine/spec/meaning { is_right, no_scope, read_line }
import ./engine/spec/rules { breaks_no_group, ends_options, has_only_values }
import ./engine/spec/valid { is_valid }
import ./engine/tables { Tables, are_sound }
import ./engine/validate

pub type Command = description.Command
pub type Option = description.Option
pub type Takes = description.Takes
pub type Value = description.Value
pub type Choice = description.Choice
pub type Paths = description.Paths
pub type Source = description.Source
pub type SourceArgument = description.SourceArgument
pub type Origin = description.Origin
pub type Problem = validate.Problem
pub type Fault = validate.Fault
pub type Answer = answer.Answer
pub type Suggestion = answer.Suggestion
pub type Kind = answer.Kind
pub type PathRequest = answer.PathRequest
pub type SourceRequest = answer.SourceRequest

// A compiled description.
pub type Completer {
  name: Text,
  aliases: List<Text>,
  tables: Tables,
  // How many states there were before equivalent ones were merged.
  pub readonly derived_state_count: Size,
  // The description, which only claims read. A build leaves it out.
  pub readonly program: ProofOnly<Command>,
}
  claim are_sound(@tables.states)
    and is_valid(@program, no_scope())
    and implement(@tables, @program)

// Fails if a word in the description can't be typed, or could mean two things, or if a source
// couldn't be run.
pub fn compile(program: Command) -> Completer fails Problem {
  claim if succeeds { result.program == program }

  validate.validate(program)
  derived = derive.derive(program)
  Completer {
    name: program.name,
    aliases: program.aliases,
    tables: merge.merge(derived),
    derived_state_count: derived.states.size,
    program: proof_only(program),
  }
}

// How many states the tables have.
pub fn Completer.state_count(self) -> Size { @tables.states.size }

// Says what may come next. `words` are the finished words after the program's name, and `partial`
// is the one being typed, which may be empty. They're as the program would get them, without
// quotes. It runs nothing, and only says which source Tab would run. Hand what that prints to the
// answer's `with_output`.
pub fn Completer.complete(self, words: [Text], partial: Str) -> Answer {
  // The answer has all the words and paths that the description allows here, and no others. It
  // names a source just where one may run, with the arguments that are described.
  claim is_right(result, read_line(@program, words), partial.bytes)

  // Accepting a suggestion of any kind, even --style=wide or -vfjson, never gives an option that an
  // earlier one excludes.
  claim every suggestion in result.suggestions {
    breaks_no_group(read_line(@program, words), suggestion.word.bytes)
  } by {
    harm.suggestions_break_no_group(@program, words, partial.bytes, result)
  }

  // No option or subcommand is suggested after the marker.
  claim every at in 0..words.size {
    if ends_options(@program, words, at) { has_only_values(result) }
  } by {
    harm.only_values_follow_the_marker(@program, words, at, partial.bytes, result)
  }

  // Nor is one suggested in place of an option's value.
  claim if read_line(@program, words).awaited is not none { has_only_values(result) } by {
    harm.only_values_are_awaited(read_line(@program, words), partial.bytes, result)
  }

  answer.answer(@tables, words, partial)
}

// A value for which there's nothing to suggest, such as a message or a number.
pub fn anything() -> Value { Value {} }

pub fn one_of(words: [Str]) -> Value { Value { choices: words.map(word => Choice { word }) } }

// A file whose name has one of the endings, such as ".toml". With no endings, it's any file.
pub fn file(endings: [Str] = []) -> Value {
  Value { paths: :files(endings.map(ending => copy ending)) }
}

pub fn folder() -> Value { Value { paths: :folders } }

// A value whose choices a program lists when Tab is pressed. The next four make its arguments.
pub fn listed_by(program: Str, arguments: [SourceArgument] = []) -> Value {
  Value { source: Source { program, arguments } }
}

pub fn fixed(word: Str) -> SourceArgument { SourceArgument { origin: :fixed(word) } }

// The last value that was given to an option of the command that declares the source, or else of
// the nearest one above that has the name.
pub fn option_value(name: Str, flag: Str? = none) -> SourceArgument {
  SourceArgument { origin: :option(name), flag }
}

// An argument of the command that's being typed. The first is at 0.
pub fn argument_at(position: Size, flag: Str? = none) -> SourceArgument {
  SourceArgument { origin: :argument(position), flag }
}

pub fn typed_so_far(flag: Str? = none) -> SourceArgument { SourceArgument { origin: :typed, flag } }

// Returns a script that bash loads with `source`. It needs no other file, and runs no program but
// the sources.
pub fn Completer.bash_script(self) -> Text { script.write_script(@tables, @name, @aliases) }
