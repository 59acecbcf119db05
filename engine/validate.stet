// Refuses a description in which a word can't be typed, or could mean two things.

part proofs/validate

import ./description { Command, Option, Source, Value }
import ./spec/meaning { Scope, has_name, no_scope, scope_of }
import ./spec/valid { are_distinct, has_clear_names, has_dashed_name, is_valid, reads_as_option }
import ./text { is_word, printable }

// `command` is the path to the command that's at fault, as in "git remote add".
pub data Problem { command: Text, fault: Fault }

pub type Fault =
  | bad_command_name(Text)
  | bad_option_name(Text)
  | nameless_option
  | bad_choice(Text)
  | bad_file_ending(Text)
  | duplicate_name(Text)
  | unknown_in_group(Text)
  | source_without_program
  | source_without_time
  | nul_in_source(Text)
  | unknown_in_source(Text)
  | valueless_in_source(Text)

pub Problem is Shown {
  fn text(self) -> Text {
    reason = match @fault {
      :bad_command_name(name) => "'{name}' is empty, begins with - or isn't printable"
      :bad_option_name(name) => "'{name}' must be a printable name after - or --, with no ="
      :nameless_option => "an option has no names"
      :bad_choice(word) => "the choice '{word}' is empty or isn't printable"
      :bad_file_ending(ending) => "the file ending '{ending}' is empty or isn't printable"
      :duplicate_name(name) => "'{name}' is declared twice, or is already inherited"
      :unknown_in_group(name) => "an exclusive group has '{name}', which isn't an option here"
      :source_without_program => "a source has no program"
      :source_without_time => "a source's time limit isn't above zero"
      :nul_in_source(word) => "a source's word '{word}' has a NUL"
      :unknown_in_source(name) => "a source names '{name}', which isn't an option here or above"
      :valueless_in_source(name) => "a source names '{name}', which takes no value"
    }

    printable("{@command}: {reason}")
  }
}

// Fails with the first problem in the program or its subcommands.
pub fn validate(program: Command) fails Problem {
  claim if succeeds { is_valid(program, no_scope()) }

  validate_command(program, program.name, Set<Text>(), [], proof_only(no_scope()))
}

// `above` has all the options of the commands above this one, the program's first.
fn validate_command(
  command: Command,
  path: Str,
  inherited: Set<Text>,
  above: [read Option],
  outer: ProofOnly<Scope>,
) fails Problem {
  proved require has_clear_names(outer), has_inherited_names(inherited, outer)
  claim if succeeds { is_valid(command, outer) }

  if own_fault(command, inherited) is some(fault) { fail Problem { command: path, fault } }
  proof new_names_are_clear(command, inherited, outer)

  var declared = copy above
  for option in command.options { declared.push(option) }
  if values_fault(command, declared) is some(fault) { fail Problem { command: path, fault } }

  var passed_down = copy inherited
  for at, option in command.options {
    invariant passed_down.has_all(inherited)
    invariant every each in command.options[..at] {
      if each.is_inherited {
        every name in each.names { passed_down.has(name) }
      }
    }

    if option.is_inherited { passed_down.extend(option.names) }
  }

  for subcommand in command.subcommands {
    validate_command(
      subcommand,
      "{path} {subcommand.name}",
      passed_down,
      declared,
      proof_only(scope_of(command, outer)),
    )
  }
}

fn own_fault(command: Command, inherited: Set<Text>) -> Fault? {
  claim if result is none {
    not has_dashed_name(command)
      and are_distinct(command.subcommands)
      and are_new(command.options, inherited)
  }

  for name in command.names() {
    if not is_word(name) or name.starts_with("-") { return :bad_command_name(name) }
  }

  if repeated_name(command.subcommands) is some(name) { return :duplicate_name(name) }

  var option_names = copy inherited
  for at, option in command.options {
    invariant are_new(command.options[..at], inherited) and option_names.has_all(inherited)
    invariant every each in command.options[..at] {
      every name in each.names { option_names.has(name) }
    }

    if option.names.is_empty() { return :nameless_option }
    spec before = option_names
    for done, name in option.names {
      invariant option_names.has_all(before)
      invariant every each in option.names[..done] {
        option_names.has(each) and not before.has(each) and reads_as_option(each.bytes)
      }

      if not is_option_name(name) { return :bad_option_name(name) }
      if option_names.has(name) { return :duplicate_name(name) }
      option_names.add(name)
    }
  }

  for group in command.exclusive {
    for name in group {
      if not option_names.has(name) { return :unknown_in_group(name) }
    }
  }

  none
}

fn repeated_name(commands: [Command]) -> Text? {
  claim if result is none { are_distinct(commands) }

  var seen = Set<Text>()
  for at, command in commands {
    // The commands so far share no name, and all of their names have been seen.
    invariant are_distinct(commands[..at])
    invariant every word: Text {
      if any each in commands[..at] { has_name(each, word.bytes) } { seen.has(word) }
    }

    spec before = seen
    names = command.names()
    for done, name in names {
      invariant seen.has_all(before)
      invariant every each in names[..done] { seen.has(each) and not before.has(each) }

      if seen.has(name) { return name }
      seen.add(name)
    }
  }

  none
}

fn values_fault(command: Command, declared: [read Option]) -> Fault? {
  var values = command.arguments + command.options.filter_map(option => option.takes.to_value())
  if command.rest is some(rest) { values.push(rest) }
  for value in values {
    if value_fault(value, declared) is some(fault) { return fault }
  }

  none
}

fn value_fault(value: Value, declared: [read Option]) -> Fault? {
  for choice in value.choices {
    if not is_word(choice.word) { return :bad_choice(choice.word) }
  }

  if value.paths is some(:files(endings)) {
    for ending in endings {
      if not is_word(ending) { return :bad_file_ending(ending) }
    }
  }

  source_fault(try value.source, declared)
}

fn source_fault(source: Source, declared: [read Option]) -> Fault? {
  if source.program.is_empty() { return :source_without_program }
  if source.time_limit <= 0s { return :source_without_time }

  var words: List<Text> = [source.program]
  for argument in source.arguments {
    if argument.flag is some(flag) { words.push(flag) }
    match argument.origin {
      :fixed(word) => words.push(word)
      :option(name) => {
        option =
          declared.last_where(each => each.names.has(name)) else return :unknown_in_source(name)
        if option.takes is :nothing { return :valueless_in_source(name) }
      }
      :argument(_) | :typed => {}
    }
  }

  :nul_in_source(try words.first_where(word => word.has(0)))
}

fn is_option_name(name: Str) -> Bool {
  is_word(name) and name.starts_with("-") and name != "-" and name != "--" and not name.has('=')
}
