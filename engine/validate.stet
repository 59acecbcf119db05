// Refuses a description in which a word can't be typed, or could mean two things.
import ./description { Command, Option, Value }

// `command` is the path to the command that's at fault, as in "git remote add".
pub data Problem { command: Text, fault: Fault }

pub type Fault =
  | bad_command_name(Text)
  | bad_option_name(Text)
  | nameless_option
  | bad_choice(Text)
  | bad_file_ending(Text)
  | duplicate_name(Text)
  | unknown_in_group(Text)

pub Problem is Shown {
  fn text(self) -> Text {
    reason = match @fault {
      :bad_command_name(name) => "'{name}' is empty, begins with - or isn't printable"
      :bad_option_name(name) => "'{name}' must be a printable name after - or --, with no ="
      :nameless_option => "an option has no names"
      :bad_choice(word) => "the choice '{word}' is empty or isn't printable"
      :bad_file_ending(ending) => "the file ending '{ending}' is empty or isn't printable"
      :duplicate_name(name) => "'{name}' is declared twice, or is already inherited"
      :unknown_in_group(name) => "an exclusive group has '{name}', which isn't an option here"
    }

    printable("{@command}: {reason}")
  }
}

// Fails with the first problem in the program or its subcommands.
pub fn validate(program: Command) fails Problem {
  validate_command(program, program.name, Set<Text>())
}

fn validate_command(command: Command, path: Str, inherited: Set<Text>) fails Problem {
  if own_fault(command, inherited) is some(fault) { fail Problem { command: path, fault } }

  var passed_down = copy inherited
  for option in command.options {
    if option.is_inherited { passed_down.extend(option.names) }
  }

  for subcommand in command.subcommands {
    validate_command(subcommand, "{path} {subcommand.name}", passed_down)
  }
}

fn own_fault(command: Command, inherited: Set<Text>) -> Fault? {
  for name in command.names() {
    if not is_word(name) or name.starts_with("-") { return :bad_command_name(name) }
  }

  var subcommand_names = Set<Text>()
  for name in command.subcommands.flat_map(subcommand => subcommand.names()) {
    if subcommand_names.has(name) { return :duplicate_name(name) }
    subcommand_names.add(name)
  }

  var option_names = copy inherited
  for option in command.options {
    if option.names.is_empty() { return :nameless_option }
    for name in option.names {
      if not is_option_name(name) { return :bad_option_name(name) }
      if option_names.has(name) { return :duplicate_name(name) }
      option_names.add(name)
    }
  }

  for group in command.exclusive {
    for name in group {
      if not option_names.has(name) { return :unknown_in_group(name) }
    }
  }

  var values = command.arguments + command.options.filter_map(option => option.takes.to_value())
  if command.rest is some(rest) { values.push(rest) }
  for value in values {
    if value_fault(value) is some(fault) { return fault }
  }

  none
}

fn value_fault(value: Value) -> Fault? {
  for choice in value.choices {
    if not is_word(choice.word) { return :bad_choice(choice.word) }
  }

  if value.paths is some(:files(endings)) {
    for ending in endings {
      if not is_word(ending) { return :bad_file_ending(ending) }
    }
  }

  none
}

// A shell can't hold a NUL, and other control characters could send commands to the terminal.
fn is_word(text: Str) -> Bool {
  not text.is_empty() and not text.char_list().any(char => char.is_unsafe_to_print())
}

fn is_option_name(name: Str) -> Bool {
  is_word(name) and name.starts_with("-") and name != "-" and name != "--" and not name.has('=')
}

// Makes one line of the text, with a space for each character that's unsafe to send to a terminal.
pub fn printable(text: Str) -> Text {
  var line = ""
  for char in text.chars {
    line.push_char(if char.is_unsafe_to_print() { ' ' } else { char })
  }

  line
}
